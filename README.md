# Color by Answer

Makes a hidden-picture coloring sheet that practices arithmetic. It breaks a picture and its background into shards, and gives each shard a problem whose answer selects its crayon. The cuts copy the picture's own outlines and run on through them, so the subject is hard to see until it's colored.

Build it with `stet release -o out/color-by-answer`, and then:

    out/color-by-answer pictures/fish.svg
    out/color-by-answer pictures/cat.svg --problems add:10 --shards 50
    out/color-by-answer pictures/rocket.svg --problems multiply:12,divide --paper a4 --seed 2 --sheet rocket-sheet.svg --key rocket-key.svg

It saves the uncolored sheet.svg and the colored key.svg, replacing any that are there, and lists the crayons that the class needs. Print them from a browser. The same command gives the same sheet, and another `--seed` gives another, whose number is printed on the sheet and its key.

| `--problems` | Gives | Limit if it's left out | Largest limit |
|-|-|-|-|
| `add:N` | sums up to N | 20 | 10,000 |
| `subtract:N` | differences of numbers up to N | 20 | 10,000 |
| `multiply:N` | the tables up to N × N | 10 | 100 |
| `divide:N` | those tables backward, with no remainders | 10 | 100 |

The default is `add,subtract`, in about 80 shards. The exit code is 1 if no sheet can be made from the picture, 2 for a wrong command or a file that can't be read, and 3 if saving failed.

## Pictures
A picture is an SVG file with a `viewBox`, like those in pictures/. It may have `polygon`, `polyline`, `rect`, `circle`, `ellipse`, and `path` with straight lines, in groups and with transforms. Each needs a plain `fill`, which becomes the nearest of 21 crayons. Strokes are ignored, and curves, text, gradients and style sheets are refused. Large, angular shapes on a colored background hide best. A detail narrower than about a centimeter comes already filled.

## What's proved
These hold for every worksheet that's made, before it's written as SVG.
- Each problem's answer is in exactly one range of the legend, and that range's crayon is its shard's.
- Each answer is right, and is a whole number above zero. Each problem is of a kind that was asked for, within its limit.
- The box that's set aside for a label has its center in the shard, and no point of the shard's outline is in the box.
- A file is only saved after a check has found that it isn't the picture.

## What's only tested
Tests read the printed SVG back with their own geometry and arithmetic, and work the sheet as a child would, for generated drawings too. They cover:
- that a shard's crayon is the picture's color there, and that the shards leave no gap or overlap
- that the printed problems, ranges and key match the worksheet, and that the text stays in its shard
- that room for a label is found, and that a shard only comes filled if it has no neighbor of its color
- that shards are alike in size, and that pictures and options are read correctly

How well the subject hides was judged by eye.
