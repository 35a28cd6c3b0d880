# Color by Answer

Color by Answer is a command that turns a picture into a coloring sheet for practicing arithmetic. It breaks the picture and its background into shards, and gives each shard a problem whose answer selects its crayon. The cuts copy the picture's own outlines and run on through them, so the subject is hard to see until it's colored.

## Making a sheet
Build the program once, from this folder:

    stet release -o out/color-by-answer

Then give it a picture. There are three to try in pictures/.

    out/color-by-answer pictures/fish.svg

It prints what it saved, and the crayons that the class needs:

    Saved sheet.svg and key.svg.
    86 problems, and 1 shard already filled. Crayons: green, light blue, orange, red, tan, yellow.

The children get the uncolored sheet.svg, and key.svg is your colored key. They replace any files with those names. Open them in a browser to print them. Each asks the browser for its own size of paper, with no margins.

The same command always gives the same sheet. These options change it:

| Option | What it chooses | If it's left out |
|-|-|-|
| `--problems` | the kinds of problems | `add,subtract` |
| `--tables`, `--regroup`, `--smallest` | the facts to practice | all of them |
| `--without` | the crayons that the class lacks | none |
| `--shards` | about how many shards to cut | 80 |
| `--paper` | `letter` or `a4` | `letter` |
| `--seed` | another sheet of the same picture, with this number printed on it and its key | 1 |
| `--sheet`, `--key` | where to save them | sheet.svg, key.svg |

## Choosing the problems
`--problems` lists the kinds of problems that the class can do, and each kind may have a limit.

    out/color-by-answer pictures/cat.svg --problems add:10 --shards 50
    out/color-by-answer pictures/rocket.svg --problems multiply:12,divide --paper a4 --seed 2 --sheet rocket-sheet.svg --key rocket-key.svg

| `--problems` | Gives | Limit if it's left out | Largest limit |
|-|-|-|-|
| `add:N` | sums up to N | 20 | 10,000 |
| `subtract:N` | differences of numbers up to N | 20 | 10,000 |
| `multiply:N` | the tables up to N × N | 10 | 100 |
| `divide:N` | those tables backward, with no remainders | 10 | 100 |

Put all the kinds in one list. A second `--problems`, `--tables` or `--regroup` replaces the first, with no message.

### Practicing chosen facts
Three options narrow `--problems`, whose limits still apply. They work together.

    out/color-by-answer pictures/fish.svg --problems multiply,divide --tables 2,5,7-9
    out/color-by-answer pictures/cat.svg --problems add:100 --regroup never
    out/color-by-answer pictures/rocket.svg --problems multiply --smallest 2

- `--tables` lists tables from 1 to 100, singly or as rising ranges, in any order. A multiplication has a listed number on at least one side of its sign, and a division divides by one. A table above 10 needs a higher limit too, as in `multiply:12`.
- `--regroup never` or `--regroup always` is for additions and subtractions. An addition regroups if the digits in some column total ten or more, as in 7 + 3. A subtraction regroups if some digit being taken away is larger than the one above it, as in 10 − 3.
- `--smallest N`, from 1 to 10,000, is for every kind. Neither number beside the sign is under N, and nor is a division's answer. So `--smallest 2` drops 7 × 1, 7 ÷ 1 and 7 ÷ 7.

With one kind and one table, every allowed fact is on the sheet, if the sheet has that many problems. For this, 7 × 8 and 8 × 7 are one fact.

With any of these options, the command says how much there is to draw from, so that you can tell how much will repeat. Here 7 × 8 and 8 × 7 are two problems. For `--problems multiply --tables 7`, it prints:

    These choices allow 19 different problems, with 10 different answers.

The repeats aren't even, since each crayon has its own answers and some have many more shards. With one table, one problem can be a third of the sheet.

It's a wrong command to give `--tables` without multiply or divide, or `--regroup` without add or subtract, or to leave a listed table or a kind with no problem. If there are fewer answers than crayons, the exit code is 1, and the message names the options to loosen.

## Missing crayons
`--without` lists the crayons that the class doesn't have, by their names in the legend.

    out/color-by-answer pictures/fish.svg --without "tan,dark green"

Case, order, repeats and spaces around the commas don't matter, and `darkgreen` means `dark green`. If the option is given twice, the lists add up. White is bare paper, so listing it changes nothing.

A color whose crayon is missing gets a stand-in. These come first, if the class has them:

| Missing | Stand-in |
|-|-|
| light blue, turquoise | blue |
| light green | green |
| lavender | purple |
| pink | red |
| peach | orange |
| tan | brown |

Otherwise it's the crayon that the class has that's nearest to the picture's own color. That's a best guess, so look at the key. Every other color keeps its crayon. The stand-in is used everywhere, and the command says if colors now share a crayon.

A gray's stand-in is always black, gray or white, so a pale gray may be left white. A strong color's is never one of those, so if they're all that's left and a strong color shows, the exit code is 1. "Colors" below says which are which. An empty list or an unknown name is a wrong command, and the message lists the crayons.

If stand-ins would leave the sheet all one crayon, where it would have shown two or more, no sheet is made. White and filled shards count. The exit code is 1, and the message names the missing crayons that the sheet would have shown.

## Pictures
A picture is an SVG file with a `viewBox`, like those in pictures/, and it keeps the shape of that box on the page. Large, angular shapes on a colored background hide best.

It may have `polygon`, `polyline`, `rect`, `circle`, `ellipse`, and `path` with straight lines, in groups and with transforms. Each needs a plain `fill`, which becomes one of 21 crayons. So does a plain `background` in the style of `<svg>`.

### What changes on the sheet
The program makes these changes with no message, so look at the key before you print.
- A faint shape becomes solid. A light shadow over the whole picture can turn it all black.
- Strokes and their markers are ignored, so even a wide stroke vanishes.
- A round shape can change a lot. A circle or an ellipse becomes a polygon with 12 sides, however large it is, and a rectangle's rounded corners become square.

### Fine detail
- A detail narrower than about a centimeter comes already filled, unless it opens into a wide patch of its color. Then it's left blank as part of that patch, so a thin outline can give the subject away.
- Where the printed lines leave an opening with under half a millimeter of blank paper, it counts as closed. The shapes on each side of it get their own problems, or come filled.
- A gap or a line under a tenth of a millimeter wide on the page is left out, so pixel art with rounded numbers counts as solid.
- A very fine picture, such as graph paper, can take a minute or more.

### What's refused
The program refuses what it can't read, and gives the line and the reason.
- It doesn't read curves, text, gradients, filters, blending, masks, style sheets or XML entities.
- It doesn't read a shape that's moved or sized by CSS, as with `transform-origin` or a `transform` in its `style`.
- It also refuses some SVG that would be harmless, such as a shape with `width="100%"`, a fill of `currentColor` or a link around a shape.

### What's misread
These rare features are known to be misread with no message, and there may be others:
- a default from `<!ATTLIST>`
- an element whose default namespace isn't SVG's
- `display:contents`
- a hidden shape that an animation shows
- a declaration inside a quoted string in a style
- a tag inside a processing instruction
- a style sheet in another namespace, such as XHTML's
- a shape whose prefix names SVG's namespace through an entity
- a comment that begins with `<!-->`
- a `<set>` inside `<defs>` that changes a shape's fill
- an escape in a property's name, as in `f\69ll`
- `border-radius` on `<svg>`
- `clip` on `<svg>`

## Colors
To be sure of a crayon, use its name as the fill, such as `brown` or `lightblue`. CSS has no `peach`, so write `peachpuff` for that one.

Any other color goes by its spread, which is the largest of its red, green and blue values, from 0 to 255, less the smallest. This is what it gets when no crayon is missing.
- A color with a spread of 16 or less is a gray. It becomes black if the average of its three values is under 80, white if that's 224 or more, and gray otherwise.
- A color with a spread of 80 or more is strong. It never becomes black, gray or white, and gets the nearest of the other crayons.
- For any other color, the nearest of all the crayons is a best guess: `slategray` becomes gray, and `beige` becomes white.

So a name and its number can get different crayons. `brown` is brown, but `#a52a2a` is dark red. `lavender` is lavender, but `#e6e6fa` is white.

## When no sheet is made
The program says why, and exits with one of these codes.

| Exit code | Meaning |
|-|-|
| 1 | No sheet can be made from the picture. |
| 2 | The command is wrong, or the picture's file can't be read. |
| 3 | Saving failed. |

A command that's refused saves nothing, and it's a wrong command to name one file for both the sheet and the key. But two names for a new file can't always be matched until it exists, as when one is a link to the other, or they differ in case on a disk that ignores it. The exit code is then still 2, and the message says that the sheet was saved.

## What's proved
The proofs start from the picture and the options as they were read, and end before the pages are written as SVG. The reading and the writing are only tested. Where a rule speaks of points or places, it means those on a grid of hundredths of a millimeter.

A gray fill gets black, gray or white by the rule under "Colors", and a strong one never gets any of those. A gray's stand-in is one of those three too, and a strong color's never is.

Choosing stand-ins leaves a shape's crayon alone if the class has it. Every other shape gets one that the class has, unless its color is strong and only black, gray and white are left. That it's the table's, or else the nearest, is only tested.

The program only saves a file after finding that it isn't the picture that was read, and it changes files in no other way.

These hold for every sheet that's made.
- Each problem's answer is in exactly one range of the legend, and that range's crayon is its shard's. The legend lists no other crayons.
- Each answer is right, and is a whole number above zero. Each problem is of a kind that was asked for, within its limit, and keeps to the chosen tables, regrouping and smallest number.
- The box that's set aside for a problem is wholly inside its shard, and doesn't touch the shard's outline. That the printed text stays in the shard is only tested.
- A shard only comes filled if the box for the longest numbers fits nowhere in it, as a row or a column, in any size of print that's used. That box holds the longest number allowed left of the sign together with the longest allowed right of it, even if no one problem has both.

## What's checked as it runs
The program checks these for every sheet. If one failed, it would stop with exit code 101 and save nothing. It's proved that no sheet skips a check, and that a sheet that passes keeps the rule.
- All over a shard, its crayon is that of the picture's topmost shape, or white where there's no shape. The picture here already has its stand-ins, and is cropped and fitted to the page. Points within half a millimeter, across and down, of any shape's edge aren't checked, even if the edge is covered. So nor is a detail under a millimeter wide.
- No shard has a crayon that the class lacks, and so nor does the legend. This check alone stops with exit code 1, since it's how a strong color with no stand-in is found.
- The shards leave no gap in the picture's frame, and each one's outline is closed.
- A filled shard shares no edge of a millimeter or more with a shard of its color. A long border of shorter edges would pass this check, and is only caught by the tests.
- With one kind and one table, a sheet that has at least as many problems as there are allowed facts has every one of them.
- The legend's ranges have no gaps or overlaps, none is empty, and no crayon has two.

## What's only tested
Tests read the printed SVG back with their own geometry and arithmetic, and work the sheet as a child would. They do that for generated drawings too, with polygons, paths, rectangles and ellipses, every crayon, kind of problem and paper, both fill rules, and views from tall to wide.

For reading the command and the picture, the tests check that:
- shapes, their fills and options are read correctly, and the shapes are fitted to the page
- a picture with nothing in view is refused
- the counts of problems and answers are exact, and choices are refused just when they have no problem or too few answers

For crayons, they check that:
- a crayon's name means that crayon, and any other color that isn't a gray gets the nearest that the rule allows
- a stand-in is the one in the table, or else the nearest crayon that's allowed, and the printed pages use it in place of the missing one
- a sheet is refused just when stand-ins would leave it all one color
- the teacher is told when colors share a crayon

For shards, they check that:
- a sheet is made at all, and passes the checks above
- each closed shape that could hold a 2 mm square has one problem or comes filled, with the lines as printed, and only the fish's eye comes filled in the samples
- a filled shard only meets others of its color at closed openings, however many edges their border has
- a gap under a tenth of a millimeter keeps no shapes apart and is no shard
- a shard's crayon is right to within a tenth of a millimeter of an edge, at the spots that are tried, unless the spot is in a line under 0.17 mm wide
- the shards don't overlap or reach outside the frame, so no other shard's line runs through a label
- shards are alike in size

For the saved pages, they check that:
- the printed problems, ranges and key match the worksheet, the text stays in its shard, and labels fit in shards of the expected sizes
- each name in the legend matches its swatch, for all 21 crayons
- each page asks the browser for its own size of paper
- a command that fails saves nothing, or says that the sheet was saved

For speed, they check that:
- a sample picture takes under two seconds, with very wide and very narrow choices
- rounded pixel art of 120 × 120 squares takes under ten seconds

How well the subject hides, and that each swatch looks like its name, were judged by eye. Printing at full size was tried by hand, in Chromium alone.
