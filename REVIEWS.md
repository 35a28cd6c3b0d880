# Reviews

## 2027-01-07, at 781b6d8
Tried, with `stet build`:
- About 66,000 generated drawings and commands, with no panic. About 28,000 of the sheets were checked by a separate script, for sums, legend, key, labels, cover and colors. It found only slivers of about 0.01 mm in a neighbor's color, which can't be seen.
- 1,500 stand-ins and 600 counts of problems against separate models, with no difference.
- Odd, nested, cut-short and very thin SVG, some of it beside Chromium. Links, pipes, a key as the picture, and outputs that can't be saved. The picture was never overwritten.
- Large pictures: pixel art, low-poly art, stars, stripes and grids.

### Bugs, worst first
The first two use this script, disc.py. It draws a red disc on a blue sky as pixel art, with its numbers rounded as an exporter would round them.

    import sys
    n, d = int(sys.argv[1]), int(sys.argv[2])  # squares across, and decimals
    print('<svg xmlns="http://www.w3.org/2000/svg" viewBox="0 0 100 100">')
    if sys.argv[3:]: print('<rect width="100" height="100" fill="skyblue"/>')
    for x in range(n):
        for y in range(n):
            fill = "red" if (x+.5-n/2)**2 + (y+.5-n/2)**2 < (n/3)**2 else "skyblue"
            X, Y, w = (round(100*v/n, d) for v in (x, y, 1))
            print(f'<rect x="{X}" y="{Y}" width="{w}" height="{w}" fill="{fill}"/>')
    print('</svg>')

**1. Rounding in the file's numbers prints the subject already colored, or gets the picture refused.**
- Input: `python3 disc.py 120 2 sky > p.svg`, and then `tmp/main p.svg`. Two decimals leave a gap of 0.02 mm on the page after every third square.
- Right answer: much the same sheet as with 6 decimals, which has 84 problems and no filled shard. The disc is 13 cm wide and looks solid. The spec has the subject hidden, and small shards joined to neighbors of their color. NOTES.md lets a patch this thin take a neighbor's crayon.
- It did: exit 0, with `54 problems, and 593 shards already filled. Crayons: light blue.` The children's sheet shows the whole disc in red, under a black grid.
- Without `sky`, it exits with 1 and `no part of the picture has room for a problem`. `disc.py 48 2` gives a grid of 256 problems where 80 were asked for, and 63 filled shards.

**2. A mesh of thin lines or gaps takes minutes.**
- Input: `python3 disc.py 120 2 > p.svg`, and then `tmp/main p.svg`.
- Right answer: a sheet or a refusal in seconds. With 6 decimals, the same squares take 0.5 s.
- It did: 160 s with nothing printed, and then the refusal. With `sky` it took 63 s, and `disc.py 48 2` took 20 s.
- Lines that are meant to show are slow too. A triangle on graph paper, of 100 gray rectangles each way that are 0.1 wide in a view of 100, is an 11 KB file and took over a minute.

**3. Five more rare kinds of SVG are misread with no message.** README.md lists six, and none of these. Few teachers will meet them. Each input is inside `<svg xmlns="http://www.w3.org/2000/svg" viewBox="0 0 100 100">`, after a blue rectangle that fills the view. R is `<rect id="a" x="20" y="20" width="50" height="50" fill="red"/>`. The right answer is Chromium's picture or a refusal, and README.md says that style sheets and entities are refused. Each exits with 0.

| Input | Chromium shows | The sheet has |
|-|-|-|
| `<h:style xmlns:h="http://www.w3.org/1999/xhtml">rect{fill:green}</h:style>` and R | all green | blue and red |
| R as `<s:rect>`, with `xmlns:s="&ns;"` on `<svg>`, and an entity `ns` that names SVG's namespace | blue and red | only blue |
| `<!--> R -->`, which is one comment | only blue | blue and red |
| `<defs><set href="#a" attributeName="fill" to="green"/></defs>` and R | blue and green | blue and red |
| R with `style="f\69ll:green"` | blue and green | blue and red |

**4. A notice can name a crayon that the class doesn't have.** The sheet itself is right.
- Input: three rectangles that each fill the view, `red`, `#ee0000` and then `gray`, with all 18 colored crayons in `--without`.
- Right answer: no notice about red. The ticket puts stand-ins in every printed list, and nothing on this sheet became red.
- It did: `Crayons: gray.` and then `More than one of the picture's colors became red.`

### For the owner to decide
These look deliberate, but could hurt a teacher. Each was seen, with exit code 0.
- **A faint shape becomes solid.** A black rectangle with `opacity="0.03"` over the picture gives a sheet that's all black. `background:rgba(0,0,0,0.02)` gives a black background. Only the list of crayons hints at it.
- **Stand-ins can erase the subject.** A `#ccc` square on bare paper with `--without gray` gives 83 problems that all say "leave white". So does a black one with `--without black,gray`. The usual notice is printed. Both of NOTES.md's open questions bear on this.
- **Strokes vanish with no message,** even a red line that's 30% as wide as the picture.
- **Round shapes can change a lot.** A square with `rx` of half its side is a circle in a browser, and stays square. A hill drawn as `<circle cx="309" cy="1030" r="1000">` fills a third of a view of 100, and shrinks to a small corner.
- **A color's name and its number can get different crayons.** `brown` is brown, but `#a52a2a` is dark red. `lavender` is lavender, but `#e6e6fa` is white. README.md advises names, but also says that the rule is the same however the color is written.
- **A second `--tables` silently replaces the first,** though a second `--without` adds to it.
- **The six rare features in README.md** are all still misread, as it says.

## 2027-01-07, second review, at e07535e
The code is the same as above, and those findings aren't repeated. Tried, with `stet build`:
- The sheet as a child sees it. About 1,000 sheets were flood-filled with their lines at the printed width, to find closed cells with no problem. Seven were then confirmed by eye in Chromium.
- About 200,000 runs on regular drawings and the samples, over many seeds and numbers of shards: nested squares, flags, checkerboards, quilts and outlined shapes. One picture panicked, which is bug 2.
- 654 real SVG files, mostly icons. 630 were refused with a reason, and the keys of the other 24 have the shapes that Chromium shows. Also 40 odd files, with CDATA, `<title/>`, other encodings and the like.
- Repeats and the mix of kinds on 1,260 sheets, where no kind was left out. The crayons for about 120 everyday colors. Repeated options, extreme seeds and odd output names. Printing upright to PDF gave one page of the right size on both papers.

### Bugs, worst first
**1. Many sheets have a closed cell with no problem and no fill, so a child can't tell its color.** The sample pictures show it, even with README.md's first command.
- Input: each of these, after `tmp/main`. A place is in mm from the page's left and top.

| Arguments | The empty cell is at | It spans | The key has it | In the file it's part of |
|-|-|-|-|-|
| `pictures/fish.svg` | 139, 196 | 34 × 6 mm | tan | 10 − 6 |
| `pictures/rocket.svg --seed 11` | 172, 158 | 23 × 31 mm | dark blue | 11 + 3 |
| `pictures/cat.svg --seed 82` | 45, 83 | 20 × 32 mm | lavender | 18 − 3 |
| `pictures/fish.svg --seed 66 --without black,gray` | 46, 172 | 14 × 27 mm | light blue | 17 + 1 |

- Right answer: every cell that the printed lines enclose has a problem or comes filled, so that a child who gets the sums right gets the picture. Those are rules 4 and 2 in NOTES.md.
- It did: exit 0, with no warning. In the file, the cell reaches its problem through a neck that's narrower than the printed line of 0.28 mm. On the page it's shut off by solid ink. The cat's is about as large as a usual shard.
- The last sheet's heading says "Leave empty shapes white", so it tells the child the wrong color.
- How often: of the three samples with seeds 1 to 100 and no other option, 41 of the 300 sheets have such a cell of 25 mm² or more, and 27 have one of 50 mm² or more.
- A picture can bring it on too. This one's small red square is an empty cell of 8 × 8 mm, under "Leave empty shapes white". Each of seeds 1 to 20 gave an empty cell.

      <svg xmlns="http://www.w3.org/2000/svg" viewBox="0 0 100 100">
      <rect width="100" height="100" fill="skyblue"/>
      <rect x="30" y="30" width="40" height="40" fill="red"/>
      <rect x="26" y="26" width="4.1" height="4.1" fill="red"/>
      <rect x="40" y="40" width="2" height="2" fill="white"/></svg>

**2. A picture of ten nested squares panics.** It's rare: one seed in 1,000 for this picture, and none at the default 80 shards.
- Input: save what this prints as p.svg, and run `tmp/main p.svg --shards 200 --seed 13`.

      print('<svg xmlns="http://www.w3.org/2000/svg" viewBox="0 0 100 100">')
      for i in range(10):
          print(f'<rect x="{5*i}" y="{5*i}" width="{100-10*i}" height="{100-10*i}" fill="{("red","blue")[i%2]}"/>')
      print('</svg>')

- Right answer: a sheet, as with seeds 12 and 14. The picture and the options are plainly allowed.
- It did: exit 101 and nothing saved, with `Panic at src/worksheet.stet:109 "each shard has the picture's color"`.

**3. A command that's refused still saves a file.**
- Input: `tmp/main pictures/fish.svg --sheet key.svg`, where there's no key.svg yet. `--sheet a.svg --key a.svg` does the same.
- Right answer: the refusal with nothing saved, as for any other wrong command. At the least, the message says that the sheet was saved, as it does when only the key can't be.
- It did: exit 2 with `--sheet and --key are the same file`, and left the uncolored sheet in key.svg. No older file is lost.

**4. Two more rare styles are misread with no message,** like those in the first review's bug 3.
- Input: a blue rectangle that fills a view of 100 and a red square on it, with `style="border-radius:50%"` on `<svg>`, or else `style="position:absolute;clip:rect(0,50px,50px,0)"`.
- Right answer: a refusal, as for `clip-path`, or Chromium's picture. That's round for the first, and only a corner for the second.
- It did: exit 0, with the whole square picture.

### For the owner to decide
These look deliberate, but could hurt a teacher. Each was seen, with exit code 0.
- **A thin outline isn't filled if it touches a wide patch of its color.** Draw a black square of 52 under a yellow one of 50, with a black door of 12 × 20 that touches the rim, in a view of 100. The 2 mm rim prints as a bare double line around the house. It gives the shape away, and a child has to follow it around to the door to learn its color. The spec allows the joining, but README.md says that a detail narrower than about a centimeter comes filled.
- **One problem can be a third of the sheet.** `pictures/cat.svg -p divide --tables 7` has 42 ÷ 7 in 27 of its 84 shards, and 56 ÷ 7 in one. The printed "10 different problems" suggests about eight of each.
- **Pale colors lose their hue.** A pale yellow `#fff9c4` square on a pale green `#ccffcc` ground becomes peach on white. README.md calls these a best guess, and only the list of crayons hints at it.
- **A second `--problems` or `--regroup` silently replaces the first,** as `--tables` does. So `-p add -p multiply` gives no additions.
