# Reviews

## 2027-01-07, at 781b6d8
Tried, with `stet build`:
- About 66,000 generated drawings and commands, with no panic. About 28,000 of the sheets were checked by a separate script, for sums, legend, key, labels, cover and colors. It found only slivers of about 0.01 mm in a neighbor's color, which can't be seen.
- 1,500 stand-ins and 600 counts of problems against separate models, with no difference.
- Odd, nested, cut-short and very thin SVG, some of it beside Chromium. Links, pipes, a key as the picture, and outputs that can't be saved. The picture was never overwritten.
- Large pictures: pixel art, low-poly art, stars, stripes and grids.

### Bugs, worst first
The first two use this script, disc.py. It draws a red disc on a blue sky as pixel art, with its numbers rounded as an exporter would round them.

    import sys
    n, d = int(sys.argv[1]), int(sys.argv[2])  # squares across, and decimals
    print('<svg xmlns="http://www.w3.org/2000/svg" viewBox="0 0 100 100">')
    if sys.argv[3:]: print('<rect width="100" height="100" fill="skyblue"/>')
    for x in range(n):
        for y in range(n):
            fill = "red" if (x+.5-n/2)**2 + (y+.5-n/2)**2 < (n/3)**2 else "skyblue"
            X, Y, w = (round(100*v/n, d) for v in (x, y, 1))
            print(f'<rect x="{X}" y="{Y}" width="{w}" height="{w}" fill="{fill}"/>')
    print('</svg>')

**1. Rounding in the file's numbers prints the subject already colored, or gets the picture refused.**
- Input: `python3 disc.py 120 2 sky > p.svg`, and then `tmp/main p.svg`. Two decimals leave a gap of 0.02 mm on the page after every third square.
- Right answer: much the same sheet as with 6 decimals, which has 84 problems and no filled shard. The disc is 13 cm wide and looks solid. The spec has the subject hidden, and small shards joined to neighbors of their color. NOTES.md lets a patch this thin take a neighbor's crayon.
- It did: exit 0, with `54 problems, and 593 shards already filled. Crayons: light blue.` The children's sheet shows the whole disc in red, under a black grid.
- Without `sky`, it exits with 1 and `no part of the picture has room for a problem`. `disc.py 48 2` gives a grid of 256 problems where 80 were asked for, and 63 filled shards.

**2. A mesh of thin lines or gaps takes minutes.**
- Input: `python3 disc.py 120 2 > p.svg`, and then `tmp/main p.svg`.
- Right answer: a sheet or a refusal in seconds. With 6 decimals, the same squares take 0.5 s.
- It did: 160 s with nothing printed, and then the refusal. With `sky` it took 63 s, and `disc.py 48 2` took 20 s.
- Lines that are meant to show are slow too. A triangle on graph paper, of 100 gray rectangles each way that are 0.1 wide in a view of 100, is an 11 KB file and took over a minute.

**3. Five more rare kinds of SVG are misread with no message.** README.md lists six, and none of these. Few teachers will meet them. Each input is inside `<svg xmlns="http://www.w3.org/2000/svg" viewBox="0 0 100 100">`, after a blue rectangle that fills the view. R is `<rect id="a" x="20" y="20" width="50" height="50" fill="red"/>`. The right answer is Chromium's picture or a refusal, and README.md says that style sheets and entities are refused. Each exits with 0.

| Input | Chromium shows | The sheet has |
|-|-|-|
| `<h:style xmlns:h="http://www.w3.org/1999/xhtml">rect{fill:green}</h:style>` and R | all green | blue and red |
| R as `<s:rect>`, with `xmlns:s="&ns;"` on `<svg>`, and an entity `ns` that names SVG's namespace | blue and red | only blue |
| `<!--> R -->`, which is one comment | only blue | blue and red |
| `<defs><set href="#a" attributeName="fill" to="green"/></defs>` and R | blue and green | blue and red |
| R with `style="f\69ll:green"` | blue and green | blue and red |

**4. A notice can name a crayon that the class doesn't have.** The sheet itself is right.
- Input: three rectangles that each fill the view, `red`, `#ee0000` and then `gray`, with all 18 colored crayons in `--without`.
- Right answer: no notice about red. The ticket puts stand-ins in every printed list, and nothing on this sheet became red.
- It did: `Crayons: gray.` and then `More than one of the picture's colors became red.`

### For the owner to decide
These look deliberate, but could hurt a teacher. Each was seen, with exit code 0.
- **A faint shape becomes solid.** A black rectangle with `opacity="0.03"` over the picture gives a sheet that's all black. `background:rgba(0,0,0,0.02)` gives a black background. Only the list of crayons hints at it.
- **Stand-ins can erase the subject.** A `#ccc` square on bare paper with `--without gray` gives 83 problems that all say "leave white". So does a black one with `--without black,gray`. The usual notice is printed. Both of NOTES.md's open questions bear on this.
- **Strokes vanish with no message,** even a red line that's 30% as wide as the picture.
- **Round shapes can change a lot.** A square with `rx` of half its side is a circle in a browser, and stays square. A hill drawn as `<circle cx="309" cy="1030" r="1000">` fills a third of a view of 100, and shrinks to a small corner.
- **A color's name and its number can get different crayons.** `brown` is brown, but `#a52a2a` is dark red. `lavender` is lavender, but `#e6e6fa` is white. README.md advises names, but also says that the rule is the same however the color is written.
- **A second `--tables` silently replaces the first,** though a second `--without` adds to it.
- **The six rare features in README.md** are all still misread, as it says.
