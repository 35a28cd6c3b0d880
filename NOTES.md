# Notes

## Rules that must always hold
1. Every problem's answer belongs to exactly one crayon on the sheet.
2. That crayon is the picture's own at that shard if the class has it, and otherwise a stand-in that the class has. So a child who gets the sums right gets the picture, and is never asked for a missing crayon. Every class has white, which is bare paper.
3. A label stays inside its shard, and no line runs through it.
4. Every shard has exactly one problem or comes filled, and so does every closed shape that could hold a 2 mm square, with the lines as printed. A shard is only filled if it's too small for a label and has no neighbor of its color to join. An opening with under half a millimeter of blank paper is closed, and shards that meet only there aren't neighbors.
5. The shards cover the whole picture, with no gaps and no overlaps.
6. Every problem is of a kind that the teacher asked for, and keeps to her tables, regrouping and smallest number. Every answer is a whole number above zero.
7. A sheet for one table and one kind leaves out none of its facts, if it has enough problems. 7 × 8 and 8 × 7 are one fact.
8. A gray part of the picture is only colored black, gray or white, and a strongly colored part never is, even by a stand-in. README.md says which colors are grays, and which are strong.
9. Missing crayons never turn a picture into a sheet of one color.
10. A gap too thin to see never gives the subject away. One under a tenth of a millimeter wide on the page doesn't keep shapes of one crayon apart, and isn't a shard of its own.
11. The teacher's picture is never overwritten.

## Other rules

### Options
- Each entry of `--problems` is a kind that needs a problem of its own, so `multiply:12,multiply:5` with `--tables 12` is a wrong command. For rule 7, entries that differ only in their limits count as one kind.
- `--tables` may have spaces around its commas, and `7-7` means 7. A message names all the tables and kinds that have no problem.
- `--without` also takes "leave white", which is white's name in the legend. An empty entry, as in `red,` or `red,,blue`, is a wrong command.
- There are fewer shards than `--shards` asks for if labels wouldn't fit in shards that small, and more if the picture has more patches of color.

### Reading a picture
- What's outside the `viewBox` is cut off. Where no shape covers the picture, it's white.
- A shape that `display`, `visibility` or an opacity of zero hides in a browser is left out, and isn't refused for anything that it uses. A `<use>` is refused even so, unless `display` or `opacity` hides it, since what it refers to may show.
- Only `<g>` may hold shapes, and an element with `systemLanguage` or `requiredExtensions` is refused.
- An entity that only names a namespace is allowed.
- A transform on `<svg>` itself is refused, unless it changes nothing.

### Pictures that give no sheet
- No sheet is made for a picture with no filled shapes in view, or with no room for any problem.
- A picture of nothing but hairlines has nothing in view, whatever their color, unless they lie so close together that they make a solid shape. Nor has one whose only paint in view is white and under about a millimeter wide.
- A strong color that has no stand-in stops a sheet even if its shard would come filled. A shape that's covered up or out of view doesn't.

### Shards
- A shard under 40% of the usual size joins a neighbor of its color, even if a label would fit.
- To allow for rounding, an opening with up to 0.52 mm of blank paper may count as closed. A part of the picture behind a closed opening is a shard of its own if it's about a millimeter wide or more. A thinner part, such as a line between two shapes, stays with the largest shape that it leads to.
- A hairline, which is a gap or a line under a tenth of a millimeter wide, gets a neighbor's crayon. So may one of up to about 0.17 mm, and a hole under about 0.3 mm wide where three or more gaps meet.
- A filled dot of about 0.2 mm can remain where slanted gaps meet at the frame.

### The sheet and its key
- The legend's ranges run from the lowest answer to the highest. A crayon that has more shards tends to get more answers, and one that's only in filled shards isn't listed.
- A problem only repeats once the others that were drawn for its crayon are used. No problem has a zero in place of a number.
- A problem is printed at about 9 to 12 points, on one line, or as a column where that allows larger print.
- White shards get problems too, and the legend says "leave white".
- The page turns sideways if that makes the picture larger.
- The sheet's legend shows each crayon in color, and names it for a photocopy. The key shows each shard's answer in place of its problem.

### The notice of shared crayons
- It counts the colors of shapes that are covered up or out of view, so it can name a missing crayon that the sheet doesn't use.
- It counts two opacities of a color as two colors.
- It counts the paper as a color, if a patch of it over about a millimeter wide is bare.
