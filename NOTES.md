# Notes

## Rules that must always hold
1. Every problem's answer belongs to exactly one crayon on the sheet.
2. That crayon is the picture's color at that shard, or its stand-in if the class lacks it, so a child who gets the sums right gets the picture.
3. A label stays inside its shard, and no line runs through it.
4. Every shard has a problem or comes already filled. It's only filled if it's too small for a label and has no neighbor of its color to join. Patches that meet only at a closed opening aren't neighbors.
5. The shards cover the whole picture, with no gaps and no overlaps.
6. The class only gets the kinds of problems that the teacher asked for, and every answer is a whole number above zero.
7. The teacher's picture is never overwritten.
8. A gray part of the picture is only colored black, gray or white. README.md says which colors are grays, and which are strong.
9. A strongly colored part is never colored black, gray or white. This rule and rule 8 hold for stand-ins too.
10. No child gets a problem outside the chosen tables, regrouping or smallest number.
11. A sheet for one table and one kind leaves out none of its facts, if it has enough problems. 7 × 8 and 8 × 7 are one fact.
12. No sheet asks a child for a crayon that the class doesn't have. Every class has white, which is bare paper.
13. A color whose crayon the class has keeps that crayon.
14. Missing crayons never turn a picture into a sheet of one color.
15. Every shape that a child can see and color has exactly one problem, or comes filled. That's each closed shape that could hold a 2 mm square, with the lines as printed. An opening with under half a millimeter of blank paper is closed.
16. A gap too thin to see never gives the subject away. One under a tenth of a millimeter wide on the page doesn't keep shapes of one crayon apart, and isn't a shard of its own.

## Other rules
- The legend's ranges run from the lowest answer to the highest with no gaps. Each crayon has one range. A crayon that has more shards tends to get more answers, and one that's only in filled shards isn't listed.
- A problem only repeats once the others that were drawn for its crayon are used. No problem has a zero in place of a number.
- If the allowed problems have fewer different answers than the picture has crayons, no sheet is made. Nor is one made for a picture with no filled shapes in view, or with no room for any problem.
- Each entry of `--problems` is a kind that needs a problem of its own, so `multiply:12,multiply:5` with `--tables 12` is a wrong command. For rule 11, entries that differ only in their limits count as one kind.
- `--tables` may have spaces around its commas, and `7-7` means 7. A message names all the tables and kinds that have no problem.
- `--without` also takes "leave white", which is white's name in the legend. An empty entry, as in `red,` or `red,,blue`, is a wrong command.
- A strong color has no stand-in if the class has no crayon but black, gray and white. No sheet is made if any shard has that color, even one that would come filled. A shape that's covered up or out of view doesn't stop a sheet.
- A picture whose only paint in view is under about a millimeter wide, and white, counts as having nothing in view.
- Every shard needs room for the longest number that can come up left of the sign, together with the longest that can come up right of it. A problem is printed at about 9 to 12 points, on one line, or as a column where that allows larger print.
- A shard under 40% of the usual size also joins a neighbor of its color, even if a label would fit.
- To allow for rounding, an opening with up to 0.52 mm of blank paper may count as closed. A part of the picture behind a closed opening is a shard of its own if it's about a millimeter wide or more. A thinner part, such as a line between two shapes, stays with the largest shape that it leads to.
- `--shards` is a target. There are fewer if labels wouldn't fit in shards that small, and more if the picture has more patches of color.
- Where no shape covers the picture, it's white. White shards get problems too, and the legend says "leave white".
- The teacher is told when several colors become one crayon, even those of shapes that are covered up or out of view. The paper counts as one of them, if a patch of it over about a millimeter wide is bare.
- A circle or an ellipse becomes a polygon with 12 sides, a rectangle's rounded corners become square, and a partly transparent shape becomes solid. What's outside the `viewBox` is cut off.
- A shape that `display`, `visibility` or an opacity of zero hides in a browser is left out, and isn't refused for anything that it uses. A `<use>` is refused even so, unless `display` or `opacity` hides it, since what it refers to may show.
- Harmless SVG that isn't read is refused, with the line and the reason. That includes `width="100%"`, `currentColor` and a link around a shape.
- A picture keeps the shape of its `viewBox`, even with `preserveAspectRatio="none"`.
- A faulty file, such as one with `FILL="red"` or a doubled comma, may be read as it was probably meant.
- Only `<g>` may hold shapes, and an element with `systemLanguage` or `requiredExtensions` is refused.
- An entity that only names a namespace is allowed.
- A transform on `<svg>` itself is refused, unless it changes nothing.
- A line that's as thin as such a gap gets a neighbor's crayon too. So may one of up to about 0.17 mm, and a hole under about 0.3 mm wide where three or more gaps meet.
- The page turns sideways if that makes the picture larger.
- The sheet's legend shows each crayon in color, and names it for a photocopy. The key shows each shard's answer in place of its problem.
