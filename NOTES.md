# Notes

## Open questions
- The spec doesn't say what file a picture comes in. It's an SVG file here, since a teacher can see one and draw one.
- The spec doesn't say how a picture's colors become crayons. Each becomes the nearest crayon in a fixed box, so that a photocopied sheet can name it. Two close colors can then share a crayon.

## Rules that must always hold
1. Every problem's answer belongs to exactly one crayon on the sheet.
2. That crayon is the picture's color at that shard, so a child who gets the sums right gets the picture.
3. A label stays inside its shard, and no line runs through it.
4. Every shard has a problem or comes already filled. It's only filled if it's too small for a label and has no neighbor of its color to join.
5. The shards cover the whole picture, with no gaps and no overlaps.
6. The class only gets the kinds of problems that the teacher asked for, and every answer is a whole number above zero.
7. The teacher's picture is never overwritten.
