#!/bin/sh
# Runs the built program, $PROGRAM, on pictures far more detailed than a coloring sheet needs.
set -eu

# Makes a sheet from the shapes on standard input, and checks that it has a fair number of problems.
expect_sheet() {
  { echo '<svg viewBox="0 0 100 100">'; cat; echo '</svg>'; } > picture.svg
  "$PROGRAM" picture.svg "$@" > out
  problems=$(sed -n 's/ problems, .*//p' out)
  [ "$problems" -ge 30 ] || { cat out; exit 1; }
}

# One polygon with 20,000 corners, cut as finely as can be, with the largest numbers.
awk 'BEGIN {
  printf "<polygon fill=\"red\" points=\""
  for (i = 0; i < 20000; i++) {
    angle = i * 6.283185 / 20000
    radius = 35 + 8 * sin(7 * angle) + 0.5 * sin(300 * angle)
    printf "%.4f,%.4f ", 50 + radius * cos(angle), 50 + radius * sin(angle)
  }
  print "\"/>"
}' | expect_sheet --shards 1000000 --problems add:10000,subtract:10000,multiply:100,divide:100

# Pixel art of 10,000 squares, in bands of every crayon.
awk 'BEGIN {
  count = split("red darkred orange yellow lightgreen green darkgreen turquoise lightblue blue " \
    "darkblue purple lavender magenta pink peachpuff tan brown gray black white", colors)
  for (x = 0; x < 100; x++) for (y = 0; y < 100; y++) {
    color = colors[1 + (int(x / 15) + 7 * int(y / 20)) % count]
    printf "<rect x=\"%d\" y=\"%d\" width=\"1\" height=\"1\" fill=\"%s\"/>\n", x, y, color
  }
}' | expect_sheet --problems add:30
[ "$(grep -c 'class="crayon"' sheet.svg)" = 21 ]

# Its key has all 100 answers of the longest table.
"$PROGRAM" picture.svg --shards 1000000 --problems multiply:100 --tables 7 > out
[ "$(sed -n 's/.*class="shard".*>\([0-9][0-9]*\)<.*/\1/p' key.svg | sort -u | wc -l)" -eq 100 ]

# With one colored crayon left, nearly every square needs a stand-in.
"$PROGRAM" picture.svg --without "red,dark red,orange,yellow,light green,green,dark green" \
  --without "turquoise,light blue,dark blue,purple,lavender,magenta,pink,peach,tan,brown" \
  --without black,gray > out
grep -q 'Crayons: blue, white\.$' out

# A heap of 300 triangles, whose edges cross tens of thousands of times.
awk 'BEGIN {
  split("red blue yellow green", colors)
  seed = 1
  for (i = 0; i < 300; i++) {
    printf "<polygon fill=\"%s\" points=\"", colors[1 + i % 4]
    for (j = 0; j < 6; j++) { seed = seed * 16807 % 2147483647; printf "%.3f ", seed / 21474836 }
    print "\"/>"
  }
}' | expect_sheet

# A fan of 500 hairlines, which rounding crowds together. The checks of the shards mustn't mistake
# that for a wrong color or a gap.
awk 'BEGIN {
  split("red blue yellow green", colors)
  for (i = 0; i < 500; i++) {
    printf "<polygon fill=\"%s\" points=\"3,7 110,%.3f 110,%.3f\"/>\n", colors[1 + i % 4],
      40 + i * 0.011, 40 + (i + 1) * 0.011
  }
}' | expect_sheet
