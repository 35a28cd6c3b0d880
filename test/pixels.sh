#!/bin/sh
# Runs the built program, $PROGRAM, on pixel art whose numbers are rounded to two decimals, which
# leaves hairline gaps between the squares. Each sheet has to take under ten seconds.
set -eu

# Draws a red disc as $1 squares each way. $2 is the background, and $3 fills the other squares.
disc() {
  awk -v n="$1" -v background="$2" -v sky="$3" 'BEGIN {
    print "<svg viewBox=\"0 0 100 100\">"
    printf "<rect width=\"100\" height=\"100\" fill=\"%s\"/>\n", background
    for (x = 0; x < n; x++) for (y = 0; y < n; y++) {
      fill = (x + 0.5 - n / 2) ^ 2 + (y + 0.5 - n / 2) ^ 2 < (n / 3) ^ 2 ? "red" : sky
      printf "<rect x=\"%.2f\" y=\"%.2f\" width=\"%.2f\" height=\"%.2f\" fill=\"%s\"/>\n",
        100 * x / n, 100 * y / n, 100 / n, 100 / n, fill
    }
    print "</svg>"
  }' > picture.svg

  # The limit is on processor time, since other scripts run beside this one.
  (ulimit -t 10; exec "$PROGRAM" picture.svg) > out
  grep -Eq '^[789][0-9] problems, and 0 shards already filled. Crayons: light blue, red.$' out ||
    { cat out; exit 1; }
}

for squares in 48 120; do
  disc $squares skyblue skyblue
  disc $squares none skyblue
  disc $squares skyblue none
done
