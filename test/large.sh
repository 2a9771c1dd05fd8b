#!/bin/sh
# Plans and redirects layouts of 3,000 boxes with an optimized build, which no other check makes,
# and compares how many are lifted. A change that lifts fewer should lower the counts here.
set -eu

folder=$(mktemp -d)
trap 'rm -rf "$folder"' EXIT

stet build bench/main.stet -o "$folder/bench"
"$folder/bench" 3000 > "$folder/printed"
sed 's/ lifted,.*/ lifted/' "$folder/printed" > "$folder/counts"
diff - "$folder/counts" <<END
list, last to first: 3000 boxes, 0 lifted
list, last to first, sent back: 0 lifted
list, shuffled: 3000 boxes, 2315 lifted
list, shuffled, sent back: 2318 lifted
list, reversed: 3000 boxes, 2979 lifted
list, reversed, sent back: 2979 lifted
grid, first removed: 2999 boxes, 53 lifted
grid, first removed, sent back: 53 lifted
grid, narrowed: 3000 boxes, 703 lifted
grid, narrowed, sent back: 703 lifted
grid, shuffled: 3000 boxes, 2549 lifted
grid, shuffled, sent back: 2551 lifted
pile, moved to another column: 3000 boxes, 0 lifted
pile, moved to another column, sent back: 0 lifted
pile, dealt from the top: 3000 boxes, 0 lifted
pile, dealt from the top, sent back: 0 lifted
pile, over rows that swap: 3000 boxes, 2999 lifted
pile, over rows that swap, sent back: 2999 lifted
list, pushed down, early entrances: 2610 boxes, 0 lifted
grid, shuffled and doubled, early entrances: 2613 boxes, 1176 lifted
pile, over rows that swap, early entrances: 3000 boxes, 2999 lifted
board, with tips that have to wait, early entrances: 1501 boxes, 0 lifted
tangle, shuffled and doubled, early entrances: 1591 boxes, 1590 lifted
300 boxes, redirected in a row: 150 lifted
END
