#!/bin/sh
# Runs the built program, $PROGRAM, on pedigrees that are very wide or very deep.
set -eu
. "$(dirname "$0")/helpers.sh"

# Writes a closed herd in five registries, with $1 generations of $2 animals.
closed_herd() {
  awk -v depth="$1" -v width="$2" '
    function id(level, number) { return level < depth ? "R" (number % 5) ":" level "-" number : "?" }
    function parent(level, sex) { return id(level + 1 + (rand() < 0.3), 2 * int(rand() * width / 2) + sex) }
    BEGIN {
      srand(1)
      print "CA:bull", id(0, 0), id(0, 1)
      print "CA:cow", id(0, 2), id(0, 3)
      for (level = 0; level < depth; level++)
        for (number = 0; number < width; number++)
          print id(level, number), parent(level, 0), parent(level, 1)
    }'
}

# A bad network gives the same report as a sound one.
closed_herd 25 500 > herd
"$PROGRAM" herd CA:bull CA:cow --depth 30 > sound
"$PROGRAM" herd CA:bull CA:cow --depth 30 --loss 30 --repeats 20 --crash R1@400ms+3s --tries 99 > bad
grep -q '^Shared ancestors' sound
cmp sound bad

# Half sibs whose sire has a line of 5,000 sires, which crosses a border at every step and then
# loops back to him.
awk 'BEGIN {
  print "CA:bull R0:0 ?"
  print "CA:cow R0:0 ?"
  for (n = 0; n < 5000; n++) print "R" (n % 2) ":" n, "R" ((n + 1) % 2) ":" ((n + 1) % 5000), "?"
}' > line
expect_exit 1 "$PROGRAM" line CA:bull CA:cow --depth 9223372036854775807
grep -qF 'Inbreeding: 1/8 (12.50%), with errors' out
grep -qF 'R0:0 is its own ancestor' out

# Seventeen full generations, whose founders are all recorded as the bull's calves. That's 65,536
# loops, which take a second or two, unless each one costs a search of the whole pedigree.
awk 'function id(n) { return n < 131072 ? "R" (n % 5) ":" n : "CA:bull" }
BEGIN {
  print "CA:bull", id(1), "?"
  print "CA:cow ? ?"
  for (n = 1; n < 131072; n++) print id(n), id(2 * n), id(2 * n + 1)
}' > loops
expect_exit 1 within 30 "$PROGRAM" loops CA:bull CA:cow --depth 20
test "$(grep -c 'CA:bull is its own ancestor' out)" = 65536

# The same generations, where each of the oldest has one unrecorded animal as both sire and dam.
# That's 131,072 errors, and none of them may cost a search for its places.
awk 'function id(n) { return "R" (n % 5) ":" n }
BEGIN {
  print "CA:bull", id(1), "?"
  print "CA:cow ? ?"
  for (n = 1; n < 131072; n++) print id(n), id(2 * n), id(2 * n + (n < 65536))
}' > gaps
expect_exit 1 within 30 "$PROGRAM" gaps CA:bull CA:cow --depth 20
test "$(grep -c 'has no record in its registry: sire of' out)" = 65536
test "$(grep -c 'is both a sire and a dam: sire of' out)" = 65536

# 200 cows and 20 bulls at depth 8, on a million records, take a few seconds.
closed_herd 20 50000 > million
awk 'BEGIN { for (n = 0; n < 400; n++) if (n % 2 || n < 40) print n % 2 ? "cow" : "bull", "R" (n % 5) ":0-" n }' > plan
expect_exit 0 within 60 "$PROGRAM" million --plan plan --depth 8
test "$(grep -c ' settled$' out)" = 200
test "$(grep -c ' final$' out)" = 4000

# So do they in a closely bred herd, where most of a pedigree is shared.
closed_herd 20 400 > close
expect_exit 0 within 60 "$PROGRAM" close --plan plan --depth 8
test "$(grep -c ' final$' out)" = 4000

# Traced to its founders, that plan has to take under 20 seconds. This allows for a slower machine.
expect_exit 0 within 45 "$PROGRAM" close --plan plan --depth 25
test "$(grep -c ' final$' out)" = 4000

# Nor may a cut at the depth, a silence or an error make a deep plan slow. Here it has 40 cows, and
# the last one's matings get what they get alone.
head -n 60 plan > fewer
sed 's/^R0:19-0 .*/R0:19-0 R0:19-0 XX:silent/; s/^R1:19-1 .*/R1:19-1 R1:19-11 R1:typo/' close > flawed
for books_depth_and_code in 'close 12 0' 'close 15 0' 'flawed 99 1'; do
  set -- $books_depth_and_code
  expect_exit "$3" within 12 "$PROGRAM" "$1" --plan fewer --depth "$2"
  awk '$1 == "R4:0-79" && $4 ~ /%$/' out > hers
  test "$(wc -l < hers)" -eq 20
  while read -r cow bull fraction percent _ verdict; do
    expect_exit "$3" "$PROGRAM" "$1" "$bull" "$cow" --depth "$2"
    grep -qxF "Inbreeding: $fraction ($percent), $verdict" out
  done < hers
done

# With ten cows for each bull, every bull gets just ten.
sed 's/^bull.*/& 10/' plan > numbered
expect_exit 0 within 60 "$PROGRAM" close --plan numbered --depth 8 --limit 100
test "$(grep -c ' 10 of 10$' out)" = 20
test "$(grep -c ' settled$' out)" = 200

# Each of 190 unanswered cows could take any bull, which is far too many ways to try one by one. They
# leave the cows below them waiting, unless the bulls have vacancies for all.
awk 'BEGIN { for (n = 0; n < 190; n++) print "cow XX:" n }' > unanswered
for number_and_waiting in '10 390' '390 190'; do
  set -- $number_and_waiting
  sed "s/^bull.*/& $1/" unanswered plan > numbered
  expect_exit 3 within 30 "$PROGRAM" close --plan numbered --depth 3 --limit 100
  test "$(grep -c ' waiting on XX$' out)" = "$2"
done
