#!/bin/sh
# Runs the built program, $PROGRAM, in an empty folder, on tables that `fold` has wrapped.
set -eu

# Prints a table with this many rows.
orders() {
  awk -v rows="$1" 'BEGIN {
    split("paid;no answer yet;waiting for parts from the warehouse;called twice and got no reply", remarks, ";")
    format = "%-8s  %-14s  %5s  %10s  %s\n"
    printf format, "Order", "Customer", "Qty", "Total", "Remarks"
    for (i = 1; i <= rows; i++)
      printf format, 1000 + i, (i % 3 ? "Acme Ltd" : "Bolt and Sons"), i % 977, i % 5000 ".50", remarks[i % 4 + 1]
  }'
}

quote() { sed 's/ *$//; s/^/> /'; }

expect_mended() {
  "$PROGRAM" broken > out 2> notes
  cmp original out
  test ! -s notes
}

# One reply, and then a long table after two.
orders 10 | quote > original
orders 10 | fold -s -w 70 | quote > broken
expect_mended

orders 20000 | quote | quote > original
orders 20000 | fold -s -w 72 | sed 's/ *$//' | fold -s -w 64 | quote | quote > broken
expect_mended

# What's intact passes through a pipe.
"$PROGRAM" < original | cmp - original

# A gateway cuts the totals in two, and then the lines lose their trailing spaces.
awk 'BEGIN {
  format = "%-8s  %-18s  %-16s  %10s  %s\n"
  printf format, "Order", "Customer", "Host", "Total", "Status"
  for (i = 1; i <= 20000; i++)
    printf format, 1000 + i, (i % 3 ? "Acme Ltd" : "Bolt and Sons"), "db-" i % 89 ".example",
      i % 5000 ".50", (i % 4 ? "Paid" : "Overdue")
}' > uncut
quote < uncut > original
fold -w 54 uncut | quote > broken
(ulimit -t 30; expect_mended)

# Here the rows all end at one place, and the lines under them are only labels.
awk 'BEGIN {
  format = "%-8s  %-18s  %-16s  %10s\n"
  printf format, "Order", "Customer", "Host", "Total"
  for (i = 1; i <= 20000; i++) {
    if (i % 10 == 5) print 1900 + i % 127
    printf format, "A" 10000 + i, (i % 3 ? "Acme Ltd" : "Bolt and Sons"), "db-" i % 89 ".example",
      1000 + i % 5000 ".50"
  }
}' | quote > labeled
(ulimit -t 30; "$PROGRAM" labeled > out 2> notes)
cmp labeled out
test "$(grep -c 'left alone' notes)" -eq 2000

# An unpadded table with bars is intact, however long it is.
awk 'BEGIN { for (i = 1; i <= 20000; i++) print i % 977 "|" i * 37 % 1000 ".69|" i % 5000 ".36" }' > original
cp original broken
(ulimit -t 30; expect_mended)

# Here the prefix came before the wrap, so every row of a long table has a stray.
orders 20000 | quote > original
sed -E 's/^(.{45})  /\1\n/' original > broken
test "$(wc -l < broken)" -eq 40002
(ulimit -t 30; "$PROGRAM" --requote broken > out 2> notes)

# No row is intact to show the last gap, so it's inferred, just as with the marks put back by hand.
sed -E 's/^(.{45})/\1   /' original | cmp - out
sed '/^>/!s/^/> /' broken | "$PROGRAM" 2> /dev/null | cmp - out
echo "tablemend: lines 1-20001 (input lines 1-40002): requoted input lines $(seq -s ', ' 2 2 40002)" > listed
grep requoted notes | cmp - listed

# Without the option, all those rows share one note.
(ulimit -t 30; "$PROGRAM" broken > unchanged 2> notes)
cmp broken unchanged
test "$(wc -l < notes)" -eq 1
grep -q '^tablemend: lines 1-40002 (input lines 1-40002), 20001 times: left alone: ' notes

# Nor is that table read again for each deeper level above it.
awk 'BEGIN { for (n = 60; n > 1; n--) { for (i = 0; i < n; i++) printf ">"; print " a  b" } }' > stairs
cat stairs broken | (ulimit -t 30; "$PROGRAM" --requote > under_stairs 2> notes)
cat stairs out | cmp - under_stairs

code=0
"$PROGRAM" missing 2> notes || code=$?
test "$code" = 2
grep -q 'no such file or folder' notes

# Without its notes, a doubtful repair would pass for a sure one.
if [ -w /dev/full ]; then
  printf 'Name    Qty  Price\nWidget  2    10.00\nGadget  5\n12.50\nNut     1    11.00\n' > doubtful
  code=0
  "$PROGRAM" doubtful > out 2> /dev/full || code=$?
  test "$code" = 3
fi

# Each of these takes a second or two, unless every line makes the tool go back over earlier ones.
awk 'BEGIN { for (i = 0; i < 200000; i++) print "+---+---+" }' > rules
awk 'BEGIN { for (i = 0; i < 800000; i++) printf "x "; for (i = 0; i < 800000; i++) print "a" }' > long
for email in rules long; do
  (ulimit -t 30; "$PROGRAM" "$email" > out)
  cmp "$email" out
done

# A log with unpadded fields has lines that line up by chance, and none that needs joining.
awk 'function pick(choices,  all) {
  seed = (seed * 75 + 74) % 65537
  return all[seed % split(choices, all, ";") + 1]
}
BEGIN {
  for (i = 0; i < 8000; i++)
    printf "2027-01-04 %02d:%02d:%02d  %s  %s  %s  %s\n", i / 3600, i / 60 % 60, i % 60,
      pick("INFO;DEBUG;WARN;ERROR"), pick("db.pool;billing;api;auth.session"),
      pick("main;worker-1;worker-12"), pick("Connected to database;Order 1042 saved;User logged in")
}' > log
(ulimit -t 10; "$PROGRAM" log > out 2> notes)
cmp log out
test ! -s notes
