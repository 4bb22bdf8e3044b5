#!/bin/sh
# Runs each command on scripts far longer than a film's, in the shapes likeliest to be slow.
set -eu

count=20000

# One speech that's interrupted all the way through.
awk -v count=$count 'BEGIN {
  printf "ANA:"
  for (i = 1; i <= count; i++) printf " y entonces le dije [m%d|que no", i
  print ""
  for (i = 1; i <= count; i++) printf "VOZ %d: pues [m%d|sí\n", i % 50, i
}' > monologue

# Each speech interrupts the one before.
awk -v count=$count 'BEGIN {
  print "VOZ 0: [m1|ya"
  for (i = 1; i < count; i++) printf "VOZ %d: [m%d|déjame acabar, por [m%d|favor\n", i % 7, i, i + 1
  printf "FIN: [m%d|basta\n", count
}' > chain

for script in monologue chain; do
  for width in 40 1000; do
    "$PROGRAM" align $script --width $width > page
    "$PROGRAM" unalign page > back
    cmp $script back
  done

  "$PROGRAM" parts $script > parts
  [ "$(grep -c '^> ' parts)" -gt $count ]
done

# Closing the chain makes a circle through every speech, of which a few are enough to name.
echo 'FIN: [m1|otra vez' >> chain
code=0
"$PROGRAM" align chain > page 2> errors || code=$?
[ $code = 1 ]
[ ! -s page ]
grep -q 'impossible order' errors
[ "$(wc -l < errors)" -le 9 ]
