#!/bin/sh
# Runs each command on scripts far longer than a film's, in the shapes likeliest to be slow.
set -eu

count=20000

# One speech that's interrupted all the way through.
awk -v count=$count 'BEGIN {
  printf "ANA:"
  for (i = 1; i <= count; i++) printf " y entonces le dije [m%d|que no", i
  print ""
  for (i = 1; i <= count; i++) printf "VOZ %d: pues [m%d|sí\n", i % 50, i
}' > monologue

# Each speech interrupts the one before.
awk -v count=$count 'BEGIN {
  print "VOZ 0: [m1|ya"
  for (i = 1; i < count; i++) printf "VOZ %d: [m%d|déjame acabar, por [m%d|favor\n", i % 7, i, i + 1
  printf "FIN: [m%d|basta\n", count
}' > chain

for script in monologue chain; do
  for width in 40 1000; do
    "$PROGRAM" align $script --width $width > page
    "$PROGRAM" unalign page > back
    cmp $script back
  done

  "$PROGRAM" parts $script > parts
  [ "$(grep -c '^> ' parts)" -gt $count ]
done

# Two long speeches that meet nobody. This takes a second, and minutes if each line costs a search.
awk 'BEGIN {
  for (actor = 1; actor <= 2; actor++) {
    printf "VOZ %d:", actor
    for (i = 0; i < 400000; i++) printf " palabra"
    print ""
  }
}' > narration

timeout 30 "$PROGRAM" align narration --width 20 > page
[ "$(grep -c palabra page)" = 800000 ]

# Closing the chain makes a circle through every speech, of which a few are enough to name.
echo 'FIN: [m1|otra vez' >> chain
code=0
"$PROGRAM" align chain > page 2> errors || code=$?
[ $code = 1 ]
[ ! -s page ]
grep -q 'impossible order' errors
[ "$(wc -l < errors)" -le 9 ]
