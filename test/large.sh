#!/bin/sh
# Runs each command on scripts far longer than a film's, in the shapes likeliest to be slow.
set -eu

count=20000

# Each run takes about a second at most, and minutes if its time grows with the square of the input.
overlap() { timeout 30 "$PROGRAM" "$@"; }

# One speech that's interrupted all the way through.
awk -v count=$count 'BEGIN {
  printf "ANA:"
  for (i = 1; i <= count; i++) printf " y entonces le dije [m%d|que no", i
  print ""
  for (i = 1; i <= count; i++) printf "VOZ %d: pues [m%d|sí\n", i % 50, i
}' > monologue

# Each speech interrupts the one before.
awk -v count=$count 'BEGIN {
  print "VOZ 0: [m1|ya"
  for (i = 1; i < count; i++) printf "VOZ %d: [m%d|déjame acabar, por [m%d|favor\n", i % 7, i, i + 1
  printf "FIN: [m%d|basta\n", count
}' > chain

# Two actors interrupt a third all the way through, with one speech each.
awk -v count=$count 'BEGIN {
  printf "ANA:"
  for (i = 1; i <= count; i++) printf " y entonces le dije [m%d|que no", i
  for (actor = 1; actor <= 2; actor++) {
    printf "\nVOZ %d:", actor
    for (i = 1; i <= count; i++) printf " [m%d|ajá", i
  }
  print ""
}' > chorus

# Many short speeches and then two long ones, none of which meets another.
awk -v count=$count 'BEGIN {
  for (i = 0; i < count; i++) printf "VOZ %d: ya voy\n\n", i % 50
  for (actor = 1; actor <= 2; actor++) {
    printf "VOZ %d:", actor
    for (i = 0; i < 20 * count; i++) printf " interminablemente"
    print (actor == 1 ? "\n" : "")
  }
}' > narration

for script in monologue chain chorus narration; do
  for width in 40 1000; do
    overlap align $script --width $width > page
    overlap unalign page > back
    cmp $script back
    overlap align $script --width $width --compact > compact
    overlap unalign compact | cmp $script -
  done

  overlap parts $script > parts
  [ "$(grep -c '^> ' parts)" -gt $count ]
  [ "$(overlap loops $script | sed 1d | cut -f 4 | uniq)" = start ]
done

# One speech is interrupted all the way through, and a third voice cuts in on each interrupter first.
awk -v count=$count 'BEGIN {
  printf "ANA:"
  for (i = 1; i <= count; i++) printf " y entonces le dije [a%d|que no", i
  print ""
  for (i = 1; i <= count; i++) {
    printf "VOZ %d: yo [b%d|sólo [a%d|quería\nECO %d: [b%d|vete\n", i % 50, i, i, i % 50, i
  }
}' > crowd
overlap align crowd --width 40 | overlap unalign | overlap loops > table
overlap loops crowd | cmp table -
timeout 10 "$PROGRAM" parts crowd > parts
[ "$(grep -c '^> over ANA: .*y entonces$' parts)" = $count ]

# Each overlap has to wait for ANA's first speech, which can't end until the last line.
awk -v count=$count 'BEGIN {
  print "ANA: oye [fin|tú"
  for (i = 1; i <= count; i++) printf "ANA: ya [m%d|voy\nLUIS: pues [m%d|corre\n", i, i
  print "EVA: [fin|yo"
}' > queue
[ "$(overlap align queue | grep -c '+:')" = 0 ]

# Every loop has the same point's name and continues the same actor, and an empty loop follows it.
awk -v count=$count 'BEGIN {
  print "ANA (OFF): hola"
  for (i = 1; i <= count; i++) {
    printf "# Loop %d\nANA+: ya [a|voy\nVOZ %d: [a|corre\n# Loop %dB\n", i, i % 50, i
  }
}' > reel
overlap loops reel > table
[ "$(grep '^ANA' table | cut -f 2,3 | tr '\t' ' ')" = "$((count + 1)) $((2 * count + 1))" ]
overlap align reel | overlap unalign | overlap loops | cmp table -
[ "$(overlap parts reel | grep -c '^> at the start$')" = $((count + 1)) ]
[ "$(overlap align reel --loop $count | wc -l)" -eq 4 ]
[ "$(overlap align reel --loop $count --compact | wc -l)" -eq 3 ]
[ "$(overlap align reel --compact | grep -c '^$')" = $((2 * count)) ]
[ "$(overlap parts reel --loop $count | grep -c "^# Loop $count$")" = 2 ]

# One actor has a different direction for each speech, and they're all in the one part.
awk -v count=$count 'BEGIN { for (i = 1; i <= count; i++) printf "ANA (toma %d): ya voy\n", i }' > takes
overlap align takes > page
overlap unalign page | grep . | cmp takes -
overlap align takes --compact > compact
grep . page | cmp compact -
[ "$(overlap parts takes --actor ana | grep -c '^    (toma [0-9]*) ya voy$')" = $count ]

# Each comma has to pass all the brackets before it to reach its word.
awk -v count=$count 'BEGIN {
  printf "ANA: no"
  for (i = 0; i < 10 * count; i++) printf " ],"
  print ""
}' > commas
overlap unalign commas > back
grep -q '^ANA: no,,*\(|]\)*$' back
[ "$(tr -cd , < back | wc -c)" -eq $((10 * count)) ]

# One line holds all those brackets, so measuring each from the line's start would be slow.
overlap align back --width 1000000 > page
overlap align back --width 1000000 --compact | cmp page -

# Closing the chain makes a circle through every speech, of which a few are enough to name.
echo 'FIN: [m1|otra vez' >> chain
code=0
overlap align chain > page 2> errors || code=$?
[ $code = 1 ]
[ ! -s page ]
grep -q 'impossible order' errors
[ "$(wc -l < errors)" -le 9 ]
