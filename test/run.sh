#!/bin/sh
# Runs the built program, $PROGRAM, in an empty folder.
set -eu

printf 'ANA:   Yo no [fui.\nLUIS:        [¡Claro!\n' > page
printf 'ANA: Yo no [m1|fui.\nLUIS: [m1|¡Claro!\n' > expected
"$PROGRAM" unalign page > edit
diff expected edit
