# Reviews

## 2027-01-08, of commit 0556cc9

One bug was found.

### What was tried
- 40,000 random scripts, at widths from 1 to 500, with loops, directions, notes, brackets inside words, emoji, and wide and invisible characters. Each went through `align` with and without `--compact`, then `unalign`, `parts` and `loops`, and through `--compact --loop` if it had a heading. None was refused or panicked, and none lost a word, a note or an overlap. The rightness of cues was only tried by hand.
- By hand: text that looks like a name, a note or a heading, odd directions, punctuation beside brackets, the smallest and largest widths, wrong options, CR LF, input that's empty or cut inside a character, a link, a folder, a full disk, and each limit that README.md names.
- Six large shapes, among them 20,000 loops (8 MB) and 200 actors at one point. No run of `align`, `parts` or `loops` took 2 seconds.

### Bug: a colon in a direction gives the speech to an actor who doesn't exist

```
# Loop 1
ANA: Hola.
# Loop 2
ANA (al teléfono: bajito): Soy yo.
```

**The right answer.** ANA's part has both speeches, and `loops` gives her 2 loops and 3 words, as it does with a comma in place of that colon. Rule 6 in NOTES.md gives her all her words "whatever directions follow the name", and no document rules out a colon. A refusal would at least be safe.

**What it did,** with exit code 0 and no warning. `parts --actor ana` leaves out loop 2, so she would never record it or be paid for it. `loops` counts `bajito):` as a spoken word, and prints:

```
actor	loops	words	in
ANA	1	1	1
ANA (al teléfono	1	3	2
```

Her order is lost too. `align` sets this with "cuatro" heard before "dos", where SPEC.md has it refused, as it is with a comma:

```
ANA: Uno [a|dos
ANA (OFF: lejos): tres [b|cuatro
LUIS: [b|x y [a|z
```

### For the owner to decide
These follow the documents or look deliberate, so they aren't counted as bugs. Each was seen, and none gives a warning.

- **A line that's wrapped back to the margin and has a colon makes a new actor.** `ANA: Te lo digo muy` above `claro: no vuelvas.` takes two words from her part and gives them to "claro". So does a direction that isn't last in the name, as in `ANA (OFF) bajito:`.
- **A name or a timecode that's indented past the name above is spoken.** Below `ANA: Hola.`, a tab and `LUIS: Qué tal.` leaves LUIS out of the cast, and a tab and `# 00:04:31 portazo` adds 3 words to her count. README.md's limits name only headings.
- **A speech whose only bracket is a `]` loses its starting place.** After `unalign`, this LUIS is cued `at the start`, and `align` moves his words to the margin:
  ```
  ANA:  Llegué a las ocho y no había nadie.]
  LUIS:                         Pues claro.]
  ```
- **An actor who goes on after an overlap is cued by words that are long past.** Take `LUIS: Yo [a|no`, `ANA: [a|Te estuve esperando hasta las tres de la mañana.` and `ANA: Ya vete.` Her second cue is `after LUIS: Yo no`, though she has said eight words since. NOTES.md gives that rule, but also says that one who speaks twice running is cued by their own words.
- **A speech can lose its timecode to one that starts sooner.** Take `# 00:10` above `ANA: [a|¡No!`, and then `# 00:02` above `LUIS: Te lo dije [a|ayer.` At `--width 20` both timecodes are printed above LUIS, and they're both his once the page is read back.
- **A word's own `·` is dropped just before a bracket.** `unalign` reads the Catalan `col·[legi` as `col[m1|legi`. The editable `col·[a|legi` is refused.
- **`--compact` keeps a blank line between two overlaps that share a column,** where its ticket leaves them all out. That's the open question in NOTES.md. Without the line, `unalign` would join the overlaps or refuse the page.

The limits that README.md lists are as it says, and the owner has already settled them. Those that cost the most are a mistyped heading, which bills speeches to the loop above, and a `]` that's out of line, which loses its meeting point.

## 2027-01-08, a second review, of commit b40db33

Two more bugs were found. The code is as it was for the first review, so that one's bug is still open.

### What was tried
This review looked at who speaks when, and at cues, which the first tried only by hand.
- 15,000 aligned pages made from a known timeline, in which every interruption begins at a bracket. Every cue was right, and `unalign` and a wide `align` gave back the same page. At narrow widths, four pages swapped two entrances that no bracket ties, which README.md says isn't checked.
- 9,545 more such pages, with actors coming in together and meeting again later, all came back the same. Of 4,971 in which a speech may begin with no bracket on the current speaker's line, 164 didn't. That's the first bug.
- About 130,000 Unicode characters, each in names, in directions and beside brackets, through `align --compact`, `unalign` and `parts`. Nothing panicked, and every page that was set read back.
- Eight more large shapes, among them speeches listed by actor, interrupters listed first, 2,000 actors and 20,000 refusals. No run took a second.
- By hand: notes and blank lines inside a speech, pasted text, joint speeches, two scenes joined, `unalign` on its own notation, UTF-16, and closed input and output.

### Bug: a third voice breaks off a speech, and an overlap becomes a turn

LUIS talks over ANA, and EVA cuts in on him. Run this page through `unalign`, and then with no edit through `align` or `parts`:

```
ANA:   Te dije que no vinieras a esta casa [nunca.
LUIS:                      Yo sólo [quería [verte.
EVA:                               [¡Vete!
```

**The right answer.** ANA speaks without a pause, and LUIS comes in `over ANA: Te dije que no vinieras`. That's just what the program gives if EVA's line and the bracket that she meets are taken out. SPEC.md has overlaps preserved, and the page fits the width. NOTES.md makes an actor wait for a speech that meets nobody, but LUIS meets ANA.

**What it did,** with exit code 0 and no warning, at the default width and at 500. ANA stops before her last word, and is silent while LUIS and EVA speak:

```
ANA:   Te dije que no vinieras a esta casa
                       [nunca.
LUIS:  Yo sólo [quería [verte.
EVA:           [¡Vete!
```

`parts` cues LUIS `after ANA: … que no vinieras a esta casa`, and gives ANA a second entrance for `[nunca.` So the scene would be recorded with a pause that it doesn't have, and without most of its overlap.

The same happens when ANA and LUIS only end together. ANA's `]` is then printed on a line by itself, and both of the others are cued `after` her last word:

```
ANA:   Te dije que no vinieras a esta casa.]
LUIS:                    [Yo sólo quería.  ]
EVA:                     [¡Vete!
```

### Bug: below a timecode or a blank line, an indented line with a colon goes to an actor who doesn't exist

```
ANA:  Escúchame bien.
# 00:04:31 portazo
      Te lo digo claro: no vuelvas.
```

**The right answer.** ANA has all 8 words, or the script is refused, as it is with a comma in place of that colon. README.md says that a line indented past the name continues the speech, and NOTES.md that "a note never divides a speech". Rule 2 there lets no word be given to someone else. Unlike the first review's line at the margin, this one is indented as README.md asks.

**What it did,** with exit code 0 and no warning. `parts --actor ana` has only `Escúchame bien.`, and `loops` prints:

```
actor	loops	words	in
ANA	1	2	start
Te lo digo claro	1	2	start
```

A blank line or a loop's heading in place of the timecode also makes that actor.

### For the owner to decide
These follow the documents or look deliberate, so they aren't counted as bugs. Each was seen, and only the last gives a warning.

- **An answer typed with `NAME+:` moves ahead of its question.** With `ANA: ¿Vienes?`, `LUIS: ¿Adónde?` and `ANA+: Al cine.`, LUIS is cued `after ANA: ¿Vienes? Al cine.`, and she has no cue to go on.
- **Two conversations at once become one after the other.** If ANA meets only LUIS, and EVA only MAR, in one block of a page, `unalign` parts them, and EVA is cued `after` ANA's last word.
- **A speech for two is in one part, or in neither.** `ANA (OFF) y LUIS (OFF):` is ANA's alone, with the direction `(OFF) y LUIS (OFF)`. `ANA y LUIS:` is a third actor's.
- **A slip in a name makes another actor, even one that can't be seen.** A soft hyphen or a zero-width space in `ANA` gives a second ANA in `loops`, whose speeches `--actor ana` leaves out. An unclosed `ANA (OFF:` is another actor too.
- **No-break spaces, as in pasted text, mislead unseen.** One in `# Loop 2` makes it an ordinary note. One on an indented and otherwise empty line keeps two blocks together, so their overlaps can become one.
- **Signs are paid for as words.** `loops` counts a lone `♪`, `–` or no-break space. It counts `no…pero` as one word, and so too a whole line of Japanese.
- **A remark that begins like a heading is one.** `# Loop 3 tiene la misma música`, inside loop 1, bills the speeches below it to loop 3, unless the script has a real loop 3 and so is refused.
- **A bracket inside a speech's first word can cue the other actor too soon.** With `ANA: Desafortunadamen[a|te no.` and `LUIS: Ay, [a|ya.`, he's cued `at the start`, though the page has him come in 12 columns into her word.
- **Two editable scenes that are joined with no heading between them share their points' names.** `unalign` begins each at `m1`, so if the actors differ, the two overlaps become one.
- **`unalign` accepts an editable script whose brackets happen to line up,** and turns the points' names into spoken text: `[a|Hola` becomes `[m1|a|Hola`.
- **One long direction narrows every line of the script.** A label of 70 columns leaves one word to a line for every actor, all past the default width.
