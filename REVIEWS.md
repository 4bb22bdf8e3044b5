# Reviews

## 2027-01-08, of commit 0556cc9

One bug was found.

### What was tried
- 40,000 random scripts, at widths from 1 to 500, with loops, directions, notes, brackets inside words, emoji, and wide and invisible characters. Each went through `align` with and without `--compact`, then `unalign`, `parts` and `loops`, and through `--compact --loop` if it had a heading. None was refused or panicked, and none lost a word, a note or an overlap. The rightness of cues was only tried by hand.
- By hand: text that looks like a name, a note or a heading, odd directions, punctuation beside brackets, the smallest and largest widths, wrong options, CR LF, input that's empty or cut inside a character, a link, a folder, a full disk, and each limit that README.md names.
- Six large shapes, among them 20,000 loops (8 MB) and 200 actors at one point. No run of `align`, `parts` or `loops` took 2 seconds.

### Bug: a colon in a direction gives the speech to an actor who doesn't exist

```
# Loop 1
ANA: Hola.
# Loop 2
ANA (al teléfono: bajito): Soy yo.
```

**The right answer.** ANA's part has both speeches, and `loops` gives her 2 loops and 3 words, as it does with a comma in place of that colon. Rule 6 in NOTES.md gives her all her words "whatever directions follow the name", and no document rules out a colon. A refusal would at least be safe.

**What it did,** with exit code 0 and no warning. `parts --actor ana` leaves out loop 2, so she would never record it or be paid for it. `loops` counts `bajito):` as a spoken word, and prints:

```
actor	loops	words	in
ANA	1	1	1
ANA (al teléfono	1	3	2
```

Her order is lost too. `align` sets this with "cuatro" heard before "dos", where SPEC.md has it refused, as it is with a comma:

```
ANA: Uno [a|dos
ANA (OFF: lejos): tres [b|cuatro
LUIS: [b|x y [a|z
```

### For the owner to decide
These follow the documents or look deliberate, so they aren't counted as bugs. Each was seen, and none gives a warning.

- **A line that's wrapped back to the margin and has a colon makes a new actor.** `ANA: Te lo digo muy` above `claro: no vuelvas.` takes two words from her part and gives them to "claro". So does a direction that isn't last in the name, as in `ANA (OFF) bajito:`.
- **A name or a timecode that's indented past the name above is spoken.** Below `ANA: Hola.`, a tab and `LUIS: Qué tal.` leaves LUIS out of the cast, and a tab and `# 00:04:31 portazo` adds 3 words to her count. README.md's limits name only headings.
- **A speech whose only bracket is a `]` loses its starting place.** After `unalign`, this LUIS is cued `at the start`, and `align` moves his words to the margin:
  ```
  ANA:  Llegué a las ocho y no había nadie.]
  LUIS:                         Pues claro.]
  ```
- **An actor who goes on after an overlap is cued by words that are long past.** Take `LUIS: Yo [a|no`, `ANA: [a|Te estuve esperando hasta las tres de la mañana.` and `ANA: Ya vete.` Her second cue is `after LUIS: Yo no`, though she has said eight words since. NOTES.md gives that rule, but also says that one who speaks twice running is cued by their own words.
- **A speech can lose its timecode to one that starts sooner.** Take `# 00:10` above `ANA: [a|¡No!`, and then `# 00:02` above `LUIS: Te lo dije [a|ayer.` At `--width 20` both timecodes are printed above LUIS, and they're both his once the page is read back.
- **A word's own `·` is dropped just before a bracket.** `unalign` reads the Catalan `col·[legi` as `col[m1|legi`. The editable `col·[a|legi` is refused.
- **`--compact` keeps a blank line between two overlaps that share a column,** where its ticket leaves them all out. That's the open question in NOTES.md. Without the line, `unalign` would join the overlaps or refuse the page.

The limits that README.md lists are as it says, and the owner has already settled them. Those that cost the most are a mistyped heading, which bills speeches to the loop above, and a `]` that's out of line, which loses its meeting point.
