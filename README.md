# overlap

`overlap` is a command for a dubbing studio's scripts. The studio shows that two actors talk over each other by lining up a bracket in one speech with a bracket in another, and editing a single word ruins that. This program turns those brackets into named meeting points that survive editing and translation, and then lines the script up again at any page width. It also prints each actor's part with the words that cue every entrance, and counts each actor's words and loops, which are the stretches that the studio records as one.

To build it, run `stet release -o out/overlap` in this folder. The examples below then run as shown, in order. Each command reads a UTF-8 file, or standard input, and prints to standard output.

## From page to page

A script arrives like this, as in examples/cena.txt:

```
# Loop 12, 00:04:31

ANA:   Yo nunca dije que [fuera tu culpa, Luis.    ]
LUIS:                    [¡Claro que sí lo dijiste!] Ayer, en la ce[na.
MAMÁ:                                                              [¡Ya!

MAMÁ:  Siéntense, que se enfría el mole.
```

`unalign` names its meeting points:

```
$ out/overlap unalign examples/cena.txt | tee out/cena.edit
# Loop 12, 00:04:31
ANA: Yo nunca dije que [m1|fuera tu culpa, Luis.|m2]
LUIS: [m1|¡Claro que sí lo dijiste!|m2] Ayer, en la ce[m3|na.
MAMÁ: [m3|¡Ya!

MAMÁ: Siéntense, que se enfría el mole.
```

Edit or translate that freely. Then `align` sets it again, 72 columns wide unless you say otherwise:

```
$ out/overlap align out/cena.edit --width 40
# Loop 12, 00:04:31

ANA:   Yo nunca dije que [fuera tu
LUIS:                    [¡Claro que sí

ANA+:  culpa, Luis.]
LUIS+: lo dijiste! ] Ayer, en la ce[na.
MAMÁ:                              [¡Ya!

MAMÁ:  Siéntense, que se enfría el mole.
```

`parts` prints everyone's part, or one actor's. A cue says `after` if the speaker finishes there, `over` if the speaker goes on, and `with` if others come in at the same moment. A direction such as `(OFF)` stands before its speech's first words. It takes no time, and no cue quotes it. `parts` takes `--width` too.

```
$ out/overlap parts out/cena.edit --actor mamá --cue-words 4
== MAMÁ ==

# Loop 12, 00:04:31
> over LUIS: … Ayer, en la ce-
    [¡Ya!

> after LUIS: … Ayer, en la cena.
    Siéntense, que se enfría el mole.
```

Given room, a speech runs without a gap up to the first bracket that ties it to those already speaking, whichever way that faces. Whoever it meets on the way moves with it, as far as their other meeting points allow, and the cues follow that timing:

```
ANA:   Te dije que no vinieras a esta casa [nunca.
LUIS:                      Yo sólo [quería [verte.
EVA:                               [¡Vete!
```

A speech that follows an overlap is cued by the other actors' last words, or by its actor's own if she has said a whole word since.

A translation can cross two meeting points. Every command refuses that:

```
$ printf 'ANA: El [color|rojo [cosa|coche\nLUIS: [cosa|¿Cuál? [color|¡No!\n' | out/overlap align
<stdin>:1:9: these meeting points demand an impossible order:
  ANA reaches "color" (line 1, column 9) before "cosa" (line 1, column 21)
  LUIS reaches "cosa" (line 2, column 7) before "color" (line 2, column 20)
```

The exit code is 1 for a refused script, 2 for a wrong option, an unknown actor or loop, or unreadable input, and 3 if output was lost.

## Loops

A note such as `# Loop 12A, 00:04:31` is a heading: `#`, `loop` in any case, a space or a tab, and a number. The number is a digit and any digits and letters A to Z straight after it, so `# Loop final` is an ordinary note. Numbers are printed as typed and compared without their case or leading zeros, and every command refuses a repeated one.

A loop runs down to the next heading, and may be empty. Whatever precedes any heading is the loop `start`, if it has a speech. Each loop stands alone, and no speech, overlap or cue reaches into another. A part has a loop's heading above the actor's first speech in it, and an entrance with nothing before it in its loop is `at the start`.

`loops` reads an editable script, and prints a tab-separated table:

```
$ out/overlap loops out/cena.edit
actor	loops	words	in
ANA	1	8	12
LUIS	1	9	12
MAMÁ	1	7	12
```

A word counts once, whatever brackets are inside it. A word of nothing but punctuation doesn't count, nor does the direction after a name. `(risas)` within a speech does.

For a retake, `align` and `parts` take `--loop 12A` or `--loop start`, and still check the whole file. `align` prints the lines that the loop has on the whole page. `parts` prints that loop's share of each part, for the actors who have a speech in it.

## A compact page

For the booth, `align --compact` prints the same lines on less paper. It works with `--width` and `--loop`.

```
$ out/overlap align out/cena.edit --width 40 --compact
# Loop 12, 00:04:31
ANA:   Yo nunca dije que [fuera tu
LUIS:                    [¡Claro que sí
ANA+:  culpa, Luis.]
LUIS+: lo dijiste! ] Ayer, en la ce[na.
MAMÁ:                              [¡Ya!
MAMÁ:  Siéntense, que se enfría el mole.
```

It has a blank line in just two places:
- Above each heading, unless that's the first line printed.
- Where brackets that mark different moments would otherwise share a column in one block, and be read as one moment. So `unalign` reads a compact page just as it does the usual one.

```
ANA:  [¡Ay!
EVA:  [¡Uy!

ANA:  [Perdón.
EVA:  [Pasa.
```

## The notations

In both:
- `NAME:` begins a speech. A line indented past the name continues it, and so does a later `NAME+:`. Below a note, a heading or a blank line, a line that's indented past the last name above is refused, unless it's a note or a heading itself.
- A name may end with a direction for that one speech, as in `ANA (OFF):`. The actor is the text before the first `(`, so two actors' names must differ outside parentheses: `GUARDIA (1)` and `GUARDIA (2)` are one actor. A name with nothing before its `(`, such as `(TODOS)`, has no direction.
- A colon inside parentheses doesn't end a name, so `ANA (al teléfono: bajito):` is ANA. A direction has to be closed and to end the name, so `ANA (OFF:` and `ANA (OFF) bajito:` are refused.
- `ANA+:` continues her latest speech, whatever its direction. `ANA (OFF)+:` is refused unless that speech has the same direction, ignoring case. If that speech is in an earlier loop, a new one begins with its direction.
- A line that begins with `#` is a note, such as a heading or a timecode, and is kept as it is.
- Square brackets only mark overlaps, so put directions in parentheses. A `[` needs no `]`, and either may fall inside a word.
- A word keeps its punctuation, which is any of `¿ ¡ ? ! , . ; : … — « » “ ” " ( )`. A bracket with only those marks before it in its word moves to the word's start, and one with only marks after it moves to the word's end. So `¿[cómo` is read as `[¿cómo`, and `[No], claro` as `[No,] claro`.
- Marks straight after a `]`, with nothing else in their word, join the speech's previous word. So `[No   ], claro` is read as `[No,] claro` too.

In an aligned script:
- Blank lines and headings separate blocks. All the brackets in one column of one block mark the same moment, whichever way they face. The column that counts is the one where a bracket was typed.
- A `[` has to line up with another bracket. A `]` may stand alone.
- Dots pad a word that spaces would split, as in `[cul···]pa`. So no word may end with `·`.

In an editable script:
- Brackets are written `[name|` and `|name]`. A name is any one word, and stands for one moment in its loop. Other loops may reuse it.
- A name that's used just once in a loop is refused, as a likely typo. `|]` is a `]` that meets nobody.

## Limits that can mislead

Each of these can give a wrong result with no warning.

### Actors and words
- **A line that's wrapped to the margin and has a colon is a new actor.** Below `ANA: Te lo digo muy`, the line `claro: no vuelvas.` goes to "claro". Indent it past her name.
- **`ANA y LUIS:` is a third actor,** and so is a name with an invisible character in it.
- **A name or a note that's indented directly below a speech is spoken,** if it's past the name above. Below `ANA: Hola.`, an indented `LUIS: Qué tal.`, `# 00:04:31` or `# Loop 2` becomes her words, and is counted with them.
- **A sign can be mistaken.** A word's own `·` just before a bracket, as in `col·[legi`, is taken for padding. `loops` counts a lone `♪` as a word, like a lone `-`, an invisible character or anything else that isn't in the list of punctuation.

### Loops and notes
- **A mistyped heading is an ordinary note,** so its speeches count toward the loop above. That's so of `# Loop12`, `# Loop: 12` and a heading with a no-break space before its number. The other way round, a remark that begins `# Loop 3` is a heading.
- **A note above `NAME+:` moves down** to the loop's next new speech, or to its end if there's none. The continued words stay under the earlier note or timecode.

### Overlaps that are lost or invented
- **A meeting point can go missing.** A `]` that's been knocked out of line is kept, and meets nobody. An overlap that a translation drops from both speeches goes unnoticed.
- **Brackets that share a column by chance become one moment,** if no blank line or heading is between them. That's only refused if it makes the order impossible. It goes for `[risas]` too, whose `[` is refused anywhere else, so write `(risas)`.
- **Editable scenes that are joined with no heading between them share their points' names,** so each scene's `m1` becomes the same moment.
- **An editor or a font can show brackets out of line,** if it draws a character at another width than Stet's Unicode tables give.

### Who speaks when
- **Only a bracket fixes where a speech begins.** The spaces before its first word aren't kept, so its first words run up to its first bracket, wherever they were typed. A speech that meets nobody takes a turn of its own, and two conversations in one block become one after the other.
- **An answer can move ahead of its question.** One that's typed with `NAME+:` does, since it joins its actor's earlier speech. Speeches that are listed out of turn are also moved to fit their meeting points, since only each actor's own order is binding.
- **Tangled overlaps can be broken off, however wide the page.** Actors' own orders can pass one overlap through another. A speech that meets nobody and comes due meanwhile is still waited for, though it's listed outside them.
- **A narrow page can show a pause that the cues don't have,** since they go by a page with no right edge.

### Cues
- **A speech that's still tied into an overlap can be cued by words that are long past.** If LUIS has `Yo [a|no. [b|Espera.`, and ANA has a long speech from `a` and then `Ya [b|vete.`, her second is cued by his `Yo no.`
- **A speech that begins during another's first word can be cued `at the start`,** if that word has a bracket inside it.

## What's proved, and what's tested

The proofs and checks start from the script as the program read it, so a misread name, word, bracket or heading would pass them all. Most are about two rules, which src/rules.stet states: each actor's words keep their order, and two brackets line up just when they mark the same moment.

**Checked on every run.** If a check fails, the program stops with exit code 101 and prints no script.
- `align` and `parts` check the two rules on the positions that they work out. That check is proved to pass exactly when both hold.
- `align` then proofreads its page for each actor's words, name, direction and loop, and for the brackets' columns. Finding those on the page is only tested.
- `parts` checks that a speech's entrances divide up all of it, and that each cue is from its own loop.
- Before an order is called impossible, the brackets to blame are checked. It's proved that no page could then keep the two rules.

**Proved.**
- Sorting the checked positions into the usual page's lines and blocks loses no word, and keeps both rules.
- The step that closes up a page's lines for `--compact` changes none but blank ones.
- The list of an actor's loops has just those in which she has a speech, each once and in order.
- Shortening the list of brackets to blame leaves an order that's still impossible, with no actor twice.
- Of the words that are considered for a cue during an overlap, one that ends last is picked.

**Everything else is only tested,** on examples and, for most of it, on random scripts against plain models. That includes reading both notations, refusing every impossible order with the right speeches named, and who speaks when where no bracket says. It also includes whether a cue is right, a page's width, gaps, notes and blank lines, the counts of words, and the text that `unalign`, `parts`, `loops` and `--loop` print.

To run the proofs and the tests, use `stet prove --thorough` and `stet test --thorough --scripts`.
