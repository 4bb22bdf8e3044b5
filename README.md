# overlap

Keeps overlapping dialogue lined up through translation and changes of page width. It turns vertically aligned brackets into named meeting points that survive editing, rebuilds the aligned script at any width, and prints each actor's part with its cues.

Build it with `stet release -o out/overlap`. Each command reads a UTF-8 file, or standard input, and prints to standard output.

## From page to page

A script arrives like this, as in examples/cena.txt:

```
# Loop 12, 00:04:31

ANA:   Yo nunca dije que [fuera tu culpa, Luis.    ]
LUIS:                    [¡Claro que sí lo dijiste!] Ayer, en la ce[na.
MAMÁ:                                                              [¡Ya!

MAMÁ:  Siéntense, que se enfría el mole.
```

`unalign` names its meeting points:

```
$ out/overlap unalign examples/cena.txt | tee out/cena.edit
# Loop 12, 00:04:31
ANA: Yo nunca dije que [m1|fuera tu culpa, Luis.|m2]
LUIS: [m1|¡Claro que sí lo dijiste!|m2] Ayer, en la ce[m3|na.
MAMÁ: [m3|¡Ya!

MAMÁ: Siéntense, que se enfría el mole.
```

Edit or translate that freely. Then `align` sets it again, 72 columns wide unless you say otherwise:

```
$ out/overlap align out/cena.edit --width 40
# Loop 12, 00:04:31

ANA:   Yo nunca dije que [fuera tu
LUIS:                    [¡Claro que sí

ANA+:  culpa, Luis.]
LUIS+: lo dijiste! ] Ayer, en la ce[na.
MAMÁ:                              [¡Ya!

MAMÁ:  Siéntense, que se enfría el mole.
```

`parts` prints everyone's part, or one actor's. A cue says `after` if the speaker finishes there, `over` if the speaker goes on, and `with` if others come in at the same moment. It takes `--width` too.

```
$ out/overlap parts out/cena.edit --actor mamá --cue-words 4
== MAMÁ ==

# Loop 12, 00:04:31
> over LUIS: … Ayer, en la ce-
    [¡Ya!

> after LUIS: … Ayer, en la cena.
    Siéntense, que se enfría el mole.
```

A translation can cross two meeting points. Every command refuses that:

```
$ printf 'ANA: El [color|rojo [cosa|coche\nLUIS: [cosa|¿Cuál? [color|¡No!\n' | out/overlap align
<stdin>:1:9: these meeting points demand an impossible order:
  ANA reaches "color" (line 1, column 9) before "cosa" (line 1, column 21)
  LUIS reaches "cosa" (line 2, column 7) before "color" (line 2, column 20)
```

The exit code is 1 for a refused script, 2 for a wrong option or unreadable input, and 3 if output was lost.

## The notations

In both:
- `NAME:` begins a speech. A line indented past the name continues it, and so does a later `NAME+:`.
- A line that begins with `#` is a note, such as a heading or a timecode, and is kept as it is.
- Square brackets only mark overlaps, so put directions in parentheses. A `[` needs no `]`, and either may fall inside a word.

In an aligned script:
- Blank lines separate blocks. All the brackets in one column of one block mark the same moment, whichever way they face.
- A `[` has to line up with another bracket. A `]` may stand alone.
- Dots pad a word that spaces would split, as in `[cul···]pa`. So no word may end with `·`.

In an editable script:
- Brackets are written `[name|` and `|name]`. A name is any one word, and stands for one moment in the whole file.
- A name that's used just once is refused, as a likely typo. `|]` is a `]` that meets nobody.

## What's proved, and what's tested

**Checked on every run.** `align` and `parts` check the positions that they've worked out, and stop if the check fails. Positions that pass are proved to keep these rules (src/rules.stet):
- Two brackets get the same column, in the same group of lines, exactly when they mark the same moment.
- Each actor's words go from left to right and then down, in their order.

Likewise, the brackets blamed for an impossible order are checked before they're named. If they pass, it's proved that no positions could keep both rules.

**Only tested,** on examples and on random scripts against a plain model: that those checks never fail; reading both notations; printing the text at its positions; that a page reads back with the same words and overlaps; that lines fit the width; and that a part has its actor's words, under cues that quote real words. Which words make the cue is tested on examples alone.
