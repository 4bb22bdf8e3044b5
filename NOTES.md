# Notes

## Open questions
SPEC.md shows no script, so both notations in README.md are our own. Try them on the studio's files.

- **Does the studio line up closing brackets too?** We accept both habits: a `]` that lines up with nothing is kept, and meets nobody. So a `]` that an earlier edit knocked out of line isn't refused, though a `[` is.
- **Does it use square brackets for anything else,** as in `[risas]`? We assume not. Directions go in parentheses, and headings and timecodes on lines that begin with `#`.
- **Is a block a run of lines between blank lines?** We assume so. In a script with no blank lines, unrelated brackets that happen to share a column are read as one moment.
- **Is it an impossible order to list two actors' speeches out of turn?** We assume not. Only each actor's own order is binding, and the meeting points may move a speech ahead of another actor's that's listed above it.

## Rules that must always hold
1. Brackets that mark the same moment share a column in the same block, and no other brackets do.
2. Each actor's words keep their order, and none is lost, added or given to someone else.
3. Meeting points that demand an impossible order are refused, with the speeches involved named. No possible order is refused.
4. An aligned script, at any width, reads back with the same words and the same overlaps.
5. No speech runs past the page's width, unless it holds something that can't be broken to fit.
6. An actor's part has all of that actor's words, and a cue for every entrance.
