# Notes

## Open questions
- Which gives way when an overlap can't be played by itself? Actors' own orders can put another overlap's meeting point in the middle of it, though no outside speech is listed there. The two then share their lines. But a speech that meets nobody is still waited for, so one that comes due meanwhile breaks them off, against rule 15.
- Should rule 14 reach a speech that's still inside the overlap? If LUIS has `Yo [a|no. [b|Espera.`, and ANA has a long speech from `a` and then `Ya [b|vete.`, her second is cued by his `Yo no.` The ticket leaves other cues as they were, so that one is too.

## Rules that must always hold
1. Brackets that mark the same moment share a column in the same block, and no other brackets do.
2. Each actor's words keep their order, and none is lost, added or given to someone else.
3. Meeting points that demand an impossible order are refused, with the speeches involved named. No possible order is refused.
4. An aligned script, at any width and compact or not, reads back with the same words and the same overlaps.
5. No line runs past the page's width, unless it holds something that can't be broken to fit.
6. An actor's part has all of that actor's words, in order, whatever directions follow the name, and a cue for every entrance.
7. A direction stays with its own speech through `align` and `unalign`, at any width.
8. No bracket adds a space to a word or takes a mark from it.
9. Every word stays in the loop where it was typed, through `align` and `unalign` at any width, and in every part.
10. No overlap and no cue reaches from one loop into another.
11. The table of `loops` lists a loop for an actor exactly when her part has a speech in it.
12. Blank lines aside, the compact page is the usual page, line for line.
13. Neither a direction nor a line indented past the name above makes a new actor.
14. A speech that follows an overlap is never cued by words that its actor has talked past.
15. Given room, an overlap with no outside speech listed inside it has each speech on one line, but for the case under Open questions.

## Other rules
- Names of actors and of points ignore case, but not accents. The first spelling is the one that's printed.
- A speech's label is its actor's name, one space and its direction as typed, with a run of spaces as one. The margin fits the widest label. Cues, `with` and refusals of an order name the actor alone, and `--actor` ignores a direction.
- An actor's name can't end with `+`, so `ANA+ (OFF):` is refused. The `+` goes after the direction.
- A line whose every colon is inside parentheses is refused for its direction, even if it has no actor before them, as `(TODOS: Hola.` hasn't.
- Columns are counted as a terminal shows them, from left to right, with a tab stop every 8. Other control characters, and marks that turn the text around, are refused. A byte order mark before a name or a note is dropped.
- An empty speech is refused. A `NAME+:` that begins a speech in a new loop is like any other: it can't be empty, or finish a word or add a mark to one from the loop before.
- Square brackets mark nothing but overlaps, and a `]` that lines up with nothing is kept. Only a blank line or a heading ends a block.
- A run of spaces becomes one, and spaces just inside a bracket move outside it. A no-break space is part of its word.
- A word of nothing but marks keeps its brackets where they are, as `¿[?` and `…]?` do, unless its first mark comes straight after a `]` and the speech has an earlier word to join.
- A word is broken across lines only at its second or a later bracket, and the line then ends with `·`. A part breaks one only for a cue. A word, a name or a note that's too wide is printed whole, with a warning on standard error and exit code 0.
- Only each actor's own order is binding. It isn't an impossible order to list two actors' speeches out of turn.
- A speech that meets nobody gets a block to itself. If it's listed in the middle of an overlap, the others wait for it at their next meeting point with a later speech.
- An overlap is all the speeches that a chain of meeting points ties together. One with no outside speech listed inside it doesn't begin until its actors have finished their earlier speeches.
- To close a gap before a bracket, a speech begins later, and those that it's tied to move with it. They stop short of opening or widening another gap, of an actor's own next speech, of another moment's column and of the page's edge. A speech that goes on from an earlier line isn't moved.
- Lines are broken before gaps are closed, so an overlap can need a column or two more room than it finally fills.
- A note never divides a speech. One above `NAME+:` belongs to the next new speech in its loop, or else to the loop's end.
- A speech that begins before one listed above it has that one's notes printed above it too, and keeps them when the page is read back.
- An actor waits if they're silent while somebody else says a whole word, going by the columns of a page with no right edge.
- An entrance is the start of a speech, a `[` at which another actor is already speaking, or going on after a wait, even in the middle of a word. An actor who is interrupted and hasn't had to wait makes no entrance there: that's so at a bracket inside their word, and at one where the others were all silent, or had stopped at a `]` when they hadn't.
- At a bracket, the cue is the words that lead up to it, from whoever spoke last. Where no bracket fixes the moment, the cue is chosen by counting columns. Either way, if the others say another whole word before the entrance, their last words are the cue.
- `with` names those who break a silence at the entrance's own bracket, or at the `]` just before its first word.
- A speech that follows an overlap is cued by whichever other actor's words end last, wherever the closing brackets are, or by its actor's own if she has said a whole word since. That word may begin in the very next column, but the part of one that follows a bracket isn't whole. An actor who speaks twice running in a loop is cued by their own words.
- Besides a loop's heading, a part shows only the nearest notes above each of its speeches, from that speech's loop. Notes above the first heading are never part of its loop, even if there's no loop `start`.
- The marks that `loops` doesn't count as a word are those that README.md lists as punctuation. Anything else between spaces counts, even a lone `-` or an invisible character.
- `# Loop 12.1` and `# Loop 12.2` are both loop 12, so a script with both is refused for the repeat.
- `--loop` compares its number as headings do, and takes `start` in any case. `start` is unknown unless a speech comes before every heading.
- With `--loop`, a refused script gives exit code 1 even if the loop or the actor is unknown too, and the warning about wide lines counts just those that are printed.
- A compact page keeps as few blank lines as rule 1 allows. Each is as far down as it can be, but above any notes that lead into the block below it. A line that holds only an invisible word isn't blank.
