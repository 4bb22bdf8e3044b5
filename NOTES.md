# Notes

## Rules that must always hold
1. Brackets that mark the same moment share a column in the same block, and no other brackets do.
2. Every word stays with its actor, in her order and in its loop: through `align` and `unalign` at any width, and in her part. None is lost or added, and no bracket adds a space to a word or takes a mark from it.
3. Meeting points that demand an impossible order are refused, with the speeches involved named. No possible order is refused.
4. An aligned script, at any width and compact or not, reads back with the same overlaps, and with each direction on its own speech.
5. Neither a direction nor a line indented past the name above makes a new actor.
6. No line runs past the page's width, unless it holds something that can't be broken to fit.
7. Given room, an overlap with no outside speech listed inside it has each speech on one line, but for the tangled overlaps in README.md's limits.
8. Every entrance has a cue. A speech that follows an overlap is never cued by words that its actor has talked past.
9. No overlap and no cue reaches from one loop into another.
10. The table of `loops` lists a loop for an actor exactly when her part has a speech in it.
11. Blank lines aside, the compact page is the usual page, line for line.

## Other rules

### Names and words
- Names of actors and of points ignore case, but not accents. The first spelling is the one that's printed.
- A speech's label is its actor's name, one space and its direction as typed, with a run of spaces as one. The margin fits the widest label. Cues, `with` and refusals of an order name the actor alone, and `--actor` ignores a direction.
- An actor's name can't end with `+`, so `ANA+ (OFF):` is refused. A line whose every colon is inside parentheses is refused for its direction, even `(TODOS: Hola.`
- An empty speech is refused. A `NAME+:` that begins a speech in a new loop is like any other: it can't be empty, or finish a word or add a mark to one from the loop before.
- Columns are counted as a terminal shows them, from left to right, with a tab stop every 8. Other control characters, and marks that turn the text around, are refused. A byte order mark before a name or a note is dropped.
- A run of spaces becomes one, and spaces just inside a bracket move outside it. A no-break space is part of its word.
- A word of nothing but marks keeps its brackets where they are, as `¿[?` and `…]?` do, unless its first mark comes straight after a `]` and the speech has an earlier word to join.

### The page
- An overlap is all the speeches that a chain of meeting points ties together. One with no outside speech listed inside it doesn't begin until its actors have finished their earlier speeches.
- A speech that meets nobody gets a block to itself. If it's listed in the middle of an overlap, the others wait for it at their next meeting point with a later speech.
- Speeches that move to close a gap stop short of opening or widening another gap, of an actor's own next speech, of another moment's column and of the page's edge. A speech that goes on from an earlier line isn't moved.
- Lines are broken before gaps are closed, so an overlap can need a column or two more room than it finally fills.
- A word is broken across lines only at its second or a later bracket, and the line then ends with `·`. A part breaks one only for a cue. A word, a name or a note that's too wide is printed whole, with a warning on standard error and exit code 0.
- A compact page keeps as few blank lines as rule 1 allows. Each is as far down as it can be, but above any notes that lead into the block below it. A line that holds only an invisible word isn't blank.

### Cues
- An entrance is the start of a speech, a `[` at which another actor is already speaking, or going on after a wait, even in the middle of a word. An actor waits if she's silent while somebody else says a whole word, going by the columns of a page with no right edge.
- An actor who is interrupted and hasn't had to wait makes no entrance. That's so at a bracket inside her word, and at one where the others were all silent, or had stopped at a `]` when she hadn't.
- At a bracket, the cue is the words that lead up to it, from whoever spoke last. Where no bracket fixes the moment, the cue is chosen by counting columns. Either way, if the others say another whole word before the entrance, their last words are the cue.
- After an overlap, the others' last words are those that end last, wherever the closing brackets are. The actor's own whole word since then may begin in the very next column, but the part of one that follows a bracket isn't whole. An actor who speaks twice running in a loop is cued by her own words.
- `with` names those who break a silence at the entrance's own bracket, or at the `]` just before its first word.

### Notes and loops
- A note belongs to the next new speech in its loop, so it never divides a speech, and one above the first heading is never in that heading's loop. A part shows only the nearest notes above each of its speeches, from that speech's loop. On the page, a speech that begins before one listed above it has that one's notes above it too, and keeps them when the page is read back.
- `# Loop 12.1` and `# Loop 12.2` are both loop 12, so a script with both is refused for the repeat.
- `--loop` compares its number as headings do, and takes `start` in any case. A refused script gives exit code 1 even if the loop or its actor is unknown too, and the warning about wide lines counts just those that are printed.
