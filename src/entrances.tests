// Works out a random script's entrances and cues from its page, by the rules in NOTES.md, and
// compares them with the parts. The page is so wide that no line is broken for lack of room.
import ./editable
import ./page
import ./parts
import ./samples { columns, each_possible_script, label_of, names, typed, without_directions }

// A bracket or a run of letters.
data Token {
  text: Text,
  column: Int,
  is_spaced: Bool,  // a space comes before it
  actor: Int = 0,
  speech: Int = 0,
  row: Int = 0,
  band: Int = 0,  // the rows that are heard together
  word: Int = 0,  // tokens of one speech have the same number if no space parts them
}

fn Token.is_letters(self) -> Bool { @text != "[" and @text != "]" }

fn Token.end(self) -> Int { @column + columns(@text) }

fn tokens_in(line: Str, from: Int) -> List<Token> {
  var tokens = List<Token>(), at = from, is_spaced = false
  while at < line.size {
    size = max(line[at..].find_in_or_end(ascii_set(" []")), 1)
    var text = line[at..at + size]
    while text.ends_with("·") { text = text.trim_suffix("·") }
    if text != " " and text != "" {
      tokens.push(Token { text, column: columns(line[..at]), is_spaced })
    }

    is_spaced = text == " "
    at += size
  }

  tokens
}

type Sheet { tokens: List<Token> }

fn Sheet.new(printed: Str) -> Sheet {
  var tokens = List<Token>(), band = 0, actor = 0
  var speeches = List.filled(names.size, 0), words = List.filled(names.size, 0)
  var is_mid_word = List.filled(names.size, false)
  for row, line in printed.lines() {
    // A row with no name follows its speech's last one in time, as a new block does.
    if line.is_empty() or line.starts_with(" ") { band += 1 }
    if line.is_empty() or line.starts_with("#") { continue }

    label = if line.starts_with(" ") { "" } else { line[..label_of(line).size + 1] }
    if names.find_where(name => label.starts_with(name)) is some(named) { actor = named }
    if not label.is_empty() and not label.ends_with("+:") { speeches[actor] = row }
    for index, token in tokens_in(line, label.size) {
      if if index == 0 { not is_mid_word[actor] } else { token.is_spaced } { words[actor] += 1 }
      tokens.push(Token { ..token, actor, speech: speeches[actor], row, band, word: words[actor] })
    }

    is_mid_word[actor] = line.ends_with("·")
  }

  Sheet { tokens }
}

fn Sheet.select(self, is_wanted: fn(Int, Token) -> Bool) -> List<Int> {
  List.filled_by(@tokens.size, at => at).filter(at => is_wanted(at, @tokens[at]))
}

fn Sheet.row_of(self, at: Int) -> List<Int> { @select((_, each) => each.row == @tokens[at].row) }

fn Sheet.letters(self, among: [Int]) -> List<Int> { among.filter(at => @tokens[at].is_letters()) }

fn Sheet.begins_row(self, at: Int) -> Bool { @row_of(at)[0] == at }

// The runs of letters in the same word.
fn Sheet.word_of(self, at: Int) -> List<Int> {
  own = @tokens[at]
  @letters(@select((_, each) => each.speech == own.speech and each.word == own.word))
}

fn Sheet.is_inside_word(self, at: Int) -> Bool {
  @word_of(at).any(each => each < at) and @word_of(at).any(each => each > at)
}

// Whether it comes straight after a "]" that ends a word.
fn Sheet.follows_stop(self, at: Int) -> Bool {
  not @begins_row(at) and @tokens[at - 1].text == "]" and not @is_inside_word(at - 1)
}

// The other brackets at the same moment.
fn Sheet.partners(self, at: Int) -> List<Int> {
  own = @tokens[at]
  if own.is_letters() { return [] }
  @select((other, each) => {
    other != at and not each.is_letters() and each.band == own.band and each.column == own.column
  })
}

fn Sheet.letters_before(self, at: Int) -> Int? {
  @letters(@row_of(at)).last_where(each => each < at)
}

// Of the letters that lead up to these brackets, those that end last.
fn Sheet.last_heard_at(self, brackets: [Int]) -> List<Int> {
  @ending_last(brackets.filter_map(at => @letters_before(at)))
}

fn Sheet.ending_last(self, heard: [Int]) -> List<Int> {
  heard.filter(at => heard.all(other => @tokens[other].end() <= @tokens[at].end()))
}

// Whether a token is the first of a word, or is the bracket just before some letters.
fn Sheet.begins_letters(self, at: Int) -> Bool {
  if @tokens[at].is_letters() { return @tokens[at].is_spaced }
  @row_of(at).last() != at and @tokens[at + 1].is_letters() and not @tokens[at + 1].is_spaced
}

fn Sheet.silent_since(self, at: Int) -> Int { @letters_before(at) else @row_of(at)[0] }

fn Sheet.has_waited(self, at: Int) -> Bool { @is_word_between(@silent_since(at), at) }

fn Sheet.is_silent(self, at: Int) -> Bool { @letters_before(at) is none or @has_waited(at) }

// The cues that a token may have, of which it needs one if there are any. Where NOTES.md only says
// that columns are counted, a word that straddles the column may be taken either way.
fn Sheet.fair_cues(self, at: Int) -> List<Text> {
  if @tokens[at].row != @tokens[at].speech and @letters(@row_of(at)).is_empty() { return [] }
  if @begins_row(at) { return @cues_for_row(at) }

  if @tokens[at].text == "[" and not @is_inside_word(at) {
    speaking = @partners(at).filter(each => {
      @is_silent(at) or (not @is_silent(each) and (@follows_stop(at) or not @follows_stop(each)))
    })

    fair = @cues(@last_heard_at(speaking), at)
    if not fair.is_empty() { return fair }
  }

  if not @begins_letters(at) or not @has_waited(at) { return [] }

  // The actor may have stopped at one "]" or several.
  var stops: List<Int> = [at], next = at
  while not @begins_row(next) and @tokens[next - 1].text == "]" {
    next -= 1
    stops.push(next)
  }

  heard = @last_heard_at(stops.flat_map(stop => @partners(stop)))
  @cues(if heard.is_empty() { [@silent_since(at)] } else { heard }, at)
}

fn Sheet.cues_for_row(self, at: Int) -> List<Text> {
  fixed = @cues(@last_heard_at(@partners(at)), at)
  if fixed.is_empty() { @cues_by_column(at) } else { fixed }
}

// How a cue names the others who break a silence at its bracket, or at a "]" just before its word.
fn Sheet.company(self, at: Int) -> Text {
  own = @tokens[at]
  is_after_stop = own.is_letters() and @follows_stop(at) and @tokens[at - 1].end() + 1 == own.column
  joining = @partners(if is_after_stop { at - 1 } else { at }).filter(each => {
    next = @row_of(each).first_where(other => other >= each and @begins_letters(other))
    @is_silent(each) and next is some(word) and not @is_word_between(each, word)
  })

  listed = joining.map(each => names[@tokens[each].actor]).join(" and ")
  if joining.is_empty() { "" } else { "with {listed}, " }
}

// The latest words to the left, first in the speeches that this one meets and then in any.
fn Sheet.cues_by_column(self, at: Int) -> List<Text> {
  own = @tokens[at]
  meeting = @select((other, each) => each.speech == own.speech and not @partners(other).is_empty())
  met = meeting.first_items(1).flat_map(each => @partners(each)).map(each => @tokens[each].speech)
  band = @letters(@select((_, each) => each.band == own.band and each.row != own.row))
  var fair = List<Text>()
  for pool in [band.filter(each => met.has(@tokens[each].speech)), band] {
    ended = pool.map(each => @tokens[each].end()).filter(end => end < own.column).max()
    latest =
      pool.filter(each => @has_begun(each, own.column) and @tokens[each].end() >= (ended else 0))
    fair.append(@cues(latest, at))
    if ended is not none { return fair }
  }

  fair + [@cue_from_earlier_band(at)]
}

fn Sheet.has_begun(self, at: Int, column: Int) -> Bool {
  is_bracketed = not @begins_row(at) and not @tokens[at].is_spaced
  @tokens[if is_bracketed { at - 1 } else { at }].column < column
}

// Whichever other actor finishes last, or the same one if she has said a whole word since.
fn Sheet.cue_from_earlier_band(self, at: Int) -> Text {
  own = @tokens[at]
  earlier = @letters(@select((_, each) => each.band < own.band))
  last = earlier.max_by(each => {
    heard = @tokens[each]
    (heard.band, heard.actor != own.actor, heard.end(), each)
  }) else return "at the start"

  if @talks_past(own.actor, last, own.band)
      and earlier.last_where(each => @tokens[each].actor == own.actor) is some(own_last) {
    return "after {@quote(own_last)}"
  }

  "after {@quote(last)}"
}

// A cue says "over" if the speaker hasn't finished by the time of the entrance.
fn Sheet.cues(self, heard: [Int], entrance: Int) -> List<Text> {
  heard.flat_map(at => @or_later(at, entrance)).map(at => {
    goes_on = @letters(@row_of(at)).last() != at or @tokens[at].end() > @tokens[entrance].column
    "{if goes_on { "over" } else { "after" }} {@quote(at)}"
  })
}

// A cue gives way to the others' last words, if they go on to say a whole one.
fn Sheet.or_later(self, heard: Int, entrance: Int) -> List<Int> {
  if not @is_word_between(heard, entrance) { return [heard] }

  own = @tokens[entrance]
  @ending_last(@letters(@select((_, each) => {
    each.band == own.band and each.actor != own.actor and each.end() <= own.column
  })))
}

const cue_words = 3

fn Sheet.quote(self, last: Int) -> Text {
  own = @tokens[last]
  said = @letters(@select((at, each) => each.speech == own.speech and at <= last))
  words =
    said.chunks_by(at => @tokens[at].word).map(runs => runs.map(at => @tokens[at].text).join(""))
  dots = if words.size > cue_words { "… " } else { "" }
  hyphen = if @word_of(last).last() == last { "" } else { "-" }
  "{names[own.actor]}: {dots}{words.last_items(cue_words).join(" ")}{hyphen}"
}

// Each token of a part, with the cue that's just above it.
fn cued_tokens(part: Str) -> List<(Text, Text?)> {
  var tokens = List<(Text, Text?)>(), cue: Text? = none
  for line in without_directions(part).lines() {
    if line.strip_prefix("> ") is some(text) {
      expect cue is none
      cue = text
    } else if line.starts_with(" ") {
      for token in tokens_in(line, 0) { tokens.push((token.text, cue.take())) }
    }
  }

  expect cue is none
  tokens
}

// Calls `is_right` for each token of some random scripts, with every token's cue in the parts.
fn check_each_token(seed: u16, is_right: fn(Sheet, List<Text?>, Int) -> Bool) {
  each_possible_script(seed, turns => {
    script = editable.parse(typed(turns))
    aligned = page.write(script, 1000)
    sheet = Sheet(aligned)
    var cues: List<Text?> = List.filled(sheet.tokens.size, none)
    for index, name in script.actors {
      printed = cued_tokens(parts.write(script, [index], parts.Style { width: 1000, cue_words }))
      spoken = sheet.select((_, each) => names[each.actor] == name)
      expect printed.map(each => each.0) == spoken.map(at => sheet.tokens[at].text)
      for position, at in spoken { cues[at] = printed[position].1 }
    }

    for at, token in sheet.tokens {
      if is_right(sheet, cues, at) { continue }
      place = "line {token.row + 1}, column {token.column + 1}"
      panic("the cue at {place} is {cues[at] else "missing"}:\n{aligned}")
    }
  })
}

test "a part has a fair cue at every entrance, and nowhere else" (seed: u16) {
  check_each_token(seed, (sheet, cues, at) => {
    fair = sheet.fair_cues(at).map(cue => sheet.company(at) + cue)
    if cues[at] is some(given) { fair.has(given) } else { fair.is_empty() }
  })
}

// The rest of these tests say what would let an actor down, however the cues are chosen.

// Whether another actor says something whole after one token has ended, and before a later begins.
fn Sheet.is_word_between(self, earlier: Int, later: Int) -> Bool {
  from = @tokens[earlier]
  to = @tokens[later]
  limit = if to.is_letters() { to.column } else { to.end() }
  @tokens.any(each => {
    each.is_letters()
      and each.actor != to.actor
      and (from.band, from.end()) < (each.band, each.column)
      and (each.band, each.column) < (to.band, to.column)
      and (each.band, each.end()) < (to.band, limit)
  })
}

test "nobody else says another word between a cue and its entrance" (seed: u16) {
  check_each_token(seed, (sheet, cues, at) => {
    cue = cues[at] else return true
    own = sheet.tokens[at]
    earlier =
      sheet.letters(sheet.select((_, each) => (each.band, each.column) <= (own.band, own.column)))
    if cue.ends_with("at the start") {
      return earlier.all(
        each => sheet.tokens[each].band == own.band and sheet.tokens[each].end() >= own.column
      )
    }

    earlier.any(
      each => not sheet.is_word_between(each, at) and cue.ends_with(" {sheet.quote(each)}")
    )
  })
}

test "an actor who's silent while another says a word has a cue to go on" (seed: u16) {
  check_each_token(seed, (sheet, cues, at) => {
    if not sheet.begins_letters(at) or cues[at] is not none { return true }

    own = sheet.select((other, each) => each.actor == sheet.tokens[at].actor and other < at)
    since = own.last_where(each => sheet.tokens[each].is_letters() or cues[each] is not none)
    not sheet.is_word_between(since else return false, at)
  })
}

// Whether an actor begins a word once a token has ended, and before the band `until`.
fn Sheet.talks_past(self, actor: Int, heard: Int, until: Int) -> Bool {
  from = @tokens[heard]
  later = @select((_, each) => {
    each.actor == actor
      and (from.band, from.end()) <= (each.band, each.column)
      and each.band < until
  })

  @letters(later).any(at => @word_of(at)[0] == at)
}

test "a speech that follows an overlap isn't cued by words that its actor has talked past" (
  seed: u16,
) {
  check_each_token(seed, (sheet, cues, at) => {
    own = sheet.tokens[at]
    cue = cues[at] else return true
    if own.row != own.speech or not sheet.begins_row(at) or cue.ends_with("at the start") {
      return true
    }

    sheet.letters(sheet.select((_, each) => each.band <= own.band)).any(each => {
      cue.ends_with(" {sheet.quote(each)}")
        and (sheet.tokens[each].actor == own.actor
          or not sheet.talks_past(own.actor, each, own.band))
    })
  })
}

// Whether the actor says anything from here to the end of the row.
fn Sheet.speaks_from(self, at: Int) -> Bool { @letters(@row_of(at)).any(each => each >= at) }

test "a cue within a speech has words to bring in, and isn't from before the last ones" (
  seed: u16,
) {
  check_each_token(seed, (sheet, cues, at) => {
    cue = cues[at] else return true
    own = sheet.tokens[at]
    if sheet.begins_row(at) { return own.row == own.speech or sheet.speaks_from(at) }

    last_word = sheet.letters_before(at) else return true
    sheet.letters(sheet.select((_, each) => each.band == own.band)).any(each => {
      sheet.tokens[each].end() >= sheet.tokens[last_word].column
        and cue.ends_with(" {sheet.quote(each)}")
    })
  })
}
