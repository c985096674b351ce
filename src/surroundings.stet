// Works out where each token stands in its sentence.
import ./english
import ./markup { Token }

pub data Place {
  sentence: Int,                  // The position of its sentence's first token.
  starts_sentence: Bool = false,  // No word comes before it in its sentence.
  in_quotation_marks: Bool = false,
  in_brackets: Bool = false,
  tells_of_past: Bool = false,  // Its sentence has a date, or a word such as "originally".
}

// Returns one Place for each token.
pub fn places(tokens: [Token]) -> List<Place> {
  var found = List<Place>(), marks = OpenMarks {}, sentence_start = 0, has_word = false
  for at, token in tokens {
    if token.starts_block { marks = OpenMarks {} }
    if token.key == ">" and (token.starts_block or token.gap.has('\n')) {
      marks.is_block_quote = true
    }

    if token.starts_block or (at > 0 and ends_sentence(tokens, at - 1)) {
      mark_past(tokens[sentence_start..at], edit found[sentence_start..at])
      sentence_start = at
      has_word = false
    }

    found.push(Place {
      sentence: sentence_start,
      starts_sentence: not has_word,
      in_quotation_marks: marks.is_block_quote or marks.double_quote or marks.single_quote,
      in_brackets: marks.brackets > 0,
    })

    marks.read(tokens, at)
    if token.is_word { has_word = true }
  }

  mark_past(tokens[sentence_start..], edit found[sentence_start..])
  found
}

// The token before this one in the same block.
pub fn before(tokens: [Token], at: Int) -> read Token? {
  if tokens[at].starts_block { none } else { tokens.get(at - 1) }
}

// The token at `end`, if it's in the same block as the one before it.
pub fn following(tokens: [Token], end: Int) -> read Token? {
  if tokens.get(end) is some(next) and not next.starts_block { next } else { none }
}

// Whether this token is there, and touches the one before it.
pub fn is_attached(tokens: [Token], at: Int) -> Bool {
  following(tokens, at) is some(token) and not token.follows_space()
}

// The first position from this one on that isn't in a hidden title.
pub fn past_hidden_title(tokens: [Token], start: Int) -> Int {
  var at = start
  while tokens.get(at)?.link_part == :hidden_title { at += 1 }
  at
}

// These four look past formatting, as a reader does, and stay in the block. Inside a link's target
// there's nothing to look past.
pub fn start_of_formatting(tokens: [Token], start: Size) -> Size {
  claim result <= start

  if tokens[start].in_link_target() { return start }
  var at = start
  while before(tokens, at) is some(token) and token.is_formatting() { at -= 1 }
  at
}

pub fn end_of_formatting(tokens: [Token], end: Size) -> Size {
  if tokens[end - 1].in_link_target() { return end }
  var at = end
  while following(tokens, at) is some(token) and token.is_formatting() { at += 1 }
  at
}

// The position of the word or punctuation on that side, if no space is in the way.
pub fn touching_before(tokens: [Token], start: Size) -> Size? {
  first = start_of_formatting(tokens, start)
  if every at in first..=start { is_attached(tokens, at) } { first - 1 } else { none }
}

pub fn touching_after(tokens: [Token], end: Size) -> Size? {
  next = end_of_formatting(tokens, end)
  if every at in end..=next { is_attached(tokens, at) } { next } else { none }
}

// Whether a word touches the end of this token.
pub fn touches_next_word(tokens: [Token], at: Size) -> Bool {
  touching_after(tokens, at + 1) is some(next) and tokens[next].is_word
}

// Whether the word or punctuation that ends at `end` is followed by "'s".
pub fn is_possessive(tokens: [Token], end: Int) -> Bool {
  is_attached(tokens, end)
    and tokens[end].key == "'"
    and is_attached(tokens, end + 1)
    and tokens[end + 1].key == "s"
}

fn ends_sentence(tokens: [Token], at: Int) -> Bool {
  if tokens[at].key is not "." | "!" | "?" { return false }
  next = past_hidden_title(tokens, at + 1)
  if is_attached(tokens, next) and not english.is_closer(tokens[next]) { return false }

  // The last stop of "e.g." or "U.S." seldom ends a sentence.
  not (at >= 2
    and tokens[at - 1].key.size == 1
    and tokens[at - 2].key == "."
    and is_attached(tokens, at - 1))
}

data OpenMarks {
  is_block_quote: Bool = false,
  double_quote: Bool = false,
  single_quote: Bool = false,
  brackets: Int = 0,
}

fn OpenMarks.read(edit self, tokens: [Token], at: Int) {
  token = tokens[at]
  match token.key {
    "(" | "[" => @brackets += 1
    ")" | "]" => if @brackets > 0 { @brackets -= 1 }
    "\"" => @double_quote = token.text == "“" or (token.text == "\"" and not @double_quote)
    "«" | "»" => @double_quote = token.key == "«"
    "'" => {
      // An apostrophe has a word on both sides, and a single quote has one only on its inside.
      touches_last = touching_before(tokens, at) is some(last) and tokens[last].is_word
      touches_next = touches_next_word(tokens, at)
      if not (touches_last and touches_next) { @single_quote = touches_next }
    }
    else => {}
  }
}

fn mark_past(sentence: [Token], edit found: [Place]) {
  if any at in 0..sentence.size { suggests_past(sentence, at) } {
    for edit place in found { place.tells_of_past = true }
  }
}

fn suggests_past(sentence: [Token], at: Int) -> Bool {
  key = sentence[at].key
  if key is "formerly" | "previously" | "originally" | "introduced" | "renamed" | "replaced" {
    return true
  }

  if key == "used" {
    return sentence.get(end_of_formatting(sentence, at + 1))?.key == "to"
  }

  key.size == 4 and key.to_u64() is some(year) and 1800 <= year <= 2099
}
