// Writes the replacement for a mention, and repairs its article, capitals and possessive.
import unicode
import ./articles { Article }
import ./english
import ./markup { Token }
import ./mentions { Mention }
import ./names { Names }
import ./surroundings { before, following, is_attached, Place }

// Replaces the tokens from `start` up to `end`, and the gaps between them.
pub data Edit { start: Size, end: Size, text: Text }

// `full` changes the article and the possessive too, if it needs to. Its edits are in order, and
// leave alone any formatting between those and the name. `is_sure` is false if it might be wrong,
// as when the "A" before the name may be a label, and `name_only` is then the other choice.
pub data Repair { full: List<Edit>, name_only: Edit, is_sure: Bool = true }

// Whether each token that it changes is in the mention, or else isn't taken.
pub spec fn keeps_to(change: Edit, mention: Mention, taken: [Bool]) -> Bool {
  change.start < change.end <= taken.size
    and every at in change.start..change.end { mention.start <= at < mention.end or not taken[at] }
}

pub spec fn are_in_order(edits: [Edit]) -> Bool {
  every later in 0..edits.size {
    every at in 0..later { edits[at].end <= edits[later].start }
  }
}

// Whether no token is changed both by one of these edits and by one of those.
pub spec fn are_apart(these: [Edit], those: [Edit]) -> Bool {
  every one in these {
    every other in those { one.end <= other.start or other.end <= one.start }
  }
}

// Either choice takes in the whole mention, and keeps to it in that way.
pub spec fn replaces_only(made: Repair, mention: Mention, taken: [Bool]) -> Bool {
  (every it in made.full { keeps_to(it, mention, taken) })
    and (any it in made.full { it.start <= mention.start and it.end == mention.end })
    and made.name_only.start == mention.start
    and made.name_only.end == mention.end
}

// Outside the mention, the repair may change only tokens that aren't `taken`.
pub fn repair(
  tokens: [Token],
  places: [Place],
  mention: Mention,
  taken: [Bool],
  names: Names,
) -> Repair {
  require mention.start < mention.end <= taken.size
  claim replaces_only(result, mention, taken) and are_in_order(result.full)

  name = new_name_for(tokens, mention, names)
  var made = with_article(name, tokens, places, mention, taken, names)
  if possessive_change(name, tokens, places, mention, names) is some(ending)
      and not taken[ending.start..ending.end].has(true) {
    made.full.push(ending)
  }

  made
}

fn with_article(
  name: Str,
  tokens: [Token],
  places: [Place],
  mention: Mention,
  taken: [Bool],
  names: Names,
) -> Repair {
  require mention.start < mention.end <= taken.size
  claim replaces_only(result, mention, taken) and are_in_order(result.full)
  claim every it in result.full { it.end <= mention.end }

  (opening, closing) = inner_emphasis(tokens, mention)
  name_only = Edit {
    start: mention.start,
    end: mention.end,
    text: "{opening}{cased_like(name, tokens[mention.start], places[mention.start])}{closing}",
  }

  (change, is_sure) = article_change(tokens, places, mention, taken, names)
    else return Repair { full: [copy name_only], name_only }
  full: List<Edit> = match change {
    :swap(at, article) => [Edit { start: at, end: at + 1, text: article }, copy name_only]
    :add(at, article) => {
      text = "{article} {run_together(tokens[at..mention.start])}{opening}{name}{closing}"
      [Edit { start: at, end: mention.end, text }]
    }
    :drop(at) => {
      cased = cased_like(name, tokens[at], places[at])
      text = "{run_together(tokens[at + 1..mention.start])}{opening}{cased}{closing}"
      [Edit { start: at, end: mention.end, text }]
    }
  }

  Repair { full, name_only, is_sure }
}

fn run_together(tokens: [Token]) -> Text { tokens.map(token => token.text).join("") }

// Adds or drops the "s" after a mention's apostrophe, if `name` needs that.
fn possessive_change(
  name: Str,
  tokens: [Token],
  places: [Place],
  mention: Mention,
  names: Names,
) -> Edit? {
  claim if result is some(ending) { mention.end <= ending.start < ending.end }

  apostrophe = try surroundings.touching_after(tokens, mention.end)
  if tokens[apostrophe].key != "'" { return none }
  has_s = surroundings.is_possessive(tokens, apostrophe)

  // Otherwise a bare one may close a quotation, or begin another word.
  is_possessive = has_s
    or (tokens[mention.end - 1].key.ends_with("s")
      and not places[apostrophe].in_quotation_marks
      and not surroundings.touches_next_word(tokens, apostrophe))
  is_plural = mention.form.variation is :plural
    or (names.new_name.is_plural() and not mention.form.is_abbreviation)
  needs_s = not (is_plural and name.lower_ascii().ends_with("s"))
  if not is_possessive or has_s == needs_s { return none }

  text = tokens[apostrophe].text
  if has_s { return Edit { start: apostrophe, end: apostrophe + 2, text } }
  is_upper = mentions.capitals(tokens[mention.start..mention.end], mention.form) is :upper
  Edit { start: apostrophe, end: apostrophe + 1, text: text + if is_upper { "S" } else { "s" } }
}

// Whether a mention is in a place that takes a singular or a plural name alike.
pub fn suits_either_number(tokens: [Token], mention: Mention) -> Bool {
  if before(tokens, mention.start) is some(last) {
    return english.precedes_either_number(last.key) and is_own_word(tokens, mention.start - 1)
  }

  first = tokens[mention.start]
  is_whole_block = first.starts_block and following(tokens, mention.end) is none
  is_whole_block and (first.in_heading or first.in_item)
}

fn cased_like(name: Str, first: Token, place: Place) -> Text {
  if place.starts_sentence and english.is_capitalized(first.text) {
    english.capitalized(name)
  } else {
    name
  }
}

fn new_name_for(tokens: [Token], mention: Mention, names: Names) -> Text {
  form = mention.form
  var name: Text = names.new_name.spelling(form.is_abbreviation)
  if form.variation is :plural { name = english.plural_of(name, form.is_abbreviation) }

  // A name such as "C.B." shares its last stop with the sentence that it ends.
  next = following(tokens, mention.end)
  if name.ends_with(".") and next?.key == "." { name.truncate(name.size - 1) }
  if form.written.ends_with(".")
      and not name.ends_with(".")
      and not tokens[mention.start].in_heading {
    if next is not some(word) or english.is_capitalized(word.text) { name.add(".") }
  }

  match mentions.capitals(tokens[mention.start..mention.end], form) {
    :upper => unicode.upper(name)
    :title => english.title_case(name)
    :official | :other => name
  }
}

// Emphasis that begins or ends inside a mention is widened to the whole of the new name. This
// returns the signs that go before it and after it.
fn inner_emphasis(tokens: [Token], mention: Mention) -> (Text, Text) {
  if mention.end - mention.start == mention.form.phrase.size { return ("", "") }
  var unclosed = Map<Str, Int>(), start = mention.start
  while start < mention.end {
    var end = start + 1
    if tokens[start].is_emphasis() {
      while is_attached(tokens, end) and tokens[end].is_emphasis() { end += 1 }

      // A run of signs opens or closes toward the side that holds it more firmly.
      direction = (hold(tokens, end, end) - hold(tokens, start, start - 1)).sign()
      for token in tokens[start..end] { unclosed.get_or_insert(token.key, 0) += direction }
    }

    start = end
  }

  var opening = "", closing = ""
  for sign, count in unclosed {
    if count > 0 { opening.add(sign.repeat(count)) } else { closing.add(sign.repeat(-count)) }
  }

  (opening, closing)
}

// How firmly `neighbor` holds the signs across the gap before `gap_end`. A word holds them more
// than punctuation does.
fn hold(tokens: [Token], gap_end: Int, neighbor: Int) -> Int {
  if not is_attached(tokens, gap_end) { 0 } else if tokens[neighbor].is_word { 2 } else { 1 }
}

// `swap` writes another article in place of the token at `at`, `add` puts one before that token,
// and `drop` takes it out. For the last two, only signs that open, such as quotation marks, come
// between there and the name.
type ArticleChange = swap(at: Size, article: Text) | add(at: Size, article: Text) | drop(at: Size)

// Whether it's before the mention, and none of the tokens that its edit would change there is
// taken.
spec fn is_free_to_make(change: ArticleChange, mention: Mention, taken: [Bool]) -> Bool {
  match change {
    :swap(at, _) => at < mention.start and at < taken.size and not taken[at]
    :add(at, _) | :drop(at) => at <= mention.start
      and every index in at..mention.start { index < taken.size and not taken[index] }
  }
}

// Returns the change that the new name needs, if any, and whether that's sure to be right.
fn article_change(
  tokens: [Token],
  places: [Place],
  mention: Mention,
  taken: [Bool],
  names: Names,
) -> (ArticleChange, Bool)? {
  proved require mention.start <= taken.size
  claim if result is some((change, _)) { is_free_to_make(change, mention, taken) }

  // This is where the name begins, with any quotation marks or emphasis that open before it.
  var lead = mention.start
  while is_attached(tokens, lead) and not taken[lead - 1] and english.is_opener(tokens[lead - 1]) {
    lead -= 1
  }

  is_upper = mentions.capitals(tokens[mention.start..mention.end], mention.form) is :upper
  is_full_name = not mention.form.is_abbreviation
  (had_the, needs_the) = (names.old_name.takes_the, names.new_name.takes_the)

  // Formatting may end between the article and the name, as in "**Make a** Child Benefit claim".
  start = surroundings.start_of_formatting(tokens, lead) - 1
  if not tokens[start + 1].starts_block
      and not taken[start]
      and tokens[start].in_link_title() == tokens[mention.start].in_link_title()
      and is_own_word(tokens, start) {
    last = tokens[start]
    is_adjacent = start + 1 == lead
    if Article.from_name(last.key) is some(written) {
      needed = names.new_name.article_for(mention.form.is_abbreviation)
      if needed == written { return none }
      article = in_case(needed.name, english.is_capitalized(last.text), is_upper)

      // It may be a label, as in "Part A", or if it's set apart, as in "[a]".
      is_set_apart = not is_adjacent and before(tokens, start)?.is_formatting() == true
      is_sure = (last.text != "A" or places[start].starts_sentence) and not is_set_apart
      return (:swap(start, article), is_sure)
    }

    if last.key == "the" and is_full_name and had_the and not needs_the {
      // Taking it out would break that formatting, so it's written back and the owner has to look.
      if not is_adjacent { return (:swap(start, last.text), false) }
      return (:drop(start), stands_alone(tokens, mention.end))
    }
  }

  if is_full_name and needs_the and not had_the {
    added_the(tokens, places, mention, lead, is_upper)
  } else {
    none
  }
}

fn added_the(
  tokens: [Token],
  places: [Place],
  mention: Mention,
  lead: Size,
  is_upper: Bool,
) -> (ArticleChange, Bool)? {
  claim if result is some((change, _)) {
    change is :add(at, _) and lead <= at <= max(lead, mention.start)
  }

  first = surroundings.start_of_formatting(tokens, lead)
  last_key = before(tokens, first)?.key else ""
  has_determiner = english.determiners.has(last_key) and last_key != "that"
  if has_determiner or (first >= 2 and surroundings.is_possessive(tokens, first - 2)) {
    return none
  }

  // A title or an item of a list reads well without one.
  is_label = tokens[lead].in_heading or following(tokens, mention.end) is none
  if tokens[lead].starts_block and is_label { return none }

  starts_sentence = places[lead].starts_sentence
  begins_phrase = starts_sentence or is_boundary(last_key) or english.leading_verbs.has(last_key)

  // It goes inside a bracket, or the title of a link, as in [Rates](/rates "the Family Grant").
  is_title = places[lead].in_brackets and before(tokens, lead)?.link_part == :target
  is_bracketed = lead < mention.start and (tokens[lead].key == "(" or is_title)
  start = if is_bracketed { lead + 1 } else { lead }
  is_sure = begins_phrase and stands_alone(tokens, mention.end) and not is_bracketed
  (:add(start, in_case("the", starts_sentence, is_upper)), is_sure)
}

// The "a" of "n/a" isn't.
fn is_own_word(tokens: [Token], at: Int) -> Bool {
  not is_attached(tokens, at) or tokens[at - 1].key is not "/" | "&" | "-" | "."
}

fn in_case(word: Str, is_capitalized: Bool, is_upper: Bool) -> Text {
  if not is_capitalized {
    word
  } else if is_upper {
    word.upper_ascii()
  } else {
    english.capitalized(word)
  }
}

// "And" and "or" aren't, since one article may serve for both sides.
fn is_boundary(key: Str) -> Bool { english.connectives.has(key) and key is not "and" | "or" }

// Whether the name that ends at `end` is surely a whole noun phrase, and doesn't describe another
// noun, as it does in "the Family Grant form".
fn stands_alone(tokens: [Token], end: Int) -> Bool {
  if surroundings.is_possessive(tokens, end) { return true }
  var at = end
  while is_attached(tokens, at) and english.is_closer(tokens[at]) { at += 1 }

  // Look past one word in brackets, such as an abbreviation or a link's address.
  close = surroundings.past_hidden_title(tokens, at + 2)
  if following(tokens, at)?.key == "(" and tokens.get(close)?.key == ")" { at = close + 1 }
  next = following(tokens, at) else return true
  next.key is "." | "," | ";" | ":" | "!" | "?"
    or is_boundary(next.key)
    or english.following_words.has(next.key)
}
