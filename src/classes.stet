// Decides each mention's class. One that nobody may replace gets its `closed_class`, and any other
// gets its first doubt, from `Classifier.open_class`.
import ./english
import ./grammar
import ./markup { Token }
import ./mentions { capitals, Mention, Target }
import ./phrases { phrase_of }
import ./readings { Reading, Readings }
import ./surroundings { before, following, touching_after, touching_before }

// A page's owner can overrule `replaced`, and has to settle `doubtful`. The text of one that's
// `to_reword` has to be edited, or marked as history.
pub type Handling = never_changed | replaced | doubtful | to_reword

pub table Class      | handling: Handling {
  quotation          | :never_changed
  history            | :never_changed
  protected_name     | :never_changed
  current            | :replaced
  explanation        | :to_reword  // With the service's own, the page would have two.
  in_quotation_marks | :doubtful
  beside_new_name    | :doubtful  // Its sentence may be about the rename itself.
  maybe_history      | :doubtful
  joined             | :doubtful
  maybe_longer_name  | :doubtful
  plural             | :doubtful
  other_spelling     | :doubtful
  lone_abbreviation  | :doubtful  // The text never has the full name, so it may mean another.
  unclear_article    | :doubtful
  unclear_number     | :doubtful  // Just one of the names is plural, so a verb may not agree.
  kept_before        | :doubtful  // A keep in its document has lapsed, and may have been its own.
}

// Whether it's a doubt that says a replacement may damage the text.
pub fn Class.is_warning(self) -> Bool {
  self is :joined | :maybe_longer_name | :unclear_article | :unclear_number
}

// Returns the reason that nobody may replace this mention, if there is one.
pub fn closed_class(text: Readings, locked: [Bool], mention: Mention) -> Class? {
  claim if result is some(class) { class.handling is :never_changed | :to_reword }
  claim if result?.handling != :never_changed {
    every at in mention.start..mention.end { not locked[at] }
  }

  tokens = text.tokens[mention.start..mention.end]
  if tokens.any(token => token.zone is :quotation) { return :quotation }
  if tokens.any(token => token.zone is :history) { return :history }
  if mention.is_locked(locked) { return :protected_name }
  if follows_formerly(text.of(mention.start).tokens, mention.start) { :explanation } else { none }
}

// A class is only a mention's first doubt, so `has_warning` says whether any of them is a warning.
pub data Verdict { class: Class = :current, has_warning: Bool = false }

fn Verdict.doubt(edit self, class: Class) {
  if @class is :current { @class = class }
  if class.is_warning() { @has_warning = true }
}

// All that's worked out once for a text, to classify its mentions.
pub type Classifier {
  pub readonly text: read Readings,
  pub readonly changes_number: Bool,
  pub readonly in_earlier_name: List<Bool>,
  clues: Clues,
  title_clues: Clues,
}

pub fn Classifier.new(text: Readings, target: Target) -> Classifier {
  from text

  Classifier {
    text,
    changes_number: target.names.changes_number(),
    in_earlier_name: phrases.inside(text.tokens, target.earlier),
    clues: clues_in(text.without_titles(), target),
    title_clues: if text.has_titles() { clues_in(text.whole(), target) } else { Clues {} },
  }
}

// Tries each doubt in turn, on a mention that has no closed class. `may_have_been_kept` is true if
// it has no decision, and a keep or a wording has lapsed in its document.
pub fn Classifier.open_class(
  self,
  mention: Mention,
  is_repair_sure: Bool,
  may_have_been_kept: Bool,
) -> Verdict {
  claim result.class.handling is :replaced | :doubtful
  claim if may_have_been_kept or result.has_warning { result.class is not :current }
  claim if not result.has_warning {
    not @in_earlier_name[mention.start]
      and (not @changes_number or grammar.suits_either_number(@text.tokens, mention))
  }

  Mention { start, end, form } = mention
  Reading { tokens, places } = @text.of(start)
  place = places[start]
  clues = if @text.tokens[start].in_link_title() { @title_clues } else { @clues }
  var verdict = Verdict {}
  if clues.in_plural[start..end].has(true) { verdict.doubt(:maybe_longer_name) }
  if place.in_quotation_marks { verdict.doubt(:in_quotation_marks) }
  if clues.sentences_with_new_name.has(place.sentence) { verdict.doubt(:beside_new_name) }
  if place.tells_of_past { verdict.doubt(:maybe_history) }
  if is_joined(tokens, start, end) { verdict.doubt(:joined) }
  if form.variation is :plural { verdict.doubt(:plural) }

  // This test is slow and isn't for a warning, so it's only made if it can give the class.
  if verdict.class is :current and is_spelled_otherwise(tokens, mention) {
    verdict.doubt(:other_spelling)
  }

  if may_be_in_longer_name(tokens, start, end) { verdict.doubt(:maybe_longer_name) }
  if form.is_abbreviation and not clues.has_full_name { verdict.doubt(:lone_abbreviation) }
  if not is_repair_sure { verdict.doubt(:unclear_article) }
  if @changes_number and not grammar.suits_either_number(@text.tokens, mention) {
    verdict.doubt(:unclear_number)
  }

  if @in_earlier_name[start] { verdict.doubt(:maybe_longer_name) }
  if may_have_been_kept { verdict.doubt(:kept_before) }
  verdict
}

// What the rest of a text says about each of its mentions.
data Clues {
  has_full_name: Bool = false,
  sentences_with_new_name: Set<Int> = Set(),
  in_plural: List<Bool> = [],
}

fn clues_in(reading: Reading, target: Target) -> Clues {
  Reading { tokens, places } = reading
  old_phrase = phrase_of(target.names.old_name.full)
  new_phrase = phrase_of(target.names.new_name.full)
  var clues = Clues { in_plural: phrases.inside(tokens, target.plurals) }, at = 0
  while at < tokens.size {
    old_end = phrases.end_despite_emphasis(tokens, at, old_phrase)
    if old_end is not none { clues.has_full_name = true }

    // One name may be a part of the other, so the longer one is tried first.
    if (new_phrase.size > old_phrase.size or old_end is none)
        and phrases.end_despite_emphasis(tokens, at, new_phrase) is not none {
      clues.sentences_with_new_name.add(places[at].sentence)
    }

    at = old_end else (at + 1)
  }

  clues
}

fn is_spelled_otherwise(tokens: [Token], mention: Mention) -> Bool {
  Mention { start, end, form } = mention
  has_emphasis = end - start > form.phrase.size
  form.variation is :misspelled or has_emphasis or capitals(tokens[start..end], form) is :other
}

// Whether the words before `start` are like "formerly called", or "used to be known as the".
pub fn follows_formerly(tokens: [Token], start: Int) -> Bool {
  var words = List<Str>(), at = start  // from the nearest word backward
  while words.size < 3 and before(tokens, at) is some(token) {
    is_filler = token.is_formatting() or english.is_opener(token) or token.key is "the" | "as"
    if not is_filler { words.push(token.key) }
    at -= 1
  }

  match words {
    ["formerly" | "previously", ..] => true
    ["called" | "known" | "named", "be", "to"] => true
    ["called" | "known" | "named", "formerly" | "previously" | "originally" | "once" | "was", ..] =>
      true
    else => false
  }
}

// Whether it's part of a code, or may be in an address that wasn't found, as in "CB-2" or
// "help/CB".
pub fn is_joined(tokens: [Token], start: Int, end: Int) -> Bool {
  if touching_before(tokens, start) is some(last) {
    if tokens[last].key is "/" | "@" | "." | "=" | "#" { return true }
    if tokens[last].key == "-" and touching_before(tokens, last) is not none { return true }
    if tokens[last].is_word and tokens[start - 1].key == "_" { return true }
  }

  next = touching_after(tokens, end) else return false
  if tokens[next].is_word { return tokens[end].key == "_" }
  tokens[next].key is "/" | "@" | "." | "-" and surroundings.touches_next_word(tokens, next)
}

// Whether a word beside it has a capital, as in a name that the editors didn't list.
pub fn may_be_in_longer_name(tokens: [Token], start: Int, end: Int) -> Bool {
  first = surroundings.start_of_formatting(tokens, start)
  if before(tokens, first) is some(last) and may_be_name(last) { return true }
  next = following(tokens, surroundings.end_of_formatting(tokens, end)) else return false

  // After a name, a word like "Claims" or "Contact" is a noun.
  may_be_name(next) or (english.is_capitalized(next.text) and english.leading_verbs.has(next.key))
}

fn may_be_name(token: Token) -> Bool {
  english.is_capitalized(token.text) and not english.is_common(token.key)
}
