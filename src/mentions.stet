// Finds the mentions of an old name in a text, and classifies them.
import unicode
import ./english
import ./markup { Token }
import ./names { Name, Names }
import ./phrases { Phrase, phrase_of }
import ./readings { Reading, Readings }
import ./surroundings { before, following, touching_after, touching_before }

// A page's owner can overrule `replaced`, and has to settle `doubtful`. The text of one that's
// `to_reword` has to be edited, or marked as history.
pub type Handling = never_changed | replaced | doubtful | to_reword

pub table Class      | handling: Handling {
  quotation          | :never_changed
  history            | :never_changed
  protected_name     | :never_changed
  current            | :replaced
  explanation        | :to_reword  // With the service's own, the page would have two.
  in_quotation_marks | :doubtful
  beside_new_name    | :doubtful  // Its sentence may be about the rename itself.
  maybe_history      | :doubtful
  joined             | :doubtful
  maybe_longer_name  | :doubtful
  plural             | :doubtful
  other_spelling     | :doubtful
  lone_abbreviation  | :doubtful  // The text never has the full name, so it may mean another.
  unclear_article    | :doubtful
  unclear_number     | :doubtful  // Just one of the names is plural, so a verb may not agree.
  kept_before        | :doubtful  // A keep in its document has lapsed, and may have been its own.
}

// Whether it's a doubt that says a replacement may damage the text.
pub fn Class.is_warning(self) -> Bool {
  self is :joined | :maybe_longer_name | :unclear_article | :unclear_number
}

pub type Variation = exact | plural | misspelled

// One way of writing the old name.
pub data Form { written: Text, phrase: Phrase, is_abbreviation: Bool, variation: Variation }
  where not phrase.is_empty()

// The tokens from `start` up to `end`. Its class is only its first doubt, so `has_warning` says
// whether any of them is a warning.
pub data Mention { start: Size, end: Size, form: Form, class: Class, has_warning: Bool }

// Adds a warning, which becomes its class if it had no doubt.
pub fn Mention.warn(edit self, class: Class) {
  if @class is :current { @class = class }
  @has_warning = true
}

// A rename's names, made ready for searching.
pub data Target {
  names: Names,
  forms: List<Form>,
  protected: List<Phrase>,
  plurals: List<Phrase>,  // These are protected only where their last word has its capital.
  earlier: List<Phrase>,  // Other programs' new names that have the old name inside them.
}

// `later_names` are those that later renames have brought in. Like the new name, they may contain
// the old one, or even restore it, and are then protected without being listed. Those of
// earlier renames aren't, since the editors may mean to rename a part of one.
pub fn Target.new(names: Names, earlier_names: [Name] = [], later_names: [Name] = []) -> Target {
  claim every name in names.protected_names { result.protected.has(phrase_of(name)) }

  forms = old_forms(names)
  old_phrase = phrase_of(names.old_name.full)
  later = later_names.flat_map(name => name.phrases())
  unlisted = [copy names.new_name] + later_names
  respelled = unlisted.flat_map(name => other_spellings(name.full, names.old_name))
  in_use = (names.new_name.phrases() + later + respelled).filter(
    phrase => not phrases.contains(old_phrase, phrase)
  )
    + restored(forms, later)
      .filter(phrase => phrase == old_phrase or not phrases.contains(old_phrase, phrase))
  containing = in_use.filter(phrase => has_a_form(phrase, forms))
  Target {
    names,
    forms,
    protected: names.protected_names.map(name => phrase_of(name))
      + names.protected_names.flat_map(name => other_spellings(name, names.old_name))
      + containing,
    plurals: names.protected_names.filter_map(name => capitalized_plural(name, names.old_name))
      + unlisted
        .filter_map(name => capitalized_plural(name.full, names.old_name))
        .filter(phrase => has_a_form(phrase, forms)),
    earlier: earlier_names
      .flat_map(name => name.phrases() + other_spellings(name.full, names.old_name))
      .filter(phrase => has_a_form(phrase, forms) and not is_part_of(phrase, names.old_name)),
  }
}

pub fn old_forms(names: Names) -> List<Form> {
  var forms = forms_of(names.old_name.full, is_abbreviation: false)
  if names.old_name.abbreviation is some(short) and names.new_name.abbreviation != short {
    forms.append(forms_of(short, is_abbreviation: true))
  }

  forms
}

fn has_a_form(phrase: [Text], forms: [Form]) -> Bool {
  forms.any(form => phrases.contains(phrase, form.phrase))
}

// The other ways of writing a longer name, in which `inner` would be found too, whatever their
// capitals. So it leaves out the `capitalized_plural`.
pub fn other_spellings(longer: Str, inner: Name) -> List<Phrase> {
  lower = unicode.lower(longer)
  hyphenated = lower.replace(unicode.lower(inner.full), inner.full.replace(" ", "-"))
  var found = forms_of(longer, is_abbreviation: false)
    .filter(form => match form.variation {
      :exact => false
      :plural => not has_last_capital(longer)
      :misspelled => true
    })
    .map(form => form.phrase)
  if hyphenated != lower { found.push_unique(phrase_of(hyphenated)) }
  found.filter(phrase => not is_part_of(phrase, inner))
}

// A longer name's plural, if the name's last word has a capital that tells it from a verb.
pub fn capitalized_plural(longer: Str, inner: Name) -> Phrase? {
  plural = phrase_of(english.plural_of(longer, is_abbreviation: false))
  if has_last_capital(longer) and not is_part_of(plural, inner) { plural } else { none }
}

fn has_last_capital(name: Str) -> Bool {
  markup.reparse(name).tokens.last() is some(last) and english.is_capitalized(last.text)
}

// A spelling of one name may be just another or a part of it, as the plural of "Tax Credit" is of
// "Tax Credits".
fn is_part_of(phrase: [Text], name: Name) -> Bool {
  name.phrases().any(whole => phrases.contains(whole, phrase))
}

// A name that a later rename has brought back is in use in all of its forms, such as its plural.
fn restored(forms: [Form], later: [Phrase]) -> List<Phrase> {
  back = forms.filter(form => form.variation is :exact and later.has(form.phrase))
  forms
    .filter(form => back.any(exact => exact.is_abbreviation == form.is_abbreviation))
    .map(form => form.phrase)
}

// The ways of writing a name that count as a mention of it.
pub fn forms_of(name: Str, is_abbreviation: Bool) -> List<Form> {
  claim any form in result { form.written == name }

  spellings: List<(Text, Variation)> = [
    (name, :exact),
    (english.plural_of(name, is_abbreviation), :plural),
    (name.replace(" ", "-"), :misspelled),
    (name.replace("'", "").replace("’", ""), :misspelled),
  ]

  spellings
    .filter(((written, variation)) => variation is :exact or written != name)
    .map(((written, variation)) => Form {
      written,
      phrase: phrase_of(written),
      is_abbreviation,
      variation,
    })
}

// Returns the mentions in order. They don't overlap.
pub fn find(text: Readings, locked: [Bool], target: Target) -> List<Mention> {
  claim every mention in result { mention.start < mention.end <= locked.size }
  claim every mention in result { not text.tokens[mention.start].in_link_target }
  claim every mention in result {
    not phrases.cuts_address(text.tokens, mention.start)
      and not phrases.cuts_address(text.tokens, mention.end)
  }

  claim every later in 0..result.size {
    every at in 0..later { result[at].end <= result[later].start }
  }

  claim every mention in result {
    if mention.class.handling is not :never_changed {
      every at in mention.start..mention.end { not locked[at] }
    }
  }

  tokens = text.tokens
  clues = clues_in(text.without_titles(), target)
  title_clues = if text.has_titles() { clues_in(text.whole(), target) } else { Clues {} }
  var found = List<Mention>(), start = 0
  while start < tokens.size {
    invariant every mention in found { mention.end <= start }

    form = target.forms.first_where(form => form.end_from(tokens, start) is not none) else {
      start += 1
      continue
    }

    end = form.end_from(tokens, start) else panic("it was found here")
    own_clues = if tokens[start].in_link_title { title_clues } else { clues }
    reading = text.of(start)
    class = fixed_class(tokens[start..end], locked[start..end])
      else open_class(reading, start, end, form, own_clues)
    has_warning = own_clues.in_plural[start..end].has(true)
      or is_joined(reading.tokens, start, end)
      or may_be_in_longer_name(reading.tokens, start, end)
    found.push(Mention { start, end, form, class, has_warning })
    start = end
  }

  found
}

// What the rest of a text says about each of its mentions.
data Clues {
  has_full_name: Bool = false,
  sentences_with_new_name: Set<Int> = Set(),
  in_plural: List<Bool> = [],
}

fn clues_in(reading: Reading, target: Target) -> Clues {
  Reading { tokens, places } = reading
  old_phrase = phrase_of(target.names.old_name.full)
  new_phrase = phrase_of(target.names.new_name.full)
  var clues = Clues { in_plural: phrases.inside(tokens, target.plurals) }, at = 0
  while at < tokens.size {
    old_end = phrases.end_despite_emphasis(tokens, at, old_phrase)
    if old_end is not none { clues.has_full_name = true }

    // One name may be a part of the other, so the longer one is tried first.
    if (new_phrase.size > old_phrase.size or old_end is none)
        and phrases.end_despite_emphasis(tokens, at, new_phrase) is not none {
      clues.sentences_with_new_name.add(places[at].sentence)
    }

    at = old_end else (at + 1)
  }

  clues
}

// Where this form ends, if it starts here. An abbreviation has to have its capitals, since "us"
// isn't "US".
pub fn Form.end_from(self, tokens: [Token], start: Size) -> Size? {
  claim if result is some(end) { start < end <= tokens.size }

  end = try phrases.end_despite_emphasis(tokens, start, @phrase)
  if not @is_abbreviation { return end }
  written = spelling(tokens[start..end])
  official = spelling_of(@written)
  is_upper = @variation is not :plural and written == unicode.upper(official)
  if written == official or is_upper { end } else { none }
}

// The words of these tokens run together, for comparing their capitals.
pub fn spelling(tokens: [Token]) -> Text {
  tokens.filter(token => token.is_word).map(token => token.text).join("")
}

// Returns the reason that these tokens can't be changed, if any of them is locked.
fn fixed_class(tokens: [Token], locked: [Bool]) -> Class? {
  if tokens.any(token => token.zone is :quotation) { return :quotation }
  if tokens.any(token => token.zone is :history) { return :history }
  if locked.has(true) { :protected_name } else { none }
}

// Classifies a mention that isn't locked, by the first reason to doubt it.
fn open_class(reading: Reading, start: Int, end: Int, form: Form, clues: Clues) -> Class {
  (tokens, place) = (reading.tokens, reading.places[start])
  if follows_formerly(tokens, start) { return :explanation }
  if clues.in_plural[start..end].has(true) { return :maybe_longer_name }
  if place.in_quotation_marks { return :in_quotation_marks }
  if clues.sentences_with_new_name.has(place.sentence) { return :beside_new_name }
  if place.tells_of_past { return :maybe_history }
  if is_joined(tokens, start, end) { return :joined }
  if form.variation is :plural { return :plural }
  has_emphasis = end - start > form.phrase.size
  if form.variation is :misspelled or has_emphasis or capitals(tokens[start..end], form) is :other {
    return :other_spelling
  }

  if may_be_in_longer_name(tokens, start, end) { return :maybe_longer_name }
  if form.is_abbreviation and not clues.has_full_name { :lone_abbreviation } else { :current }
}

// Whether the words before `start` are like "formerly called", or "used to be known as the".
pub fn follows_formerly(tokens: [Token], start: Int) -> Bool {
  var words = List<Str>(), at = start  // from the nearest word backward
  while words.size < 3 and before(tokens, at) is some(token) {
    is_filler = token.is_formatting() or english.is_opener(token) or token.key is "the" | "as"
    if not is_filler { words.push(token.key) }
    at -= 1
  }

  match words {
    ["formerly" | "previously", ..] => true
    ["called" | "known" | "named", "be", "to"] => true
    ["called" | "known" | "named", "formerly" | "previously" | "originally" | "once" | "was", ..] =>
      true
    else => false
  }
}

// Whether it's part of a code, or may be in an address that wasn't found, as in "CB-2" or
// "help/CB".
pub fn is_joined(tokens: [Token], start: Int, end: Int) -> Bool {
  if touching_before(tokens, start) is some(last) {
    if tokens[last].key is "/" | "@" | "." | "=" | "#" { return true }
    if tokens[last].key == "-" and touching_before(tokens, last) is not none { return true }
    if tokens[last].is_word and tokens[start - 1].key == "_" { return true }
  }

  next = touching_after(tokens, end) else return false
  if tokens[next].is_word { return tokens[end].key == "_" }
  tokens[next].key is "/" | "@" | "." | "-" and surroundings.touches_next_word(tokens, next)
}

// Whether a word beside it has a capital, as in a name that the editors didn't list.
pub fn may_be_in_longer_name(tokens: [Token], start: Int, end: Int) -> Bool {
  first = surroundings.start_of_formatting(tokens, start)
  if before(tokens, first) is some(last) and may_be_name(last) { return true }
  next = following(tokens, surroundings.end_of_formatting(tokens, end)) else return false

  // After a name, a word like "Claims" or "Contact" is a noun.
  may_be_name(next) or (english.is_capitalized(next.text) and english.leading_verbs.has(next.key))
}

fn may_be_name(token: Token) -> Bool {
  english.is_capitalized(token.text) and not english.is_common(token.key)
}

// How a mention's capitals compare with the name's own. `official` allows a first capital too.
pub type Capitals = official | upper | title | other

pub fn capitals(mention: [Token], form: Form) -> Capitals {
  written = spelling(mention)
  if written == spelling_of(form.written)
      or written == spelling_of(english.capitalized(form.written)) {
    return :official
  }

  if written == spelling_of(unicode.upper(form.written)) { return :upper }
  is_title = mention[0].in_heading and written == spelling_of(english.title_case(form.written))
  if is_title { :title } else { :other }
}

fn spelling_of(name: Str) -> Text { spelling(markup.reparse(name).tokens) }
