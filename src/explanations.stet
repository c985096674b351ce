// Adds "formerly called" to a page during a transition.
//
// An explanation is never saved. It's added to the whole page as that's read, once its shared text
// is in place, so it appears once however the page is made up, and is gone when the transition is.
// An author's own can be on a page only if it's marked, and then the service adds none.
import ./classes
import ./english
import ./markup { Script, Span, Token }
import ./mentions
import ./names { Name, Names }
import ./passages
import ./phrases { Phrase, phrase_of }
import ./readings { Reading, Readings }
import ./splices { Splice }
import ./surroundings { following, is_attached }

// A rename that's in its transition, and whether it rewrote the page or any of its shared text.
// `known_names` are the old and new names of all the renames that have started.
pub data Transition { names: Names, changed_page: Bool, known_names: List<Text> = [] }

// Text that goes just after the token `after`, or else at the very top of the page.
data Insertion { after: Size?, text: Text }

// Whether this text has the words "formerly called", and then the old name.
pub spec fn explains(text: [u8], names: Names) -> Bool {
  article = if names.old_name.takes_the { "the ".bytes } else { "".bytes }
  text.contains("formerly called ".bytes + article + names.old_name.full.bytes)
}

// The page with each of `additions` put in once, and nothing else changed.
pub fn explained(page: Str, transitions: [Transition]) -> Text {
  claim if transitions.is_empty() {
    result == page
  } else {
    result == splices.spliced(page, page.size, splices.by_start(additions(page, transitions)))
  }

  if transitions.is_empty() { return page }
  splices.apply(page, splices.by_start(additions(page, transitions)))
}

// Returns one splice for each transition. Its text is empty if the page has nothing to explain.
pub fn additions(page: Str, transitions: [Transition]) -> List<Splice> {
  claim result.size == transitions.size
  spec tokens = markup.reparse(page).tokens
  claim every at, transition in transitions {
    if has_marked_explanation(Readings(tokens), transition) {
      result[at].text.is_empty()
    } else {
      explains(result[at].text, transition.names)
        or (result[at].text.is_empty() and not transition.changed_page)
    }
  }

  // They take nothing out, and none is inside a marked passage.
  claim every added in result {
    added.start == added.end <= page.size and passages.depth(page, added.start) == 0
  }

  script = markup.reparse(page)
  readings = Readings(script.tokens)
  transitions.map(transition => {
    Insertion { after, text } = explanation(script, readings, transition)
      else return Splice { start: 0, end: 0, text: "" }
    start = if after is some(at) { script.tokens[at].end() } else { 0 }
    Splice { start, end: start, text }
  })
}

// A page that was written after the start has nothing to change, but its readers need the
// explanation too. So it also gets one if it uses the new name.
fn explanation(script: Script, readings: Readings, transition: Transition) -> Insertion? {
  claim if has_marked_explanation(readings, transition) {
    result is none
  } else {
    result is not none or not transition.changed_page
  }

  claim if result is some(insertion) { explains(insertion.text, transition.names) }
  claim if result?.after is some(at) {
    at < script.tokens.size and script.tokens[at].zone is :prose
  }

  names = transition.names
  tokens = script.tokens[..]
  if has_marked_explanation(readings, transition) { return none }
  (longer, plurals) = longer_names(names.new_name, transition)
  locked = phrases.locks(tokens, longer, plurals)
  full_uses = uses_of(names.new_name.full, tokens, locked)
  in_plural = phrases.inside(tokens, plurals)
  for span in full_uses {
    if is_suitable(readings.of(span.start), span)
        and not in_plural[span.start..span.end].has(true)
        and beside(tokens, locked, span, names) is some(insertion) {
      return insertion
    }
  }

  is_needed = transition.changed_page
    or not full_uses.is_empty()
    or stand_ins(names).any(written => not uses_of(written, tokens, locked).is_empty())
  if is_needed { notice(script, names) } else { none }
}

fn has_marked_explanation(readings: Readings, transition: Transition) -> Bool {
  has_marked_sentence(readings.whole(), transition)
    or (readings.has_titles() and has_marked_sentence(readings.without_titles(), transition))
}

// Whether a marked old name follows words such as "formerly called", in a sentence that has the
// full new name.
fn has_marked_sentence(reading: Reading, transition: Transition) -> Bool {
  Reading { tokens, places } = reading
  Names { old_name, new_name, .. } = transition.names
  marked = marked_former_names(tokens, transition.names)
  if marked.is_empty() { return false }
  explaining = outside_longer_names(marked, tokens, old_name, transition)
  sentences = Set.of(explaining.map(span => places[span.start].sentence))
  new_names = spans_of(phrase_of(new_name.full), tokens)
  outside_longer_names(new_names, tokens, new_name, transition)
    .any(span => places[span.start..span.end].any(place => sentences.has(place.sentence)))
}

fn marked_former_names(tokens: [Token], names: Names) -> List<Span> {
  var spans = List<Span>()
  for form in mentions.old_forms(names) {
    for Span { start, end } in spans_of(form.phrase, tokens) {
      if tokens[start..end].any(token => token.zone is :quotation | :history)
          and classes.follows_formerly(tokens, start)
          and form.end_from(tokens, start) is not none {
        spans.push(Span { start, end })
      }
    }
  }

  spans
}

fn outside_longer_names(
  spans: [Span],
  tokens: [Token],
  name: Name,
  transition: Transition,
) -> List<Span> {
  (longer, plurals) = longer_names(name, transition)
  in_longer = phrases.inside(tokens, longer, plurals)
  spans.filter(span => not in_longer[span.start..span.end].has(true))
}

// What a rename may write in place of the full new name. Once a later draft has been published,
// these are all that shows that the page was changed.
fn stand_ins(names: Names) -> List<Text> {
  var found = List<Text>()
  plural = english.plural_of(names.new_name.full, is_abbreviation: false)
  if phrase_of(plural) != phrase_of(names.old_name.full) { found.push(plural) }
  if names.new_name.abbreviation is some(short) and names.old_name.abbreviation != short {
    found.push(short)
    found.push(english.plural_of(short, is_abbreviation: true))
  }

  found
}

// One of a rename's names means another program where it's a part of a protected name, of another
// rename's name or of this one's other name. The second list has their capitalized plurals.
fn longer_names(inner: Name, transition: Transition) -> (List<Phrase>, List<Phrase>) {
  Names { old_name, new_name, protected_names } = transition.names
  own = inner.phrases()
  var longer = (transition.known_names + [copy old_name.full, copy new_name.full]).filter(name => {
    phrase = phrase_of(name)
    own.any(part => phrase != part and phrases.contains(phrase, part))
  })

  for name in protected_names { longer.push(name) }
  spellings = longer
    .flat_map(name => [phrase_of(name)] + mentions.other_spellings(name, inner))
    .filter(phrase => not phrases.contains(own[0], phrase))
  (spellings, longer.filter_map(name => mentions.capitalized_plural(name, inner)))
}

// Where the phrase is written, whatever its capitals.
fn spans_of(phrase: [Text], tokens: [Token]) -> List<Span> {
  claim every span in result { span.start < span.end }

  var spans = List<Span>()
  for start, token in tokens {
    if token.key == phrase[0] and phrases.end_despite_emphasis(tokens, start, phrase) is some(end) {
      spans.push(Span { start, end })
    }
  }

  spans
}

fn is_unlocked(locked: [Bool], at: Int) -> Bool { locked.get(at) == false }

// Where the name is used with its proper capitals, outside marked passages and protected names.
fn uses_of(name: Str, tokens: [Token], locked: [Bool]) -> List<Span> {
  claim every span in result { is_unlocked(locked, span.end - 1) }

  form = mentions.Form {
    written: name,
    phrase: phrase_of(name),
    is_abbreviation: false,
    variation: :exact,
  }

  var spans = List<Span>()
  for Span { start, end } in spans_of(form.phrase, tokens) {
    if not locked[start..end].has(true)
        and mentions.capitals(tokens[start..end], form) is not :other {
      spans.push(Span { start, end })
    }
  }

  spans
}

fn is_suitable(reading: Reading, span: Span) -> Bool {
  (tokens, place) = (reading.tokens, reading.places[span.start])
  not (tokens[span.start].in_heading
    or place.in_brackets
    or place.in_quotation_marks
    or classes.is_joined(tokens, span.start, span.end)
    or classes.may_be_in_longer_name(tokens, span.start, span.end)
    or (surroundings.touching_after(tokens, span.end) is some(next) and tokens[next].key == "'"))
}

// Explains the name where it stands, unless that would put two brackets in a row.
fn beside(tokens: [Token], locked: [Bool], span: Span, names: Names) -> Insertion? {
  require is_unlocked(locked, span.end - 1)
  claim if result?.after is some(at) { is_unlocked(locked, at) }
  claim if result is some(insertion) { explains(insertion.text, names) }

  var end = span.end
  while is_attached(tokens, end) and tokens[end].key is "*" | "_" and not locked[end] { end += 1 }
  if following(tokens, surroundings.end_of_formatting(tokens, end))?.key != "(" {
    return Insertion { after: end - 1, text: phrased(" (", names, ")") }
  }

  // "Early Years Support (EYS)" becomes "Early Years Support (EYS, formerly called …)".
  short = phrase_of(try names.new_name.abbreviation)
  close = end + 1 + short.size
  if not phrases.occurs_at(tokens, end, ["("] + short + [")"]) or locked[end..close + 1].has(true) {
    return none
  }

  Insertion { after: close - 1, text: phrased(", ", names, "") }
}

// With no suitable place, the explanation is a paragraph of its own, under the page's title.
fn notice(script: Script, names: Names) -> Insertion {
  claim if result.after is some(at) { at < script.tokens.size and script.tokens[at].zone is :prose }
  claim explains(result.text, names)

  var subject = english.capitalized(names.new_name.in_sentence())
  if names.new_name.abbreviation is some(short) { subject.add(" ({short})") }
  stop = if names.old_name.full.ends_with(".") { "" } else { "." }

  tokens = script.tokens[..]
  if tokens.first()?.in_heading == true {
    end = script.block_end(0)
    gap = tokens.get(end)?.gap else "\n\n"
    if tokens[end - 1].zone is :prose {
      line_break = if gap.count("\n") < 2 { "\n" } else { "" }
      return Insertion {
        after: end - 1,
        text: phrased("\n\n{subject} was ", names, "{stop}{line_break}"),
      }
    }
  }

  Insertion { after: none, text: phrased("{subject} was ", names, "{stop}\n\n") }
}

fn phrased(before: Str, names: Names, after: Str) -> Text {
  claim explains(result, names)

  words = "formerly called {names.old_name.in_sentence()}"
  "{before}{words}{after}"
}

pub proof fn marked_passages_stay(page: Str, transitions: [Transition], passage: Str) {
  require passages.is_passage(passage), page.contains(passage)
  claim if explained(page, transitions) returns shown { shown.contains(passage) }

  if not transitions.is_empty() {
    markup.passages_are_contained(
      markup.reparse(page),
      splices.by_start(additions(page, transitions)),
      passage,
    )
  }
}
