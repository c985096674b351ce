// Finds names among tokens. A name matches whole words, whatever their case and spacing.
import ./english
import ./markup { Span, Token }

// The keys of a name's tokens.
pub type Phrase = List<Text>

pub fn phrase_of(name: Str) -> Phrase { markup.reparse(name).tokens.map(token => token.key) }

// A phrase can run over a line break or into a marked passage, but not into another block.
pub spec fn is_written_at(tokens: [Token], start: Int, phrase: [Text]) -> Bool {
  0 <= start <= tokens.size - phrase.size and every at in start..start + phrase.size {
    tokens[at].key == phrase[at - start] and (at == start or not tokens[at].starts_block)
  }
}

// Whether `locked` is true of every token that's in a marked passage or in a protected name.
pub spec fn covers(locked: [Bool], tokens: [Token], protected: [Phrase]) -> Bool {
  locked.size == tokens.size
    and (every at in 0..tokens.size {
      if tokens[at].zone is not :prose { locked[at] }
    })
    and every start in 0..tokens.size { covers_names_at(locked, tokens, start, protected) }
}

spec fn covers_names_at(locked: [Bool], tokens: [Token], start: Int, protected: [Phrase]) -> Bool {
  every phrase in protected {
    if is_written_at(tokens, start, phrase) {
      every at in start..start + phrase.size { at < locked.size and locked[at] }
    }
  }
}

pub spec fn is_inside(tokens: [Token], at: Int, names: [Phrase]) -> Bool {
  any start in 0..tokens.size {
    any phrase in names {
      is_written_at(tokens, start, phrase) and start <= at < start + phrase.size
    }
  }
}

pub fn occurs_at(tokens: [Token], start: Size, phrase: [Text]) -> Bool {
  claim result == is_written_at(tokens, start, phrase)

  if phrase.size > tokens.size - start { return false }
  for offset, key in phrase {
    token = tokens[start + offset]
    if token.key != key or (offset > 0 and token.starts_block) { return false }
  }

  true
}

// Where the phrase ends if it starts here, with any formatting between its words, as in
// "Scottish **Child Benefit**" or "[Child Benefit](/cb) Act".
fn end_despite_formatting(tokens: [Token], start: Size, phrase: [Text]) -> Size? {
  claim if is_written_at(tokens, start, phrase) { result == start + phrase.size }
  claim if result is some(end) and not phrase.is_empty() { start < end <= tokens.size }

  var at = start, matched = 0
  while matched < phrase.size {
    token = try tokens.get(at)
    if at > start and token.starts_block { return none }

    // A link's target or title counts only in an exact match.
    is_aside =
      token.in_link_target() or (token.in_link_title() and not tokens[start].in_link_title())
    if token.key == phrase[matched] and (at == start + matched or not is_aside) {
      matched += 1
    } else if matched == 0
        or tokens[start].in_link_target()
        or not (is_aside or token.is_formatting() or continues_quotation(tokens, at)) {
      return none
    }

    at += 1
  }

  at
}

// Whether it's a ">" at the start of a block quotation's line, and no empty line comes before that.
fn continues_quotation(tokens: [Token], at: Size) -> Bool {
  tokens[at].key == ">" and tokens[at].gap.has('\n') != (tokens[at - 1].key == ">")
}

// The same, but a link mustn't begin or end inside it, since its words may then be about two
// things. It isn't followed past a ">" either. Nor is it ever found inside an address, though a
// name such as "GOV.UK Verify" may have the whole of one.
pub fn end_despite_emphasis(tokens: [Token], start: Size, phrase: [Text]) -> Size? {
  claim if result is some(end) and not phrase.is_empty() { start < end <= tokens.size }

  end = try end_despite_formatting(tokens, start, phrase)
  if tokens[start].in_link_target() or cuts_address(tokens, start) or cuts_address(tokens, end) {
    return none
  }

  has_link = tokens[start..end].any(token => token.is_formatting() and not token.is_emphasis())
  is_split = has_link or any at in start + 1..end { continues_quotation(tokens, at) }
  if is_split and end - start > phrase.size { none } else { end }
}

// Whether an address has both this token and the one before it.
pub fn cuts_address(tokens: [Token], at: Size) -> Bool { tokens.get(at)?.address_part == :later }

pub fn contains(whole: [Text], part: [Text]) -> Bool {
  any at in 0..=whole.size - part.size { whole[at..at + part.size] == part }
}

// Says for each token whether a rename has to leave it alone, because it's in a marked passage or
// in one of the protected names.
pub fn locks(tokens: [Token], protected: [Phrase], plurals: [Phrase] = []) -> List<Bool> {
  claim covers(result, tokens, protected)

  in_name = inside(tokens, protected, plurals)
  List.filled_by(tokens.size, at => in_name[at] or tokens[at].zone is not :prose)
}

// Says for each token whether it's in one of these names. One of `plurals` counts only where its
// last word has a capital, since it may otherwise be a verb, as in "Child Benefit acts as a
// top-up".
pub fn inside(tokens: [Token], names: [Phrase], plurals: [Phrase] = []) -> List<Bool> {
  claim result.size == tokens.size
  claim every start in 0..tokens.size { covers_names_at(result, tokens, start, names) }

  var found = List.filled(tokens.size, false)
  if names.is_empty() and plurals.is_empty() { return found }
  (first_keys, second_keys) = (keys_at(0, names, plurals), keys_at(1, names, plurals))
  has_single_word = names.any(it => it.size == 1) or plurals.any(it => it.size == 1)
  for start, token in tokens {
    // There may be hundreds of phrases, so they're tried only where one may start.
    if not first_keys.has(token.key) { continue }
    if not has_single_word
        and tokens.get(start + 1) is some(next)
        and not (next.is_formatting() or next.key == ">" or second_keys.has(next.key)) {
      continue
    }

    for phrase in names {
      end = end_despite_formatting(tokens, start, phrase) else continue
      mark(edit found[start..end], tokens[start..end], phrase)
    }

    for phrase in plurals {
      end = plural_end(tokens, start, phrase) else continue
      mark(edit found[start..end], tokens[start..end], phrase)
    }
  }

  found
}

// The title of a link that's inside a name isn't a part of the name.
fn mark(edit found: [Bool], name: [Token], phrase: [Text]) {
  for at, token in name {
    if name.size == phrase.size or token.in_link_title() == name[0].in_link_title() {
      found[at] = true
    }
  }
}

spec fn lists_names_at(spans: [Span], tokens: [Token], start: Int, names: [Phrase]) -> Bool {
  every phrase in names {
    if phrase.size > 0 and is_written_at(tokens, start, phrase) {
      any span in spans { span.start == start and span.end == start + phrase.size }
    }
  }
}

// The tokens of each of those names.
pub fn occurrences(tokens: [Token], names: [Phrase], plurals: [Phrase]) -> List<Span> {
  claim every start in 0..tokens.size { lists_names_at(result, tokens, start, names) }

  var spans = List<Span>()
  for start, is_in_name in inside(tokens, names, plurals) {
    invariant every done in 0..start { lists_names_at(spans, tokens, done, names) }

    if not is_in_name { continue }
    var ends = names.filter_map(phrase => end_despite_formatting(tokens, start, phrase))
    ends.extend(plurals.filter_map(phrase => plural_end(tokens, start, phrase)))

    here = Set.of(ends).keys().map(end => Span { start, end })
    prove every end in ends { here.has(Span { start, end }) }
    spans.append(here)
  }

  spans
}

fn plural_end(tokens: [Token], start: Size, phrase: [Text]) -> Size? {
  end = try end_despite_formatting(tokens, start, phrase)
  if english.is_capitalized(tokens[end - 1].text) { end } else { none }
}

fn keys_at(offset: Size, names: [Phrase], plurals: [Phrase]) -> Set<Text> {
  claim every phrase in names {
    if offset < phrase.size { result.has(phrase[offset]) }
  }

  Set.of(names.filter_map(it => it.get(offset)) + plurals.filter_map(it => it.get(offset)))
}
