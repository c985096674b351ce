// Decides whether an owner's own text may take the place of a paragraph.
import error
import unicode
import ./classes
import ./markup { gap_start, Script, Span, Token }
import ./mention_ids { paragraph_of }
import ./mentions { Target }
import ./paragraphs { Paragraph }
import ./passages
import ./phrases { Phrase }
import ./readings { Readings }
import ./surveys { Survey }

pub data Wording {
  paragraph: Text,  // The id of its paragraph.
  text: Text,
  keeps_old_names: Bool = false,
  written_for: Basis = Basis {},
}

// What an id doesn't say of the paragraphs that share it: how many there are, and which of their
// tokens are marked, counting from the start of each.
pub data Basis { copies: Int = 0, marked: List<Size> = [] }

// Otherwise one of them has been edited, or has had marks taken off that a wording would put back.
fn Basis.is_still_in(self, now: Basis) -> Bool {
  @copies <= now.copies and has_all(now.marked, @marked)
}

// A wording gets the first of these that applies.
pub type Refusal = not_decidable | bad_markup | must_stay | old_wording

pub fn Refusal.error(self) -> error.Error {
  match self {
    :not_decidable => error.conflict(
      "the mention isn't open to a wording, or a marked passage runs into or out of its paragraph",
      code: "not_decidable",
    )
    :bad_markup => error.bad_request(
      "a wording has to be one paragraph of the same kind, with good marks and no include",
      code: "bad_markup",
    )
    :must_stay => error.conflict(
      "a wording has to keep each marked passage, protected name and link's target",
      code: "must_stay",
    )
    :old_wording => error.conflict("the wording has an old name", code: "old_wording")
  }
}

// The paragraphs of one text that share their decisions. They have the same words, but their marks
// and spacing may differ. `open_ids` are those of their mentions that can change.
data Twins {
  paragraphs: List<Paragraph> = [],
  basis: Basis = Basis {},
  open_ids: Set<Text> = Set(),
}

// A text's paragraphs that have mentions, and the bytes of each part that a wording has to keep.
pub type Layout {
  pub readonly source: Str,
  passages: List<Span>,
  pub readonly names: List<Span>,
  link_targets: List<Span>,
  twins: Map<Text, Twins>,
}
  claim markup.cover_the_marks(@passages, @source)

// What to try a wording against.
pub fn layout(text: Str, target: Target) -> Layout {
  from text

  Layout(text, Survey(text, target), target)
}

pub fn Layout.new(source: Str, survey: Survey, target: Target) -> Layout {
  from source
  proved require source == survey.script.source
  claim result.source == source
    and has_every_name(result.names, survey.script.tokens, target.protected)

  Survey { script, locked, mentions: found, ids } = survey
  tokens = script.tokens[..]
  all = paragraphs.of(source)
  var twins = Map<Text, Twins>()
  for index, mention in found {
    paragraph = paragraphs.around(all, tokens[mention.start])
    edit group = twins.get_or_insert(paragraph_of(ids[index]), Twins {})
    if not mention.is_locked(locked) { group.open_ids.add(ids[index]) }
    if group.paragraphs.last() == paragraph { continue }
    group.paragraphs.push(paragraph)
    group.basis.copies += 1
    for at, token in paragraph.tokens_in(tokens) {
      if token.zone is not :prose { group.basis.marked.push(at) }
    }
  }

  Layout {
    source,
    passages: script.marked_spans(),
    names: name_spans(script, target),
    link_targets: link_spans(tokens),
    twins,
  }
}

// Puts a wording's text in place of the bytes from `start` up to `end`.
pub data Rewording { start: Size, end: Size, text: Frozen<Text> }

// Whether a rewording leaves the bytes from `start` up to `end` alone, or has them in its text.
pub spec fn carries(rewording: Rewording, source: [u8], start: Int, end: Int) -> Bool {
  end <= rewording.start
    or rewording.end <= start
    or (0 <= start <= end <= source.size
      and rewording.text.value.bytes.contains(source[start..end]))
}

pub spec fn carries_passages(rewording: Rewording, source: [u8]) -> Bool {
  every start: Int {
    every end: Int {
      if is_passage_at(source, start, end) { carries(rewording, source, start, end) }
    }
  }
}

pub spec fn is_passage_at(source: [u8], start: Int, end: Int) -> Bool {
  0 <= start
    and start + 1 < end <= source.size
    and every at in start + 1..end { passages.depth(source, at) > 0 }
}

pub spec fn carries_names(rewording: Rewording, script: Script, names: [Phrase]) -> Bool {
  every start in 0..script.tokens.size {
    every name in names {
      if name.size > 0 and phrases.is_written_at(script.tokens, start, name) {
        carries(
          rewording,
          script.source,
          script.tokens[start].start,
          gap_start(script.tokens, start + name.size),
        )
      }
    }
  }
}

pub spec fn has_every_name(spans: [Span], tokens: [Token], names: [Phrase]) -> Bool {
  every start in 0..tokens.size {
    every name in names {
      if name.size > 0 and phrases.is_written_at(tokens, start, name) {
        any span in spans {
          span.start == tokens[start].start and span.end == gap_start(tokens, start + name.size)
        }
      }
    }
  }
}

// Whether this text has the bytes of each span that overlaps those from `start` up to `end`.
pub spec fn has_each(text: [u8], source: [u8], spans: [Span], start: Int, end: Int) -> Bool {
  every span in spans {
    span.end <= start
      or end <= span.start
      or (span.start <= span.end <= source.size and text.contains(source[span.start..span.end]))
  }
}

proof fn passages_are_carried(rewording: Rewording, source: [u8], spans: [Span]) {
  require markup.cover_the_marks(spans, source),
    has_each(rewording.text.value, source, spans, rewording.start, rewording.end)
  claim carries_passages(rewording, source)

  prove every start: Int {
    every end: Int {
      if is_passage_at(source, start, end) { carries(rewording, source, start, end) }
    }
  } by {
    if spans.first_where(span => span.start < start + 1 < span.end) is some(span) {
      prove appears_at(source[span.start..span.end], source[start..end], start - span.start)
    }
  }
}

// What becomes of some wordings in one text. Those that are `standing` are now written for it.
pub data Fit {
  standing: List<Wording> = [],
  rewordings: List<Rewording> = [],
  has_lapsed: Bool = false,
}

// If a paragraph is listed twice, only its first wording may stand, but either may lapse.
pub fn Layout.fit(self, wordings: [Wording], target: Target) -> Fit {
  claim every it in result.rewordings {
    carries_passages(it, @source)
      and has_each(it.text.value, @source, @names, it.start, it.end)
      and any wording in wordings { wording.text == it.text.value }
  }

  var fit = Fit {}, seen = Set<Text>()
  for wording in wordings {
    is_first = seen.add(wording.paragraph)
    if @twins.get(wording.paragraph) is some(twins)
        and wording.written_for.is_still_in(twins.basis)
        and @refusal(wording, target) is none {
      if not is_first { continue }
      fit.standing.push(Wording { ..wording, written_for: twins.basis })
      text = Frozen.of(copy wording.text)
      for it in twins.paragraphs {
        rewording = Rewording { start: it.start, end: it.end, text }
        proof passages_are_carried(rewording, @source, @passages)
        fit.rewordings.push(rewording)
      }
    } else {
      fit.has_lapsed = true
    }
  }

  fit
}

// Says why a new wording can't be given for this mention, which may be in any of these texts.
// `retired` are the renames that have started.
pub fn first_refusal(
  mention_id: Str,
  wording: Wording,
  texts: [Layout],
  target: Target,
  retired: [Target],
) -> Refusal? {
  var is_open = false, refusals = List<Refusal>()
  for text in texts {
    twins = text.twins.get(wording.paragraph) else continue
    if twins.open_ids.is_empty() { continue }
    if twins.open_ids.has(mention_id) { is_open = true }
    if text.refusal(wording, target) is some(refusal) { refusals.push(refusal) }
  }

  if not is_open { return :not_decidable }
  if refusals.min_by(refusal => Int(refusal)) is some(first) { return first }
  if retired.any(other => wording.has_old_name(other)) { :old_wording } else { none }
}

// Says why this wording can't take the place of its paragraphs here, if it can't.
fn Layout.refusal(self, wording: Wording, target: Target) -> Refusal? {
  claim if result is none and @twins.get(wording.paragraph) is some(group) {
    every it in group.paragraphs {
      has_each(wording.text, @source, @passages, it.start, it.end)
        and has_each(wording.text, @source, @names, it.start, it.end)
    }
  }

  twins = @twins.get(wording.paragraph) else return :not_decidable
  if twins.open_ids.is_empty() or twins.paragraphs.any(it => @is_crossed(it)) {
    return :not_decidable
  }

  distinct = Map.of(twins.paragraphs, it => (@source[it.opening..it.end], it)).values()
  if not distinct.all(it => @stays_one_paragraph(it, wording.text)) { return :bad_markup }

  if not @keeps_fixed_parts(twins.paragraphs, wording.text, target) { return :must_stay }
  if wording.has_old_name(target) { :old_wording } else { none }
}

// Whether a marked passage runs into it or out of it.
fn Layout.is_crossed(self, paragraph: Paragraph) -> Bool {
  @passages.any(it => it.start < paragraph.start < it.end or it.start < paragraph.end < it.end)
}

fn Layout.stays_one_paragraph(self, paragraph: Paragraph, text: Str) -> Bool {
  // A space may follow it, which would complete a prefix or an include.
  whole = "{@source[paragraph.opening..paragraph.start]}{text} "
  script = markup.parse(whole) catch _ { return false }
  [only] = paragraphs.of(whole) else return false
  only.kind == paragraph.kind
    and only.text_in(whole) == unicode.trim(text)
    and script.includes().is_empty()
}

fn Layout.keeps_fixed_parts(self, originals: [Paragraph], text: Str, target: Target) -> Bool {
  claim if result {
    every it in originals {
      has_each(text, @source, @passages, it.start, it.end)
        and has_each(text, @source, @names, it.start, it.end)
    }
  }

  script = markup.reparse(text)
  names = slices(text, name_spans(script, target))
  addresses = addresses_of(text, link_spans(script.tokens))
  for paragraph in originals {
    if not (@keeps_passages(paragraph, text)
        and @keeps_names(paragraph, text, names)
        and has_all(addresses, addresses_of(@source, spans_in(paragraph, @link_targets)))) {
      return false
    }
  }

  true
}

// A passage counts even if the wording has it inside another.
fn Layout.keeps_passages(self, paragraph: Paragraph, text: Str) -> Bool {
  claim if result {
    has_each(text, @source, @passages, paragraph.start, paragraph.end)
  }

  Set.of(slices(@source, spans_in(paragraph, @passages))).all(passage => {
    text.contains(passage) and text.count(passage) >= paragraph.text_in(@source).count(passage)
  })
}

fn Layout.keeps_names(self, paragraph: Paragraph, text: Str, names: [Str]) -> Bool {
  proved require every name in names { text.contains(name) }
  claim if result {
    has_each(text, @source, @names, paragraph.start, paragraph.end)
  }

  has_all(names, slices(@source, spans_in(paragraph, @names)))
}

fn spans_in(paragraph: Paragraph, spans: [Span]) -> List<Span> {
  spans.filter(span => span.start < paragraph.end and paragraph.start < span.end)
}

fn slices(source: Str, spans: [Span]) -> List<Str> {
  from source
  claim every part in result { source.contains(part) }
  claim every span in spans {
    span.start <= span.end <= source.size
      and any part in result { part == source.bytes[span.start..span.end] }
  }

  parts = spans.map(span => source[span.start..span.end])
  prove every at, span in spans { appears_at(source, parts[at], span.start) }
  parts
}

fn name_spans(script: Script, target: Target) -> List<Span> {
  claim has_every_name(result, script.tokens, target.protected)

  tokens = script.tokens[..]
  phrases.occurrences(tokens, target.protected, target.plurals)
    .map(it => Span { start: tokens[it.start].start, end: tokens[it.end - 1].end() })
}

fn link_spans(tokens: [Token]) -> List<Span> {
  var spans = List<Span>()
  for run in tokens.chunks_by(token => token.in_link_target()) {
    // A bracket by itself opens an aside.
    if run[0].in_link_target() and run.size > 1 {
      spans.push(Span { start: run[0].start, end: run[run.size - 1].end() })
    }
  }

  spans
}

// A title may come or go, so a link's target that has one is given the bracket that follows that.
fn addresses_of(source: Str, link_targets: [Span]) -> List<Text> {
  link_targets.map(span => {
    address = source[span.start..span.end]
    has_title = address.count("(") > address.count(")")
      and source[span.end..].trim_start().get(0) is some('"' | '\'' | '(')
    if has_title { "{address})" } else { copy address }
  })
}

// Whether `whole` has each of these, at least as often.
fn has_all<T: Key + Copy>(whole: [T], wanted: [T]) -> Bool {
  claim if result {
    every item in wanted { whole.has(item) }
  }

  var spare = Map<T, Int>()
  for item in whole { spare.get_or_insert(item, 0) += 1 }
  for item in wanted {
    edit count = spare.get(item) else return false
    if count == 0 { return false }
    count -= 1
  }

  true
}

// Whether it has a mention of this rename's old name that it mayn't have.
pub fn Wording.has_old_name(self, target: Target) -> Bool {
  // Behind a prefix it's read as one paragraph, even if it starts with another.
  item = "- {@text}"
  tokens = markup.reparse(item).tokens
  locked = phrases.locks(tokens, target.protected, target.plurals)
  readings = Readings(tokens)
  mentions.find(tokens, target.forms).any(mention => {
    match classes.closed_class(readings, locked, mention) {
      some(class) => class.handling is :to_reword
      none => not @keeps_old_names
    }
  })
}
