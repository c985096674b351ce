// Decides whether an owner's own text may take the place of a paragraph.
import error
import unicode
import ./markup { Script, Span, Token }
import ./mentions { Mention, Target }
import ./paragraphs { Paragraph }
import ./phrases
import ./surroundings

pub data Wording {
  paragraph: Text,  // The part that its mentions' ids have in common.
  text: Text,
  keeps_old_names: Bool = false,
  written_for: Basis = Basis {},
}

// What an id doesn't say of the paragraphs that share it: how many there are, and which of their
// tokens are marked, counting from the start of each.
pub data Basis { copies: Int = 0, marked: List<Size> = [] }

// Otherwise one of them has been edited, or has had marks taken off that a wording would put back.
fn Basis.is_still_in(self, now: Basis) -> Bool {
  @copies <= now.copies and has_all(now.marked, @marked)
}

pub fn paragraph_of(mention_id: Str) -> Text { mention_id.cut('-').0 }

// A wording gets the first of these that applies.
pub type Refusal = not_decidable | bad_markup | must_stay | old_wording

pub fn Refusal.error(self) -> error.Error {
  match self {
    :not_decidable => error.conflict(
      "the mention isn't open to a wording, or a marked passage runs into or out of its paragraph",
      code: "not_decidable",
    )
    :bad_markup => error.bad_request(
      "a wording has to be one paragraph of the same kind, with good marks and no include",
      code: "bad_markup",
    )
    :must_stay => error.conflict(
      "a wording has to keep each marked passage, protected name and link's target",
      code: "must_stay",
    )
    :old_wording => error.conflict("the wording has an old name", code: "old_wording")
  }
}

// The paragraphs of one text that share their decisions. They have the same words, but their marks,
// spacing and kinds may differ. `open_ids` are those of their mentions that can change.
data Twins {
  paragraphs: List<Paragraph> = [],
  basis: Basis = Basis {},
  open_ids: Set<Text> = Set(),
}

// A text's paragraphs that have mentions.
pub type Layout { source: Str, passages: List<Span>, twins: Map<Text, Twins> }

pub fn Layout.new(source: Str, tokens: [Token], found: [Mention], ids: [Text]) -> Layout {
  from source

  all = paragraphs.of(source)
  var twins = Map<Text, Twins>()
  for index, mention in found {
    paragraph = paragraphs.around(all, tokens[mention.start])
    edit group = twins.get_or_insert(paragraph_of(ids[index]), Twins {})
    if mention.class.handling is not :never_changed { group.open_ids.add(ids[index]) }
    if group.paragraphs.last() == paragraph { continue }
    group.paragraphs.push(paragraph)
    group.basis.copies += 1
    for at, token in paragraph.tokens_in(tokens) {
      if token.zone is not :prose { group.basis.marked.push(at) }
    }
  }

  Layout { source, passages: markup.marked_spans(source), twins }
}

// Puts a wording's text in place of the bytes from `start` up to `end`.
pub data Rewording { start: Size, end: Size, text: Frozen<Text> }

// What becomes of some wordings in one text. Those that are `standing` are now written for it.
pub data Fit {
  standing: List<Wording> = [],
  rewordings: List<Rewording> = [],
  has_lapsed: Bool = false,
}

// If a paragraph is listed twice, only its first wording may stand, but either may lapse.
pub fn Layout.fit(self, wordings: [Wording], target: Target) -> Fit {
  var fit = Fit {}, seen = Set<Text>()
  for wording in wordings {
    is_first = seen.add(wording.paragraph)
    if @twins.get(wording.paragraph) is some(twins)
        and wording.written_for.is_still_in(twins.basis)
        and @refusal(wording, target) is none {
      if not is_first { continue }
      fit.standing.push(Wording { ..wording, written_for: twins.basis })
      text = Frozen.of(copy wording.text)
      for it in twins.paragraphs {
        fit.rewordings.push(Rewording { start: it.start, end: it.end, text })
      }
    } else {
      fit.has_lapsed = true
    }
  }

  fit
}

// Says why a new wording can't be given for this mention, which may be in any of these texts.
// `retired` are the renames that have started.
pub fn first_refusal(
  mention_id: Str,
  wording: Wording,
  texts: [Layout],
  target: Target,
  retired: [Target],
) -> Refusal? {
  var is_open = false, refusals = List<Refusal>()
  for text in texts {
    twins = text.twins.get(wording.paragraph) else continue
    if twins.open_ids.is_empty() { continue }
    if twins.open_ids.has(mention_id) { is_open = true }
    if text.refusal(wording, target) is some(refusal) { refusals.push(refusal) }
  }

  if not is_open { return :not_decidable }
  if refusals.min_by(refusal => Int(refusal)) is some(first) { return first }
  if retired.any(other => wording.has_old_wording(other)) { :old_wording } else { none }
}

// Says why this wording can't take the place of its paragraphs here, if it can't.
fn Layout.refusal(self, wording: Wording, target: Target) -> Refusal? {
  twins = @twins.get(wording.paragraph) else return :not_decidable
  if twins.open_ids.is_empty() or twins.paragraphs.any(it => @is_crossed(it)) {
    return :not_decidable
  }

  distinct = Map.of(twins.paragraphs, it => (@source[it.opening..it.end], it)).values()
  if not distinct.all(it => @stays_one_paragraph(it, wording.text)) { return :bad_markup }

  given = fixed_parts(wording.text, target)
  if not distinct.all(it => has_all(given, fixed_parts(it.text_in(@source), target)))
      or not twins.paragraphs.all(it => @keeps_passages(it, wording.text)) {
    return :must_stay
  }

  if wording.has_old_wording(target) { :old_wording } else { none }
}

// Whether a marked passage runs into it or out of it.
fn Layout.is_crossed(self, paragraph: Paragraph) -> Bool {
  @passages.any(it => it.start < paragraph.start < it.end or it.start < paragraph.end < it.end)
}

fn Layout.stays_one_paragraph(self, paragraph: Paragraph, text: Str) -> Bool {
  // A space may follow it, which would complete a prefix or an include.
  whole = "{@source[paragraph.opening..paragraph.start]}{text} "
  script = markup.parse(whole) catch _ { return false }
  [only] = paragraphs.of(whole) else return false
  only.kind == paragraph.kind
    and only.text_in(whole) == unicode.trim(text)
    and script.includes().is_empty()
}

fn Layout.keeps_passages(self, paragraph: Paragraph, text: Str) -> Bool {
  inside = @passages.filter(span => span.start < paragraph.end and paragraph.start < span.end)
  Set.of(inside.map(span => @source[span.start..span.end]))
    .all(passage => text.count(passage) >= paragraph.text_in(@source).count(passage))
}

// A paragraph's text reads the same by itself once it has a prefix, even if it starts with one.
fn as_item(text: Str) -> Text { "- {text}" }

type Part = protected_name(Text) | link_target(Text)

// What a paragraph has that must stay, apart from its marked passages.
fn fixed_parts(text: Str, target: Target) -> List<Part> {
  item = as_item(text)
  tokens = markup.reparse(item).tokens
  var parts = List<Part>()
  for Span { start, end } in phrases.occurrences(tokens, target.protected, target.plurals) {
    parts.push(:protected_name(item[tokens[start].start..tokens[end - 1].end()]))
  }

  for run in tokens.chunks_by(token => token.in_link_target) {
    // A bracket by itself opens an aside.
    if run[0].in_link_target and run.size > 1 { parts.push(:link_target(link_target(item, run))) }
  }

  parts
}

// A title may come or go, so a target that has one is given the bracket that follows that.
fn link_target(source: Str, tokens: [Token]) -> Text {
  end = tokens[tokens.size - 1].end()
  written = source[tokens[0].start..end]
  has_title =
    written.count("(") > written.count(")") and source[end..].trim_start().starts_with("\"")
  if has_title { "{written})" } else { written }
}

// Whether `whole` has each of these, at least as often.
fn has_all<T: Key + Copy>(whole: [T], wanted: [T]) -> Bool {
  var spare = Map<T, Int>()
  for item in whole { spare.get_or_insert(item, 0) += 1 }
  for item in wanted { spare.get_or_insert(item, 0) -= 1 }
  spare.all((_, count) => count >= 0)
}

// Whether it has a mention of this rename's old name that it mayn't have.
pub fn Wording.has_old_wording(self, target: Target) -> Bool {
  item = as_item(@text)
  tokens = markup.reparse(item).tokens
  locked = phrases.locks(tokens, target.protected, target.plurals)
  mentions.find(tokens, locked, surroundings.places(tokens), target).any(mention => {
    match mention.class.handling {
      :never_changed => false
      :to_reword => true
      :replaced | :doubtful => not @keeps_old_names
    }
  })
}
