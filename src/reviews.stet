// Decides what a rename does to each mention in one text, and rewrites the text to match.
import ./choices { Choice, Choices }
import ./classes { Class, Classifier, Handling, Verdict }
import ./grammar { Edit, Repair }
import ./ledgers { Tracked }
import ./markup { gap_start, Script, Token }
import ./mentions { Mention, Target }
import ./names { Names }
import ./passages
import ./phrases
import ./readings { Readings }
import ./splices { moved, Splice }
import ./surveys { Survey }
import ./wordings { Fit, Layout, Rewording }

pub type Outcome = kept | replaced | name_replaced | reworded | unsettled

table outcome_of(handling: Handling, choice: Choice?) -> Outcome {
  :never_changed | _                        => :kept
  :to_reword     | _                        => :unsettled
  _              | some(:keep)              => :kept
  _              | some(:replace)           => :replaced
  _              | some(:replace_name_only) => :name_replaced
  :replaced      | none                     => :replaced
  :doubtful      | none                     => :unsettled
}

// `repair` is none for a mention that nobody may replace. `wording` is its paragraph's, and is none
// for a mention that never changes.
pub data Finding {
  id: Text,
  mention: Mention,
  class: Class,
  has_warning: Bool,
  repair: Repair?,
  choice: Choice?,
  wording: Frozen<Text>?,
}

pub fn Finding.outcome(self) -> Outcome {
  if @wording is not none { :reworded } else { outcome_of(@class.handling, @choice) }
}

// Whether a mention is one to replace by itself: its paragraph has no wording, and its owner said
// so, or it's plain and they didn't object.
spec fn is_approved(finding: Finding) -> Bool {
  if finding.wording is not none { return false }
  handling = finding.class.handling
  if finding.choice is some(choice) {
    choice is not :keep and handling is :replaced | :doubtful
  } else {
    handling is :replaced
  }
}

// What replacing it would change, in the way that its owner chose.
pub fn Finding.edits(self) -> List<Edit> {
  claim if @repair is some(Repair { full, name_only, .. }) {
    if @choice is :replace_name_only { result == [name_only] } else { result == full }
  } else {
    result.is_empty()
  }

  repair = @repair else return []
  if @choice is :replace_name_only { [copy repair.name_only] } else { copy repair.full }
}

spec fn spares(change: Edit, locked: [Bool]) -> Bool {
  change.start < change.end <= locked.size
    and every at in change.start..change.end { not locked[at] }
}

// One of its edits takes in the whole mention, and none changes a word that's locked.
spec fn is_harmless(finding: Finding, locked: [Bool]) -> Bool {
  Mention { start, end, .. } = finding.mention
  start < end <= locked.size
    and (every it in finding.edits() { spares(it, locked) })
    and (finding.repair is none
      or any it in finding.edits() { it.start <= start and end == it.end })
}

// Outside the mention itself, its edits change no part of an address.
spec fn spares_addresses(finding: Finding, tokens: [Token]) -> Bool {
  every it in finding.edits() {
    every at in it.start..it.end {
      finding.mention.start <= at < finding.mention.end
        or (at < tokens.size and not tokens[at].in_address())
    }
  }
}

// Whether its edits leave alone the tokens from `start` up to `end`.
spec fn avoids(finding: Finding, start: Int, end: Int) -> Bool {
  every it in finding.edits() { it.end <= start or end <= it.start }
}

// The whole of a heading or an item, or directly after one of these words.
spec fn is_in_safe_place(tokens: [Token], start: Int, end: Int) -> Bool {
  0 <= start < end <= tokens.size
    and if tokens[start].starts_block {
      (tokens[start].in_heading or tokens[start].in_item)
        and (end == tokens.size or tokens[end].starts_block)
    } else {
      start > 0
        and tokens[start - 1].key is "a" | "an" | "about" | "for" | "from" | "in" | "into" | "of"
          | "on" | "to" | "with" | "without"
    }
}

spec fn is_safe_or_chosen(finding: Finding, tokens: [Token]) -> Bool {
  is_in_safe_place(tokens, finding.mention.start, finding.mention.end)
    or finding.choice is :replace | :replace_name_only
}

// Whether no rewording touches the tokens from `start` up to `end`.
spec fn is_outside(rewordings: [Rewording], tokens: [Token], start: Int, end: Int) -> Bool {
  0 <= start < end <= tokens.size and every it in rewordings {
    it.end <= tokens[start].start or gap_start(tokens, end) <= it.start
  }
}

// A mention that can change has a wording just if a rewording takes its place.
spec fn knows_its_wording(finding: Finding, tokens: [Token], rewordings: [Rewording]) -> Bool {
  Mention { start, end, .. } = finding.mention
  (finding.wording is none)
    == (finding.class.handling is :never_changed or is_outside(rewordings, tokens, start, end))
}

pub type Review {
  pub readonly script: Script,
  locked: List<Bool>,
  pub readonly findings: List<Finding>,
  pub readonly rewordings: List<Rewording>,
}
  claim @locked.size == @script.tokens.size
  claim every at, token in @script.tokens { token.zone is :prose or @locked[at] }
  claim every finding in @findings { is_harmless(finding, @locked) }
  claim every finding in @findings { spares_addresses(finding, @script.tokens) }
  claim every finding in @findings { knows_its_wording(finding, @script.tokens, @rewordings) }
  claim every it in @rewordings { wordings.carries_passages(it, @script.source) }
  claim every at, finding in @findings {
    every index, other in @findings {
      index == at or avoids(finding, other.mention.start, other.mention.end)
    }
  }

// A rename that hasn't started needs `tracked`, from its ledger, for its wordings and to notice a
// keep that has lapsed.
pub fn review(
  text: Str,
  target: Target,
  choices: Choices,
  tracked: Tracked = Tracked {},
) -> Review {
  from text
  claim result.script.source == text
  claim every finding in result.findings { finding.choice == choices.get(finding.id) }
  claim every finding in result.findings {
    if is_approved(finding) { finding.repair is not none }
  }

  // A paragraph is only ever reworded with its owner's text, which has its protected names.
  claim every it in result.rewordings {
    wordings.carries_names(it, result.script, target.protected)
      and any wording in tracked.wordings { wording.text == it.text.value }
  }

  // Once a keep has lapsed, or a kept mention is missing, nothing is replaced unasked.
  claim if tracked.lapses_in(result.findings.map(finding => finding.id)) {
    every finding in result.findings {
      if is_approved(finding) { finding.choice is not none }
    }
  }

  // Nor is a mention that starts inside an earlier rename's longer name.
  claim every finding in result.findings {
    if is_approved(finding) and finding.choice is none {
      not phrases.is_inside(result.script.tokens, finding.mention.start, target.earlier)
    }
  }

  // Whatever its class, such a mention has a warning, as does one whose number may not agree.
  claim every it in result.findings {
    if it.class.handling is :doubtful and not it.has_warning {
      not phrases.is_inside(result.script.tokens, it.mention.start, target.earlier)
        and (not target.names.changes_number()
          or is_in_safe_place(result.script.tokens, it.mention.start, it.mention.end))
    }
  }

  claim phrases.covers(result.locked, result.script.tokens, target.protected)
  claim if target.names.changes_number() {
    every finding in result.findings {
      if is_approved(finding) { is_safe_or_chosen(finding, result.script.tokens) }
    }
  }

  survey = Survey(text, target)
  fit = if tracked.wordings.is_empty() {
    Fit {}
  } else {
    Layout(text, survey, target).fit(tracked.wordings, target)
  }

  Survey { script, locked, mentions: found, ids } = take survey
  tokens = script.tokens[..]
  has_lapsed = tracked.lapses_in(ids) or fit.has_lapsed
  readings = Readings(tokens)
  closed = found.map(mention => classes.closed_class(readings, locked, mention))
  taken = taken_by(found, locked, tokens)
  repairs = repairs_of(found, closed, readings, taken, target.names)
  classifier = Classifier(readings, target)
  var findings = List<Finding>()
  for index, repair in repairs {
    invariant findings.size == index and every at in 0..index {
      findings[at].mention.start == found[at].start
        and findings[at].mention.end == found[at].end
        and identical(findings[at].repair, repairs[at])
    }

    invariant every at in 0..index { findings[at].id == ids[at] }
    invariant every finding in findings {
      if has_lapsed and is_approved(finding) { finding.choice is not none }
    }

    (id, mention) = (ids[index], found[index])
    choice = choices.get(id)
    never_changes = closed[index]?.handling == :never_changed
    wording = if never_changes { none } else { wording_at(mention, tokens, fit.rewordings) }
    Verdict { class, has_warning } = if closed[index] is some(reason) {
      Verdict { class: reason }
    } else {
      classifier.open_class(
        mention,
        is_repair_sure: repair?.is_sure == true,
        may_have_been_kept: has_lapsed and choice is none and wording is none,
      )
    }

    findings.push(Finding { id, mention, class, has_warning, repair, choice, wording })
  }

  // So a keep that lapses in `ids` lapses in the findings.
  prove findings.map(finding => finding.id) == ids

  // Each edit keeps to its own mention and to free words, and so stays out of the other mentions.
  prove every at, finding in findings {
    every it in finding.edits() { grammar.keeps_to(it, found[at], taken) }
  }

  prove every at, finding in findings {
    every index, other in found { index == at or avoids(finding, other.start, other.end) }
  } by {
    prove every it in finding.edits() {
      index == at or it.end <= other.start or other.end <= it.start
    } by {
      stays_out(it, found, at, taken)
    }
  }

  Review { script, locked, findings, rewordings: fit.rewordings }
}

// Each mention is taken, so an edit that keeps to its own can't reach another.
proof fn stays_out(change: Edit, found: [Mention], at: Size, taken: [Bool]) {
  require at < found.size, grammar.keeps_to(change, found[at], taken)
  require every later in 0..found.size {
    every index in 0..later { found[index].end <= found[later].start }
  }

  require every it in found {
    it.start < it.end and every index in it.start..it.end { index < taken.size and taken[index] }
  }

  claim every index, other in found {
    index == at or change.end <= other.start or other.end <= change.start
  }
}

// A repair for each mention that may be replaced. No two of them change the same token.
fn repairs_of(
  found: [Mention],
  closed: [Class?],
  text: Readings,
  taken: [Bool],
  names: Names,
) -> List<Repair?> {
  claim result.size == found.size and every at, mention in found {
    (result[at] is not none) == (closed[at] is none)
      and if result[at] is some(made) { grammar.replaces_only(made, mention, taken) }
  }

  var repairs = List<Repair?>(), used = copy taken
  for index, mention in found {
    invariant used.size == taken.size and every at, is_taken in taken { used[at] or not is_taken }

    if closed[index] is not none {
      repairs.push(none)
      continue
    }

    reading = text.of(mention.start)
    made = grammar.repair(reading.tokens, reading.places, mention, used, names)
    for it in made.full { used[it.start..it.end].fill(true) }
    repairs.push(made)
  }

  repairs
}

fn wording_at(mention: Mention, tokens: [Token], rewordings: [Rewording]) -> Frozen<Text>? {
  require mention.start < mention.end <= tokens.size
  claim (result is none) == is_outside(rewordings, tokens, mention.start, mention.end)

  (start, end) = (tokens[mention.start].start, tokens[mention.end - 1].end())
  rewordings.first_where(it => it.start < end and start < it.end)?.text
}

// Says for each token whether it's locked, in an address or in a mention, so that no repair of the
// words around a mention may change it.
fn taken_by(found: [Mention], locked: [Bool], tokens: [Token]) -> List<Bool> {
  claim result.size == locked.size
    and every at, is_locked in locked { result[at] or not (is_locked or tokens[at].in_address()) }

  claim every mention in found {
    every at in mention.start..mention.end { at < result.size and result[at] }
  }

  var taken = List.filled_by(locked.size, at => locked[at] or tokens[at].in_address())
  for mention in found {
    for at in mention.start..mention.end { taken[at] = true }
  }

  taken
}

pub fn Review.count(self, outcome: Outcome) -> Int {
  @findings.count(finding => finding.outcome() == outcome)
}

pub fn Review.changes(self) -> Int {
  claim if result == 0 { @replacements().is_empty() }

  @count(:replaced) + @count(:name_replaced)
}

// A wording may be the same as its paragraph.
pub fn Review.changes_text(self) -> Bool {
  @changes() > 0 or @rewordings.any(it => it.text.value != @script.source[it.start..it.end])
}

spec fn carries_out(splice: Splice, change: Edit, tokens: [Token]) -> Bool {
  change.start < tokens.size
    and splice.start == tokens[change.start].start
    and splice.end == gap_start(tokens, change.end)
    and splice.text == change.text
}

pub fn Review.replacements(self) -> List<Splice> {
  claim markup.spare_the_marks(result, @script.source)

  // Nothing changes but the approved mentions and the words that their repairs take in, and all of
  // those do.
  claim every splice in result {
    any finding in @findings {
      is_approved(finding) and any it in finding.edits() { carries_out(splice, it, @script.tokens) }
    }
  }

  claim every finding in @findings {
    if is_approved(finding) {
      every it in finding.edits() {
        any splice in result { carries_out(splice, it, @script.tokens) }
      }
    }
  }

  var made = List<Splice>()
  for at, finding in @findings {
    invariant every it in made {
      it.start <= it.end <= @script.source.size
        and passages.is_unmarked(@script.source, it.start, it.end)
    }

    // Each approved edit so far has its splice.
    invariant every done in 0..at {
      if is_approved(@findings[done]) {
        every it in @findings[done].edits() {
          any splice in made { carries_out(splice, it, @script.tokens) }
        }
      }
    }

    if finding.outcome() is not :replaced | :name_replaced { continue }
    edits = finding.edits()
    added = edits.map(it => @script.splice(it.start, it.end, it.text))
    prove every index, it in edits { carries_out(added[index], it, @script.tokens) }
    made.append(added)
  }

  splices.in_order(made, @script.source.size)
}

spec fn rewords(splice: Splice, rewording: Rewording) -> Bool {
  splice.start == rewording.start
    and splice.end == rewording.end
    and splice.text == rewording.text.value
}

// The replacements and the rewordings. They're apart, since a repair stays in its own paragraph.
pub fn Review.splices(self) -> List<Splice> {
  claim splices.are_in_order(result, @script.source.size)
  claim every splice in result {
    @replacements().has(splice) or any it in @rewordings { rewords(splice, it) }
  }

  claim every splice in @replacements() { result.has(splice) }
  claim every it in @rewordings {
    any splice in result { rewords(splice, it) }
  }

  reworded = @rewordings.map(it => Splice { start: it.start, end: it.end, text: it.text.value })
  splices.in_order(@replacements() + reworded, @script.source.size)
}

// The text with those made. Unsettled mentions are left as they are.
pub fn Review.rewritten(self) -> Text {
  claim result == splices.spliced(@script.source, @script.source.size, @splices())

  splices.apply(@script.source, @splices())
}

// Whether these splices leave the bytes of the tokens from `start` up to `end`, in their own place.
spec fn leave_words(made: [Splice], script: Script, start: Int, end: Int) -> Bool {
  if not (0 <= start < end <= script.tokens.size) { return false }
  splices.leave(made, script.source, script.tokens[start].start, gap_start(script.tokens, end))
}

proof fn words_stay(found: Review, start: Int, end: Int) {
  require is_outside(found.rewordings, found.script.tokens, start, end)
  require every finding in found.findings {
    if is_approved(finding) { avoids(finding, start, end) }
  }

  claim leave_words(found.splices(), found.script, start, end)

  Script { source, tokens, .. } = found.script
  splices.the_rest_stays(
    source,
    source.size,
    found.splices(),
    tokens[start].start,
    gap_start(tokens, end),
  )
}

proof fn bytes_stay_or_move(found: Review, start: Int, end: Int) {
  spec source = found.script.source

  require 0 <= start < end <= source.size
  require if found.replacements() returns made { splices.avoid(made, start, end) }
  require every it in found.rewordings { wordings.carries(it, source, start, end) }

  claim splices.spliced(source, source.size, found.splices()).contains(source.bytes[start..end])
  claim if every it in found.rewordings { it.end <= start or end <= it.start } {
    splices.leave(found.splices(), source, start, end)
  }

  made = found.splices()
  if made.find_where(splice => splice.start < end and start < splice.end) is some(index) {
    splices.each_text_is_put_in(source, source.size, made, index)
  } else {
    splices.the_rest_stays(source, source.size, made, start, end)
  }
}

// The rest say what the claims above come to, for any text and whatever its owner decides.
pub proof fn marked_passages_stay(
  text: Str,
  target: Target,
  choices: Choices,
  tracked: Tracked,
  passage: Str,
  at: Size,
) {
  require passages.is_passage(passage), appears_at(text, passage, at)
  claim if review(text, target, choices, tracked) returns found
      and found.rewritten() returns after {
    after.contains(passage)
      and if every it in found.rewordings { it.end <= at or at + passage.size <= it.start } {
        appears_at(after, passage, moved(found.splices(), at))
      }
  }

  (found, end) = (review(text, target, choices, tracked), at + passage.size)
  passages.passage_is_marked(text, passage, at)
  prove every change in found.replacements() { change.end <= at or end <= change.start } by {
    prove passages.depth(text, change.start) == 0 and passages.depth(text, at + 1) > 0
  }

  bytes_stay_or_move(found, at, end)
}

pub proof fn protected_names_stay(
  text: Str,
  target: Target,
  choices: Choices,
  tracked: Tracked,
  name: phrases.Phrase,
  start: Size,
) {
  require target.protected.has(name), name.size > 0
  claim if review(text, target, choices, tracked) returns found
      and found.rewritten() returns after {
    tokens = found.script.tokens
    if phrases.is_written_at(tokens, start, name) {
      after.contains(text.bytes[tokens[start].start..gap_start(tokens, start + name.size)])
        and if is_outside(found.rewordings, tokens, start, start + name.size) {
          leave_words(found.splices(), found.script, start, start + name.size)
        }
    }
  }

  found = review(text, target, choices, tracked)
  if phrases.is_written_at(found.script.tokens, start, name) {
    prove every finding in found.findings { avoids(finding, start, start + name.size) }

    bytes_stay_or_move(
      found,
      found.script.tokens[start].start,
      gap_start(found.script.tokens, start + name.size),
    )
  }
}

// `mentions.find` claims that no mention starts in a link's target, or cuts another address.
pub proof fn addresses_stay(found: Review, start: Size, end: Size) {
  require is_outside(found.rewordings, found.script.tokens, start, end)
  require every at in start..end { found.script.tokens[at].in_address() }
  require every it in found.findings { it.mention.end <= start or end <= it.mention.start }
  claim leave_words(found.splices(), found.script, start, end)

  words_stay(found, start, end)
}

pub proof fn unapproved_mentions_stay(found: Review, index: Size) {
  require index < found.findings.size, not is_approved(found.findings[index])

  spec mention = found.findings[index].mention

  require is_outside(found.rewordings, found.script.tokens, mention.start, mention.end)

  claim leave_words(found.splices(), found.script, mention.start, mention.end)

  words_stay(found, mention.start, mention.end)
}

pub proof fn number_changes_only_safely_or_by_choice(
  text: Str,
  target: Target,
  choices: Choices,
  tracked: Tracked,
  index: Size,
) {
  require target.names.old_name.is_plural() != target.names.new_name.is_plural()
  claim if review(text, target, choices, tracked) returns found {
    if found.findings.get(index) is some(finding) {
      is_safe_or_chosen(finding, found.script.tokens)
        or not is_outside(
          found.rewordings, found.script.tokens, finding.mention.start, finding.mention.end,
        )
        or leave_words(found.splices(), found.script, finding.mention.start, finding.mention.end)
    }
  }

  found = review(text, target, choices, tracked)
  if found.findings.get(index) is some(finding)
      and not is_approved(finding)
      and is_outside(
        found.rewordings, found.script.tokens, finding.mention.start, finding.mention.end,
      ) {
    unapproved_mentions_stay(found, index)
  }
}
