// Decides what a rename does to each mention in one text.
part rewrites

import ./choices { Choice, Choices }
import ./classes { Class, Classifier, Handling, Verdict }
import ./grammar { Edit, Repair }
import ./ledgers { Tracked }
import ./markup { gap_start, Script, Token }
import ./mentions { Mention, Target }
import ./passages
import ./phrases
import ./readings { Readings }
import ./repairs
import ./splices { moved, Splice }
import ./surveys { Survey }
import ./wordings { Fit, Layout, Rewording }

pub type Outcome = kept | replaced | name_replaced | reworded | unsettled

table outcome_of(handling: Handling, choice: Choice?) -> Outcome {
  :never_changed | _                        => :kept
  :to_reword     | _                        => :unsettled
  _              | some(:keep)              => :kept
  _              | some(:replace)           => :replaced
  _              | some(:replace_name_only) => :name_replaced
  :replaced      | none                     => :replaced
  :doubtful      | none                     => :unsettled
}

// `repair` is none for a mention that nobody may replace. `wording` is its paragraph's, and is none
// for a mention that never changes.
pub data Finding {
  id: Text,
  mention: Mention,
  class: Class,
  has_warning: Bool,
  repair: Repair?,
  choice: Choice?,
  wording: Frozen<Text>?,
}

pub fn Finding.outcome(self) -> Outcome {
  if @wording is not none { :reworded } else { outcome_of(@class.handling, @choice) }
}

// Whether a mention is one to replace by itself: its paragraph has no wording, and its owner said
// so, or it's plain and they didn't object.
spec fn is_approved(finding: Finding) -> Bool {
  if finding.wording is not none { return false }
  handling = finding.class.handling
  if finding.choice is some(choice) {
    choice is not :keep and handling is :replaced | :doubtful
  } else {
    handling is :replaced
  }
}

// What replacing it would change, in the way that its owner chose.
pub fn Finding.edits(self) -> List<Edit> {
  claim if @repair is some(Repair { full, name_only, .. }) {
    if @choice is :replace_name_only { result == [name_only] } else { result == full }
  } else {
    result.is_empty()
  }

  repair = @repair else return []
  if @choice is :replace_name_only { [copy repair.name_only] } else { copy repair.full }
}

spec fn spares(change: Edit, locked: [Bool]) -> Bool {
  change.start < change.end <= locked.size
    and every at in change.start..change.end { not locked[at] }
}

// One of its edits takes in the whole mention, and none changes a word that's locked.
spec fn is_harmless(finding: Finding, locked: [Bool]) -> Bool {
  Mention { start, end, .. } = finding.mention
  start < end <= locked.size
    and (every it in finding.edits() { spares(it, locked) })
    and (finding.repair is none
      or any it in finding.edits() { it.start <= start and end == it.end })
}

// Outside the mention itself, its edits change no part of an address.
spec fn spares_addresses(finding: Finding, tokens: [Token]) -> Bool {
  every it in finding.edits() {
    every at in it.start..it.end {
      finding.mention.start <= at < finding.mention.end
        or (at < tokens.size and not tokens[at].in_address())
    }
  }
}

// Whether its edits leave alone the tokens from `start` up to `end`.
spec fn avoids(finding: Finding, start: Int, end: Int) -> Bool {
  every it in finding.edits() { it.end <= start or end <= it.start }
}

// The whole of a heading or an item, or directly after one of these words.
spec fn is_in_safe_place(tokens: [Token], start: Int, end: Int) -> Bool {
  0 <= start < end <= tokens.size
    and if tokens[start].starts_block {
      (tokens[start].in_heading or tokens[start].in_item)
        and (end == tokens.size or tokens[end].starts_block)
    } else {
      start > 0
        and tokens[start - 1].key is "a" | "an" | "about" | "for" | "from" | "in" | "into" | "of"
          | "on" | "to" | "with" | "without"
    }
}

spec fn is_safe_or_chosen(finding: Finding, tokens: [Token]) -> Bool {
  is_in_safe_place(tokens, finding.mention.start, finding.mention.end)
    or finding.choice is :replace | :replace_name_only
}

// Whether no rewording touches the tokens from `start` up to `end`.
spec fn is_outside(rewordings: [Rewording], tokens: [Token], start: Int, end: Int) -> Bool {
  0 <= start < end <= tokens.size and every it in rewordings {
    it.end <= tokens[start].start or gap_start(tokens, end) <= it.start
  }
}

// A mention that can change has a wording just if a rewording takes its place.
spec fn knows_its_wording(finding: Finding, tokens: [Token], rewordings: [Rewording]) -> Bool {
  Mention { start, end, .. } = finding.mention
  (finding.wording is none)
    == (finding.class.handling is :never_changed or is_outside(rewordings, tokens, start, end))
}

pub type Review {
  pub readonly script: Script,
  locked: List<Bool>,
  pub readonly findings: List<Finding>,
  pub readonly rewordings: List<Rewording>,
}
  claim @locked.size == @script.tokens.size
  claim every at, token in @script.tokens { token.zone is :prose or @locked[at] }
  claim every finding in @findings { is_harmless(finding, @locked) }
  claim every finding in @findings { spares_addresses(finding, @script.tokens) }
  claim every finding in @findings { knows_its_wording(finding, @script.tokens, @rewordings) }
  claim every it in @rewordings { wordings.carries_passages(it, @script.source) }
  claim every at, finding in @findings {
    every index, other in @findings {
      index == at or avoids(finding, other.mention.start, other.mention.end)
    }
  }

  // No two edits overlap, whether they're for one mention or for two.
  claim every finding in @findings { grammar.are_in_order(finding.edits()) }
  claim every later in 0..@findings.size {
    every at in 0..later {
      grammar.are_apart(@findings[at].edits(), @findings[later].edits())
    }
  }

// A rename that hasn't started needs `tracked`, from its ledger, for its wordings and to notice a
// keep that has lapsed.
pub fn review(
  text: Str,
  target: Target,
  choices: Choices,
  tracked: Tracked = Tracked {},
) -> Review {
  from text
  claim result.script.source == text
  claim every finding in result.findings { finding.choice == choices.get(finding.id) }
  claim every finding in result.findings {
    if is_approved(finding) { finding.repair is not none }
  }

  // A paragraph is only ever reworded with its owner's text, which has its protected names.
  claim every it in result.rewordings {
    wordings.carries_names(it, result.script, target.protected)
      and any wording in tracked.wordings { wording.text == it.text.value }
  }

  // Once a keep has lapsed, or a kept mention is missing, nothing is replaced unasked.
  claim if tracked.lapses_in(result.findings.map(finding => finding.id)) {
    every finding in result.findings {
      if is_approved(finding) { finding.choice is not none }
    }
  }

  // Nor is a mention that starts inside an earlier rename's longer name.
  claim every finding in result.findings {
    if is_approved(finding) and finding.choice is none {
      not phrases.is_inside(result.script.tokens, finding.mention.start, target.earlier)
    }
  }

  // Whatever its class, such a mention has a warning, as does one whose number may not agree.
  claim every it in result.findings {
    if it.class.handling is :doubtful and not it.has_warning {
      not phrases.is_inside(result.script.tokens, it.mention.start, target.earlier)
        and (not target.names.changes_number()
          or is_in_safe_place(result.script.tokens, it.mention.start, it.mention.end))
    }
  }

  claim phrases.covers(result.locked, result.script.tokens, target.protected)
  claim if target.names.changes_number() {
    every finding in result.findings {
      if is_approved(finding) { is_safe_or_chosen(finding, result.script.tokens) }
    }
  }

  survey = Survey(text, target)
  fit = if tracked.wordings.is_empty() {
    Fit {}
  } else {
    Layout(text, survey, target).fit(tracked.wordings, target)
  }

  Survey { script, locked, mentions: found, ids } = take survey
  tokens = script.tokens[..]
  has_lapsed = tracked.lapses_in(ids) or fit.has_lapsed
  readings = Readings(tokens)
  closed = found.map(mention => classes.closed_class(readings, locked, mention))
  taken = repairs.taken_by(found, locked, tokens)
  proposed = repairs.of(found, closed, readings, taken, target.names)
  classifier = Classifier(readings, target)
  var findings = List<Finding>()
  for index, repair in proposed {
    invariant findings.size == index and every at in 0..index {
      findings[at].mention.start == found[at].start
        and findings[at].mention.end == found[at].end
        and identical(findings[at].repair, proposed[at])
    }

    invariant every at in 0..index { findings[at].id == ids[at] }
    invariant every finding in findings {
      if has_lapsed and is_approved(finding) { finding.choice is not none }
    }

    (id, mention) = (ids[index], found[index])
    choice = choices.get(id)
    never_changes = closed[index]?.handling == :never_changed
    wording = if never_changes { none } else { wording_at(mention, tokens, fit.rewordings) }
    Verdict { class, has_warning } = if closed[index] is some(reason) {
      Verdict { class: reason }
    } else {
      classifier.open_class(
        mention,
        is_repair_sure: repair?.is_sure == true,
        may_have_been_kept: has_lapsed and choice is none and wording is none,
      )
    }

    findings.push(Finding { id, mention, class, has_warning, repair, choice, wording })
  }

  // So a keep that lapses in `ids` lapses in the findings.
  prove findings.map(finding => finding.id) == ids

  // Each edit keeps to its own mention and to free words, and so stays out of the other mentions.
  prove every at, finding in findings {
    every it in finding.edits() { grammar.keeps_to(it, found[at], taken) }
  }

  prove every at, finding in findings {
    every index, other in found { index == at or avoids(finding, other.start, other.end) }
  } by {
    prove every it in finding.edits() {
      index == at or it.end <= other.start or other.end <= it.start
    } by {
      repairs.stays_out(it, found, at, taken)
    }
  }

  Review { script, locked, findings, rewordings: fit.rewordings }
}

fn wording_at(mention: Mention, tokens: [Token], rewordings: [Rewording]) -> Frozen<Text>? {
  require mention.start < mention.end <= tokens.size
  claim (result is none) == is_outside(rewordings, tokens, mention.start, mention.end)

  (start, end) = (tokens[mention.start].start, tokens[mention.end - 1].end())
  rewordings.first_where(it => it.start < end and start < it.end)?.text
}

pub fn Review.count(self, outcome: Outcome) -> Int {
  @findings.count(finding => finding.outcome() == outcome)
}

pub fn Review.changes(self) -> Int {
  claim if result == 0 { @replacements().is_empty() }

  @count(:replaced) + @count(:name_replaced)
}

// A wording may be the same as its paragraph.
pub fn Review.changes_text(self) -> Bool {
  @changes() > 0 or @rewordings.any(it => it.text.value != @script.source[it.start..it.end])
}
