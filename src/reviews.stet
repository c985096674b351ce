// Decides what a rename does to each mention in one text, and rewrites the text to match.
import codec
import sha256
import ./english
import ./grammar { Edit, Repair }
import ./markup { Script, Token }
import ./mentions { Class, Handling, Mention, Target }
import ./names { Name }
import ./phrases
import ./surroundings

// What a text's owner can decide about a mention.
pub type Choice = replace | replace_name_only | keep

// By the mentions' ids.
pub type Choices = Map<Text, Choice>

pub type Outcome = kept | replaced | name_replaced | unsettled

table outcome_of(handling: Handling, choice: Choice?) -> Outcome {
  :never_changed | _                        => :kept
  :to_reword     | _                        => :unsettled
  _              | some(:keep)              => :kept
  _              | some(:replace)           => :replaced
  _              | some(:replace_name_only) => :name_replaced
  :replaced      | none                     => :replaced
  :doubtful      | none                     => :unsettled
}

// `repair` is none for a mention that nobody may replace.
pub data Finding { id: Text, mention: Mention, repair: Repair?, choice: Choice? }

pub fn Finding.outcome(self) -> Outcome { outcome_of(@mention.class.handling, @choice) }

// Whether a mention is one to replace: its owner said so, or it's plain and they didn't object.
spec fn is_approved(finding: Finding) -> Bool {
  handling = finding.mention.class.handling
  if finding.choice is some(choice) {
    choice is not :keep and handling is :replaced | :doubtful
  } else {
    handling is :replaced
  }
}

fn Finding.chosen_edit(self) -> read Edit? {
  claim (result is not none) == (@repair is not none and is_approved(self))

  repair = try @repair
  match @outcome() {
    :replaced => repair.full
    :name_replaced => repair.name_only
    :kept | :unsettled => none
  }
}

spec fn spares(change: Edit, locked: [Bool]) -> Bool {
  change.start < change.end <= locked.size
    and every at in change.start..change.end { not locked[at] }
}

spec fn is_harmless(finding: Finding, locked: [Bool]) -> Bool {
  if finding.repair is some(repair) {
    spares(repair.full, locked) and spares(repair.name_only, locked)
  } else {
    true
  }
}

// The whole of a heading or an item, or directly after one of these words.
spec fn is_in_safe_place(tokens: [Token], start: Int, end: Int) -> Bool {
  0 <= start < end <= tokens.size
    and if tokens[start].starts_block {
      (tokens[start].in_heading or tokens[start].in_item)
        and (end == tokens.size or tokens[end].starts_block)
    } else {
      start > 0
        and tokens[start - 1].key is "a" | "an" | "about" | "for" | "from" | "in" | "into" | "of"
          | "on" | "to" | "with" | "without"
    }
}

spec fn is_safe_or_chosen(finding: Finding, tokens: [Token]) -> Bool {
  is_in_safe_place(tokens, finding.mention.start, finding.mention.end)
    or finding.choice is :replace | :replace_name_only
}

pub type Review {
  pub readonly script: Script,
  locked: List<Bool>,
  pub readonly findings: List<Finding>,
}
  claim @locked.size == @script.tokens.size
  claim every finding in @findings { is_harmless(finding, @locked) }

pub fn review(text: Str, target: Target, choices: Choices) -> Review {
  from text
  claim phrases.covers(result.locked, result.script.tokens, target.protected)
  claim if target.names.changes_number() {
    every finding in result.findings {
      if is_approved(finding) { is_safe_or_chosen(finding, result.script.tokens) }
    }
  }

  script = markup.reparse(text)
  tokens = script.tokens[..]
  locked = phrases.locks(tokens, target.protected)
  places = surroundings.places(tokens)
  found = mentions.find(tokens, locked, places, target)
  ids = mention_ids(script, found, target)
  var findings = List<Finding>()
  for index, each_found in found {
    var mention = copy each_found, repair: Repair? = none
    if mention.class.handling is :replaced | :doubtful {
      last_end = if index > 0 { found[index - 1].end } else { 0 }
      earliest = earliest_free(locked, last_end, mention.start)
      proposed = grammar.repair(tokens, places, mention, earliest, target.names)
      if mention.class is :current and not proposed.is_sure { mention.class = :unclear_article }
      if mention.class is :current
          and target.names.changes_number()
          and not grammar.suits_either_number(tokens, mention) {
        mention.class = :unclear_number
      }

      repair = proposed
    }

    findings.push(Finding { id: ids[index], mention, repair, choice: choices.get(ids[index]) })
  }

  Review { script, locked, findings }
}

// The ids of the mentions that a text's owner may decide about.
pub fn decidable_ids(text: Str, target: Target) -> List<Text> {
  review(text, target, Choices()).findings.filter(it => it.repair is not none).map(it => it.id)
}

// The start of the run of unlocked tokens before `start`, going back no further than `floor`.
fn earliest_free(locked: [Bool], floor: Size, start: Size) -> Size {
  claim result <= start
  claim every at in result..start { at < locked.size and not locked[at] }

  var at = start
  while at > floor and not locked[at - 1] { at -= 1 }
  at
}

// A decision is about particular words. So a mention's id is made from the two names, its block and
// the heading above it, and the decision lasts just as long as none of those is edited.
fn mention_ids(script: Script, found: [Mention], target: Target) -> List<Text> {
  names_digest = digest("{identity(target.names.old_name)}{identity(target.names.new_name)}")
  var ids = List<Text>(), heading_digest = "", start = 0
  while ids.size < found.size {
    end = script.block_end(start)
    if script.tokens[start].in_heading { heading_digest = digest(script.excerpt(start, end)) }
    if found[ids.size].start < end {
      block = digest("{names_digest} {heading_digest} {script.excerpt(start, end)}")
      while found.get(ids.size) is some(mention) and mention.start < end {
        ids.push("{block}-{mention.start - start}")
      }
    }

    start = end
  }

  ids
}

// Decisions are saved under ids that are made from this, so a saved name's must never change.
fn identity(name: Name) -> Text {
  number = if name.is_plural() == english.looks_plural(name.full) { "" } else { "[other number]" }
  "[{name.full}][{name.abbreviation else ""}][{name.takes_the}]{number}"
}

fn digest(text: Str) -> Text { codec.hex(sha256.sha256(text)[..10]) }

pub fn Review.count(self, outcome: Outcome) -> Int {
  @findings.count(finding => finding.outcome() == outcome)
}

pub fn Review.changes(self) -> Int { @count(:replaced) + @count(:name_replaced) }

spec fn is_repaired(finding: Finding, at: Int) -> Bool {
  finding.repair is some(repair)
    and (repair.full.start <= at < repair.full.end
      or repair.name_only.start <= at < repair.name_only.end)
}

// What takes the place of one token.
data Piece { gap: Text, text: Text }

fn Review.pieces(self) -> List<Piece> {
  // A locked token is unchanged, and so are the spaces and marks on both sides of it.
  claim result.size == @locked.size
  claim every at in 0..result.size {
    if @locked[at] { result[at].text == @script.tokens[at].text }
  }

  claim every at in 0..result.size {
    if @locked[at] or (at > 0 and @locked[at - 1]) { result[at].gap == @script.tokens[at].gap }
  }

  // Nothing changes but the approved mentions and their articles.
  claim every at in 0..result.size {
    result[at].text == @script.tokens[at].text
      or any finding in @findings { is_approved(finding) and is_repaired(finding, at) }
  }

  var pieces = @script.tokens.map(token => Piece { gap: token.gap, text: token.text })
  for finding in @findings {
    change = finding.chosen_edit() else continue
    pieces[change.start].text = change.text
    for at in change.start + 1..change.end { pieces[at] = Piece { gap: "", text: "" } }
  }

  pieces
}

// The text with its replacements made. Unsettled mentions are left as they are.
pub fn Review.rewritten(self) -> Text {
  var text = ""
  for piece in @pieces() {
    text.add(piece.gap)
    text.add(piece.text)
  }

  text + @script.tail
}

// The next three say what the claims above come to, for any text and whatever its owner decides.
pub proof fn marked_passages_stay(text: Str, target: Target, choices: Choices, at: Size) {
  claim if review(text, target, choices) returns found {
    if found.script.tokens.get(at) is some(token) and token.zone is :quotation | :history {
      found.pieces()[at] == Piece { gap: token.gap, text: token.text }
    }
  }
}

pub proof fn protected_names_stay(
  text: Str,
  target: Target,
  choices: Choices,
  name: phrases.Phrase,
  start: Size,
  at: Size,
) {
  require target.protected.has(name), start <= at < start + name.size
  claim if review(text, target, choices) returns found {
    if phrases.is_written_at(found.script.tokens, start, name) {
      found.pieces()[at].text == found.script.tokens[at].text
    }
  }
}

pub proof fn number_changes_only_safely_or_by_choice(
  text: Str,
  target: Target,
  choices: Choices,
  at: Size,
) {
  require target.names.old_name.is_plural() != target.names.new_name.is_plural()
  claim if review(text, target, choices) returns found {
    if at < found.script.tokens.size and found.pieces()[at].text != found.script.tokens[at].text {
      any finding in found.findings {
        is_repaired(finding, at) and is_safe_or_chosen(finding, found.script.tokens)
      }
    }
  }
}
