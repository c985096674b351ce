// These tests start from a State that an earlier release saved, which no route can make any more.
import codec
import sha256
import server/saved_state
import ./bulk
import ./choices { Choice }
import ./drafts
import ./editions { Edition }
import ./mentions
import ./samples
import ./stages { Rename }
import ./state { add_page, add_rename, Body, Document, empty_state }
import ./wordings

const credit_start = Moment.epoch() + 1h
const doubtful = "Tax Credits are paid. Get Tax Credits."

// Its rename was scheduled with every mention replaced, and nobody asked.
fn scheduled_unasked() -> State {
  var state = empty_state()
  names = samples.plain_names("Tax Credits", "Universal Credit")
  state.renames.put("r", Rename { names, transition_days: 30, revision: 1, starts: credit_start })
  for (slug, text) in [("doubtful", doubtful), ("safe", "Apply for Tax Credits.")] {
    state.published.put(slug, Edition(text))
    state.renamed.put(("r", slug), Edition(text.replace("Tax Credits", "Universal Credit")))
  }

  state
}

test "a change of number that nobody approved is found, until its rename starts" {
  state = scheduled_unasked()
  expect out_of_date(state, site.calendar(state, credit_start - 1ms)) == [("r", "doubtful")]
  expect out_of_date(state, site.calendar(state, credit_start)) == []
}

test "a waiting rename leaves a document alone until its last mention is settled" {
  var state = scheduled_unasked(), decided = Choices()
  waiting = site.calendar(state, credit_start - 1ms)
  ids = surveys.decidable_ids(doubtful, site.target(state, waiting, "r"))

  decided[ids[0]] = :keep
  state.decisions.put(("r", "doubtful"), decided)
  site.refresh(edit state, waiting, "doubtful")
  expect site.edition(state, site.scheduled(state), "doubtful")?.text == doubtful

  decided[ids[1]] = :replace
  state.decisions.put(("r", "doubtful"), decided)
  site.refresh(edit state, waiting, "doubtful")
  expect site.edition(state, site.scheduled(state), "doubtful")?.text
    == "Tax Credits are paid. Get Universal Credit."
  expect out_of_date(state, waiting) == []
}

test "a waiting rename keeps up with a class that's settled" {
  var state = scheduled_unasked()
  for slug in ["doubtful", "safe"] { add_page(edit state, slug) }
  waiting = site.calendar(state, credit_start - 1ms)
  remake(edit state, waiting.now, "doubtful")
  (choice, expected) = each(
    (Choice.replace, "Universal Credit are paid. Get Universal Credit."),
    (Choice.keep, doubtful),
  )

  answer = bulk.Answer { class: :unclear_number, choice }
  bulk.save(edit state, waiting, "r", bulk.plan_for(state, waiting, "r", "olga", answer))
  expect site.edition(state, site.scheduled(state), "doubtful")?.text == expected
}

// Its waiting rename has replaced every "Child Benefit" in this text.
fn scheduled_blindly(text: Str) -> State {
  var state = empty_state()
  add_rename(edit state, "r", starts: credit_start)
  state.published.put("rates", Edition(text))
  state.renamed.put(("r", "rates"), Edition(text.replace("Child Benefit", "Early Years Support")))
  state
}

test "a waiting text that changed a protected name is found" {
  state = scheduled_blindly("Get Scottish **Child Benefit**, or Child Benefit.")
  expect out_of_date(state, site.calendar(state, credit_start - 1ms)) == [("r", "rates")]
}

test "an out-of-date text is made again, or is dropped if it's unsettled or too long" {
  (text, expected) = each(
    ("Get Scottish **Child Benefit**, or CB.", "Get Scottish **Child Benefit**, or EYS."),
    ("Get Welsh **Child Benefit**, or CB.", "Get Welsh **Child Benefit**, or CB."),
    ("Get Child Benefit{", CB".repeat(12_000)}", "Get Child Benefit{", CB".repeat(12_000)}"),
  )

  var state = scheduled_blindly(text)
  remake(edit state, credit_start - 1ms, "rates")
  expect site.edition(state, site.scheduled(state), "rates")?.text == expected
  expect out_of_date(state, site.calendar(state, credit_start - 1ms)) == []
}

test "a waiting text stays if it's right, or if its rename has started" {
  state = scheduled_blindly("Get Child Benefit, or Child *Benefit*.")
  expect out_of_date(state, site.calendar(state, credit_start - 1ms)) == []

  var started = scheduled_blindly("Get Scottish **Child Benefit**.")
  remake(edit started, credit_start, "rates")
  expect started.renamed.has(("r", "rates"))
}

const rates = ("r", "rates")

fn hashed(text: Str) -> Text { codec.hex(sha256.sha256(text)[..10]) }

// What the earlier releases called the mention that starts at this token of a paragraph.
fn former_id(paragraph: Str, at: Int, heading: Str? = none) -> Text {
  names = hashed("[Child Benefit][CB][false][Early Years Support][EYS][false]")
  "{hashed("{names} {heading.map(hashed) else ""} {paragraph}")}-{at}"
}

test "the former ids here are the ones that were saved" {
  expect former_id("Get CB", 1, "One") == "92339d582c2e9123123d-1"
}

// Its rename is waiting to start.
fn saved(public: Str, draft: Body? = none) -> State {
  var state = empty_state()
  add_rename(edit state, "r", starts: credit_start)
  state.documents.put("rates", Document { kind: :page, owner: "olga", draft })
  state.published.put("rates", Edition(public))
  state
}

// Another rename has started, and made this of the page.
fn rename_before(edit state: State, id: Str, text: Str, starts: Moment = Moment.epoch()) {
  names = samples.plain_names("Ireland", "Eire")
  state.renames.put(id, Rename { names, transition_days: 1, revision: 1, starts })
  state.renamed.put((id, "rates"), Edition(text))
}

// Starts this release on it, and then publishes these texts.
fn upgraded(before: State, later_texts: [Str] = [], now: Moment = credit_start - 1ms) -> State {
  var state = copy before, tx = saved_state.fake_tx("", now)
  expect pending(state) == [("r", "rates")]
  carry_over(edit state, site.calendar(state, now), "r", "rates")
  expect pending(state) == []
  saved_state.run_rules(before, state, edit tx)
  expect tx.broken_rule is none

  for (_, slug) in out_of_date(state, site.calendar(state, now)) { remake(edit state, now, slug) }

  for text in later_texts { site.publish(edit state, now, "rates", Edition(text)) }
  state
}

fn tracked_in_public(state: State) -> Tracked {
  started = site.calendar(state, credit_start - 1ms).started
  ledgers.for_public(state, started, "r", "rates", samples.benefit_names())
}

// What the rename does to each mention in the public text.
fn outcomes(state: State) -> Text {
  started = site.calendar(state, credit_start - 1ms).started
  target = mentions.Target(samples.benefit_names())
  dossier = dossiers.of_public(state, started, "r", "rates", target) else return ""
  dossier.review(target).findings.map(it => "{it.outcome()}").join(" ")
}

const claiming = "Apply for Child Benefit online."
const england = "## England\n### How to claim\n{claiming}\n"
const scotland = "## Scotland\n### How to claim\n{claiming}\n"
const asking = "## Questions\nAsk about Child Benefit.\n"

table Decision | outcome: Str    | is_guarded: Bool {
  keep         | "kept"          | true
  name_only    | "name_replaced" | false
  wording      | "reworded"      | true
}

// Saves a decision about `claiming`, which so many paragraphs shared.
fn decide(edit state: State, decision: Decision, copies: Int, in_draft: Bool = false) {
  id = former_id(claiming, 2, "How to claim")
  var tracked = Tracked {}
  match decision {
    :name_only => return state.decisions.put(rates, Map.of_pairs([(id, Choice.replace_name_only)]))
    :keep => {
      state.decisions.put(rates, Map.of_pairs([(copy id, Choice.keep)]))
      tracked.keeps[id] = copies
    }
    :wording => tracked.wordings.push(wordings.Wording {
      paragraph: mention_ids.paragraph_of(id),
      text: "Ask your council.",
      written_for: wordings.Basis { copies },
    })
  }

  state.ledgers.put(
    rates,
    if in_draft { Ledger { draft: tracked } } else { Ledger { public: tracked } },
  )
}

test "a saved decision holds, and from then on reaches just its own section" {
  decision = each(Decision.all)
  var state = saved("{england}\n{claiming}\n{asking}")
  decide(edit state, decision, copies: 2)
  held = "{decision.outcome} {decision.outcome}"
  expect outcomes(upgraded(state)) == "{held} replaced"
  expect outcomes(upgraded(state, ["{england}\n{claiming}\n{scotland}"])) == "{held} replaced"
  expect outcomes(upgraded(state, [england.replace("England", "Wales")]))
    == if decision.is_guarded { "unsettled" } else { "replaced" }
}

test "a saved decision lapses if it covered paragraphs that no longer share" {
  decision = each(Decision.all)
  (public, draft) = each<(Text, Str?)>(
    ("{england}{scotland}{asking}", none),
    ("{england}- {claiming}\n{asking}", none),
    ("{england}{asking}{asking}", scotland),
  )

  var state = saved(public, draft.map(text => copy text))
  decide(edit state, decision, copies: public.count(claiming))
  expect outcomes(upgraded(state)).words().list()
    == List.filled(3, if decision.is_guarded { "unsettled" } else { "replaced" })
}

test "a decision that was saved for a draft holds or lapses only once that's published" {
  decision = each(Decision.keep, Decision.wording)
  (draft, expected) = each((england, decision.outcome), (england + scotland, "unsettled unsettled"))
  var state = saved(asking, draft)
  decide(edit state, decision, copies: draft.count(claiming), in_draft: true)
  expect outcomes(upgraded(state)) == "replaced"
  expect outcomes(upgraded(state, [draft])) == expected
}

test "a saved decision holds though another rename had changed a higher heading" {
  decision = each(Decision.all)
  var state = saved("# Ireland\n{england}")
  decide(edit state, decision, copies: 1)
  rename_before(edit state, "q", "# Eire\n{england}")
  expect outcomes(upgraded(state)) == decision.outcome
}

test "a lapse that another rename had caused is remembered, though the words came back" {
  (decision, expected) =
    each((Decision.keep, "kept unsettled"), (Decision.wording, "unsettled unsettled"))
  var state = saved(england + asking)
  decide(edit state, decision, copies: 1)
  rename_before(edit state, "p", asking, starts: Moment.epoch() - 1h)
  rename_before(edit state, "q", england + asking)
  expect outcomes(upgraded(state)) == expected
}

test "a waiting text is dropped if a wording that it has no longer holds" {
  var state = saved(england + scotland)
  decide(edit state, :wording, copies: 2)
  state.renamed.put(rates, Edition((england + scotland).replace(claiming, "Ask your council.")))
  expect not upgraded(state).renamed.has(rates)
}

test "after the start, a saved keep still lets a draft through, unless a wording had replaced it" {
  is_reworded = each(false, true)
  (public, draft) = each<(Str, Str?)>((asking, england), (england, none))
  var state = saved(public, draft.map(text => copy text))
  state.renamed.put(rates, Edition("Ask your council."))
  decide(edit state, :keep, copies: 1)
  if is_reworded { decide(edit state, :wording, copies: 1) }
  after = upgraded(state, now: credit_start)
  expect drafts.count_problems(after, site.calendar(after, credit_start), "rates", england)
    == if is_reworded { 1 } else { 0 }
  expect site.edition(after, site.scheduled(after), "rates")?.text == "Ask your council."
}

const ireland = "Ireland has Child Benefit too. See [this](/child-benefit)."
const abroad = "{ireland}\n\nGet Child Benefit."

fn first_id(text: Str) -> Text { former_id(text.cut('\n').0, 2) }

// Olga has kept the mention with this id, in a release that had no record of keeps.
fn kept_unrecorded(mention_id: Str, draft: Body? = none) -> State {
  var state = saved(abroad, draft)
  state.decisions.put(rates, Map.of_pairs([(copy mention_id, :keep)]))
  state
}

fn has_lapsed(state: State, later_texts: [Str] = []) -> Bool {
  tracked_in_public(upgraded(state, later_texts)).has_lapsed
}

test "a saved keep lapses like any other, and may have already" {
  edited = abroad.replace("too", "as well")
  expect not has_lapsed(kept_unrecorded(first_id(abroad)))
  expect has_lapsed(kept_unrecorded(first_id(abroad)), [edited])
  expect has_lapsed(kept_unrecorded(first_id(edited)))
  expect not has_lapsed(kept_unrecorded(first_id(edited), draft: edited))
  expect not has_lapsed(kept_unrecorded(first_id(edited), draft: edited), [edited])
  expect has_lapsed(kept_unrecorded(first_id(edited), draft: edited), [abroad])
}

test "a saved keep on a link's target never lapses" {
  // "child" is the 13th token of its paragraph.
  state = kept_unrecorded(former_id(ireland, 12))
  expect not has_lapsed(state) and not has_lapsed(state, ["Get Child Benefit."])
}

test "a saved keep has lapsed if a rename changed its words, even if the draft still has them" {
  var state = kept_unrecorded(first_id(abroad), draft: abroad)
  rename_before(edit state, "q", abroad.replace("Ireland", "Eire"))
  expect has_lapsed(state)
}

test "a waiting text that replaced a mention after its keep had lapsed is dropped" {
  var state = kept_unrecorded(first_id(abroad.replace("too", "as well")))
  state.renamed.put(rates, Edition(abroad.replace("Child Benefit", "Early Years Support")))
  after = upgraded(state)
  expect site.edition(after, site.scheduled(after), "rates")?.text == abroad
}

test "a saved keep on an address never lapses, and a waiting text that changed one is made again" {
  text = "Claim Child Benefit at gov.uk/child-benefit or CB.org"
  var state = saved(text)
  (kept, approved) = (former_id(text, 8), former_id(text, 12))
  state.decisions.put(rates, Map.of_pairs([(copy kept, :keep), (approved, :replace)]))
  state.ledgers.put(rates, Ledger { public: Tracked { keeps: Map.of_pairs([(kept, 1)]) } })
  renamed = text.replace("Child Benefit", "Early Years Support")
  state.renamed.put(rates, Edition(renamed.replace("CB", "EYS")))
  after = upgraded(state)
  expect site.edition(after, site.scheduled(after), "rates")?.text == renamed
}
