// These tests break each rule in `State.rules` on purpose. The routes never do, so nothing else
// would notice if a rule were weakened.
import codec
import sha256
import ./bulk
import ./choices { Choice, Choices }
import ./dossiers
import ./ledgers { Tracked }
import ./mention_ids
import ./mentions
import ./samples
import ./site
import ./surveys
import ./wordings

// Returns whether the rules let a member make this edit, starting from a State in which Olga owns
// one page, one rename has started, and a keep of hers has lapsed in another.
fn is_allowed(user_id: Str, role: roles.Role, make_edit: fn(edit State)) -> Bool {
  var before = State {}
  add_page(edit before, "rates")
  add_rename(edit before, "started", starts: Moment.epoch() - 1h)
  add_rename(edit before, "lapsed")
  before.ledgers.put(("lapsed", "rates"), Ledger { public: Tracked { has_lapsed: true } })
  before.decisions.put(("former", "rates"), Map.of_pairs([("0a-1", :keep)]))
  before.decisions.put(("recent", "rates"), Map.of_pairs([("p0a-1", :keep)]))
  before.ledgers.put(("former", "rates"), worded("0a", "Hi"))
  before.ledgers.put(("recent", "rates"), worded("p0a", "Hi"))
  var after = copy before, tx = saved_state.fake_tx(user_id, Moment.epoch(), role: role.rank)
  make_edit(edit after)
  saved_state.run_rules(before, after, edit tx)
  tx.broken_rule is none
}

fn add_page(edit state: State, slug: Str) {
  state.documents.put(slug, Document { kind: :page, owner: "olga", draft: "Hello" })
}

test "only an editor adds a document" {
  expect is_allowed("ed", :editor, state => add_page(edit state, "new"))
  expect not is_allowed("olga", :owner, state => add_page(edit state, "new"))
}

test "there are at most 2,000 documents" {
  expect is_allowed("ed", :editor, state => for i in 1..2_000 { add_page(edit state, "{i}") })
  expect not is_allowed("ed", :editor, state => for i in 1..2_001 { add_page(edit state, "{i}") })
}

fn set_owner(edit state: State, owner: Str) {
  _ = state.documents.update("rates", row => { row.owner = owner })
}

test "only a publisher gives a document another owner, or removes it" {
  expect is_allowed("pat", :publisher, state => set_owner(edit state, "ed"))
  expect not is_allowed("ed", :editor, state => set_owner(edit state, "ed"))
  expect not is_allowed("olga", :owner, state => state.documents.remove("rates"))
}

fn redraft(edit state: State) {
  _ = state.documents.update("rates", row => { row.draft = "New" })
}

test "only its owner or an editor changes a document" {
  expect is_allowed("olga", :owner, redraft) and is_allowed("ed", :editor, redraft)
  expect not is_allowed("omar", :owner, redraft)
}

fn publish(edit state: State, text: Str) { state.published.put("rates", Edition(text)) }

test "only its owner or a publisher publishes a document" {
  expect is_allowed("olga", :owner, state => publish(edit state, "Hello"))
  expect is_allowed("pat", :publisher, state => publish(edit state, "Hello"))
  expect not is_allowed("ed", :editor, state => publish(edit state, "Hello"))
}

test "a published page includes only published shared text" {
  expect not is_allowed("olga", :owner, state => publish(edit state, "[include missing]"))
  expect not is_allowed("olga", :owner, state => publish(edit state, "[include rates]"))
}

fn add_rename(edit state: State, id: Str, starts: Moment? = none) {
  names = samples.benefit_names()
  state.renames.put(id, Rename { names, transition_days: 30, revision: 1, starts })
}

test "only an editor changes a rename" {
  expect is_allowed("ed", :editor, state => add_rename(edit state, "new"))
  expect not is_allowed("olga", :owner, state => add_rename(edit state, "new"))
}

test "there are at most 100 renames" {
  expect is_allowed("ed", :editor, state => for i in 2..100 { add_rename(edit state, "{i}") })
  expect not is_allowed("ed", :editor, state => for i in 2..101 { add_rename(edit state, "{i}") })
}

fn settle(edit state: State) {
  state.decisions.put(("r", "rates"), Map.of_pairs([("m", :keep)]))
}

test "only a document's owner settles its mentions" {
  expect is_allowed("olga", :owner, settle)
  expect not is_allowed("ada", :admin, settle)
}

fn reword(edit state: State) {
  tracked = Tracked { wordings: [wordings.Wording { paragraph: "p", text: "Hi" }] }
  state.ledgers.put(("r", "rates"), each(Ledger { public: tracked }, Ledger { draft: tracked }))
}

test "only a document's owner gives a wording" {
  expect is_allowed("olga", :owner, reword)
  expect not is_allowed("ada", :admin, reword)
}

fn worded(paragraph: Str, text: Str) -> Ledger {
  Ledger { public: Tracked { wordings: [wordings.Wording { paragraph, text }] } }
}

test "only startup gives decisions new ids, and only those that an earlier release saved" {
  (user_id, id) = (each("", "ada"), each("former", "recent"))
  is_upgrade = user_id == "" and id == "former"
  key = (id, "rates")
  choices: Choices = Map.of_pairs([("p0b-1", :keep)])
  expect is_allowed(user_id, :admin, state => state.decisions.put(key, choices)) == is_upgrade
  expect is_allowed(user_id, :admin, state => state.ledgers.put(key, worded("p0b", "Hi")))
    == is_upgrade
  expect not is_allowed(user_id, :admin, state => state.ledgers.put(key, worded("p0b", "Bye")))
}

test "a keep that has lapsed is remembered until its rename starts" {
  key = ("lapsed", "rates")
  expect not is_allowed("olga", :owner, state => state.ledgers.put(key, Ledger {}))
  expect not is_allowed("ada", :admin, state => state.ledgers.remove(key))
  expect is_allowed("ed", :editor, state => {
    state.renames.remove("lapsed")
    state.ledgers.remove(key)
  })
}

test "only a publisher schedules a rename, and nobody changes one that has started" {
  expect is_allowed("pat", :publisher, state => add_rename(edit state, "new", Moment.epoch()))
  expect not is_allowed("ed", :editor, state => add_rename(edit state, "new", Moment.epoch()))
  expect not is_allowed("ada", :admin, state => add_rename(edit state, "started"))
}

test "renamed text is only saved ahead of its rename's start" {
  key = (each("started", "missing"), "rates")
  expect not is_allowed("ada", :admin, state => state.renamed.put(key, Edition("Hello")))
}

test "the last start is one that has come" {
  expect not is_allowed("ada", :admin, state => state.last_start += each(1ms, -1ms))
}

// That's all that changes when an owner publishes the text that they had before a rename.
test "dropping a renamed text moves the version on" {
  var before = State {}
  before.renamed.put(("started", "rates"), Edition("Hello"))
  var after = copy before
  expect after.is_same_version(before)
  after.renamed.remove(("started", "rates"))
  expect not after.is_same_version(before)
}

// The rest are about a State that an earlier release saved, which no route can make any more.
const credit_start = Moment.epoch() + 1h
const doubtful = "Tax Credits are paid. Get Tax Credits."

// Its rename was scheduled with every mention replaced, and nobody asked.
fn scheduled_unasked() -> State {
  var state = State {}
  names = samples.plain_names("Tax Credits", "Universal Credit")
  state.renames.put("r", Rename { names, transition_days: 30, revision: 1, starts: credit_start })
  for (slug, text) in [("doubtful", doubtful), ("safe", "Apply for Tax Credits.")] {
    state.published.put(slug, Edition(text))
    state.renamed.put(("r", slug), Edition(text.replace("Tax Credits", "Universal Credit")))
  }

  state
}

test "a change of number that nobody approved is found, until its rename starts" {
  state = scheduled_unasked()
  expect site.unapproved(state, site.calendar(state, credit_start - 1ms)) == [("r", "doubtful")]
  expect site.unapproved(state, site.calendar(state, credit_start)) == []
}

test "a waiting rename leaves a document alone until its last mention is settled" {
  var state = scheduled_unasked(), decided = Choices()
  waiting = site.calendar(state, credit_start - 1ms)
  ids = surveys.decidable_ids(doubtful, site.target(state, waiting, "r"))

  decided[ids[0]] = :keep
  state.decisions.put(("r", "doubtful"), decided)
  site.refresh(edit state, waiting, "doubtful")
  expect site.edition(state, site.scheduled(state), "doubtful")?.text == doubtful

  decided[ids[1]] = :replace
  state.decisions.put(("r", "doubtful"), decided)
  site.refresh(edit state, waiting, "doubtful")
  expect site.edition(state, site.scheduled(state), "doubtful")?.text
    == "Tax Credits are paid. Get Universal Credit."
  expect site.unapproved(state, waiting) == []
}

test "a waiting rename keeps up with a class that's settled" {
  var state = scheduled_unasked()
  for slug in ["doubtful", "safe"] { add_page(edit state, slug) }
  waiting = site.calendar(state, credit_start - 1ms)
  site.remake(edit state, waiting.now, "doubtful")
  (choice, expected) = each(
    (Choice.replace, "Universal Credit are paid. Get Universal Credit."),
    (Choice.keep, doubtful),
  )

  answer = bulk.Answer { class: :unclear_number, choice }
  bulk.save(edit state, waiting, "r", bulk.plan_for(state, waiting, "r", "olga", answer))
  expect site.edition(state, site.scheduled(state), "doubtful")?.text == expected
}

// Its waiting rename has replaced every "Child Benefit" in this text.
fn scheduled_blindly(text: Str) -> State {
  var state = State {}
  add_rename(edit state, "r", starts: credit_start)
  state.published.put("rates", Edition(text))
  state.renamed.put(("r", "rates"), Edition(text.replace("Child Benefit", "Early Years Support")))
  state
}

test "a waiting text that changed a protected name is found" {
  state = scheduled_blindly("Get Scottish **Child Benefit**, or Child Benefit.")
  expect site.unapproved(state, site.calendar(state, credit_start - 1ms)) == [("r", "rates")]
}

test "an out-of-date text is made again, or is dropped if it's unsettled or too long" {
  (text, expected) = each(
    ("Get Scottish **Child Benefit**, or CB.", "Get Scottish **Child Benefit**, or EYS."),
    ("Get Welsh **Child Benefit**, or CB.", "Get Welsh **Child Benefit**, or CB."),
    ("Get Child Benefit{", CB".repeat(12_000)}", "Get Child Benefit{", CB".repeat(12_000)}"),
  )

  var state = scheduled_blindly(text)
  site.remake(edit state, credit_start - 1ms, "rates")
  expect site.edition(state, site.scheduled(state), "rates")?.text == expected
  expect site.unapproved(state, site.calendar(state, credit_start - 1ms)) == []
}

test "a waiting text stays if it's right, or if its rename has started" {
  state = scheduled_blindly("Get Child Benefit, or Child *Benefit*.")
  expect site.unapproved(state, site.calendar(state, credit_start - 1ms)) == []

  var started = scheduled_blindly("Get Scottish **Child Benefit**.")
  site.remake(edit started, credit_start, "rates")
  expect started.renamed.has(("r", "rates"))
}

const rates = ("r", "rates")

fn hashed(text: Str) -> Text { codec.hex(sha256.sha256(text)[..10]) }

// What the earlier releases called the mention that starts at this token of a paragraph.
fn former_id(paragraph: Str, at: Int, heading: Str? = none) -> Text {
  names = hashed("[Child Benefit][CB][false][Early Years Support][EYS][false]")
  "{hashed("{names} {heading.map(hashed) else ""} {paragraph}")}-{at}"
}

test "the former ids here are the ones that were saved" {
  expect former_id("Get CB", 1, "One") == "92339d582c2e9123123d-1"
}

// Its rename is waiting to start.
fn saved(public: Str, draft: Body? = none) -> State {
  var state = State {}
  add_rename(edit state, "r", starts: credit_start)
  state.documents.put("rates", Document { kind: :page, owner: "olga", draft })
  state.published.put("rates", Edition(public))
  state
}

// Another rename has started, and made this of the page.
fn rename_before(edit state: State, id: Str, text: Str, starts: Moment = Moment.epoch()) {
  names = samples.plain_names("Ireland", "Eire")
  state.renames.put(id, Rename { names, transition_days: 1, revision: 1, starts })
  state.renamed.put((id, "rates"), Edition(text))
}

// Starts this release on it, and then publishes these texts.
fn upgraded(before: State, later_texts: [Str] = [], now: Moment = credit_start - 1ms) -> State {
  var state = copy before, tx = saved_state.fake_tx("", now)
  expect upgrades.pending(state) == [("r", "rates")]
  upgrades.carry_over(edit state, site.calendar(state, now), "r", "rates")
  expect upgrades.pending(state) == []
  saved_state.run_rules(before, state, edit tx)
  expect tx.broken_rule is none

  for (_, slug) in site.unapproved(state, site.calendar(state, now)) {
    site.remake(edit state, now, slug)
  }

  for text in later_texts { site.publish(edit state, now, "rates", Edition(text)) }
  state
}

fn tracked_in_public(state: State) -> Tracked {
  started = site.calendar(state, credit_start - 1ms).started
  ledgers.for_public(state, started, "r", "rates", samples.benefit_names())
}

// What the rename does to each mention in the public text.
fn outcomes(state: State) -> Text {
  started = site.calendar(state, credit_start - 1ms).started
  target = mentions.Target(samples.benefit_names())
  dossier = dossiers.of_public(state, started, "r", "rates", target) else return ""
  dossier.review(target).findings.map(it => "{it.outcome()}").join(" ")
}

const claiming = "Apply for Child Benefit online."
const england = "## England\n### How to claim\n{claiming}\n"
const scotland = "## Scotland\n### How to claim\n{claiming}\n"
const asking = "## Questions\nAsk about Child Benefit.\n"

table Decision | outcome: Str    | is_guarded: Bool {
  keep         | "kept"          | true
  name_only    | "name_replaced" | false
  wording      | "reworded"      | true
}

// Saves a decision about `claiming`, which so many paragraphs shared.
fn decide(edit state: State, decision: Decision, copies: Int, in_draft: Bool = false) {
  id = former_id(claiming, 2, "How to claim")
  var tracked = Tracked {}
  match decision {
    :name_only => return state.decisions.put(rates, Map.of_pairs([(id, Choice.replace_name_only)]))
    :keep => {
      state.decisions.put(rates, Map.of_pairs([(copy id, Choice.keep)]))
      tracked.keeps[id] = copies
    }
    :wording => tracked.wordings.push(wordings.Wording {
      paragraph: mention_ids.paragraph_of(id),
      text: "Ask your council.",
      written_for: wordings.Basis { copies },
    })
  }

  state.ledgers.put(
    rates,
    if in_draft { Ledger { draft: tracked } } else { Ledger { public: tracked } },
  )
}

test "a saved decision holds, and from then on reaches just its own section" {
  decision = each(Decision.all)
  var state = saved("{england}\n{claiming}\n{asking}")
  decide(edit state, decision, copies: 2)
  held = "{decision.outcome} {decision.outcome}"
  expect outcomes(upgraded(state)) == "{held} replaced"
  expect outcomes(upgraded(state, ["{england}\n{claiming}\n{scotland}"])) == "{held} replaced"
  expect outcomes(upgraded(state, [england.replace("England", "Wales")]))
    == if decision.is_guarded { "unsettled" } else { "replaced" }
}

test "a saved decision lapses if it covered paragraphs that no longer share" {
  decision = each(Decision.all)
  (public, draft) = each<(Text, Str?)>(
    ("{england}{scotland}{asking}", none),
    ("{england}- {claiming}\n{asking}", none),
    ("{england}{asking}{asking}", scotland),
  )

  var state = saved(public, draft.map(text => copy text))
  decide(edit state, decision, copies: public.count(claiming))
  expect outcomes(upgraded(state)).words().list()
    == List.filled(3, if decision.is_guarded { "unsettled" } else { "replaced" })
}

test "a decision that was saved for a draft holds or lapses only once that's published" {
  decision = each(Decision.keep, Decision.wording)
  (draft, expected) = each((england, decision.outcome), (england + scotland, "unsettled unsettled"))
  var state = saved(asking, draft)
  decide(edit state, decision, copies: draft.count(claiming), in_draft: true)
  expect outcomes(upgraded(state)) == "replaced"
  expect outcomes(upgraded(state, [draft])) == expected
}

test "a saved decision holds though another rename had changed a higher heading" {
  decision = each(Decision.all)
  var state = saved("# Ireland\n{england}")
  decide(edit state, decision, copies: 1)
  rename_before(edit state, "q", "# Eire\n{england}")
  expect outcomes(upgraded(state)) == decision.outcome
}

test "a lapse that another rename had caused is remembered, though the words came back" {
  (decision, expected) =
    each((Decision.keep, "kept unsettled"), (Decision.wording, "unsettled unsettled"))
  var state = saved(england + asking)
  decide(edit state, decision, copies: 1)
  rename_before(edit state, "p", asking, starts: Moment.epoch() - 1h)
  rename_before(edit state, "q", england + asking)
  expect outcomes(upgraded(state)) == expected
}

test "a waiting text is dropped if a wording that it has no longer holds" {
  var state = saved(england + scotland)
  decide(edit state, :wording, copies: 2)
  state.renamed.put(rates, Edition((england + scotland).replace(claiming, "Ask your council.")))
  expect not upgraded(state).renamed.has(rates)
}

test "after the start, a saved keep still lets a draft through, unless a wording had replaced it" {
  is_reworded = each(false, true)
  (public, draft) = each<(Str, Str?)>((asking, england), (england, none))
  var state = saved(public, draft.map(text => copy text))
  state.renamed.put(rates, Edition("Ask your council."))
  decide(edit state, :keep, copies: 1)
  if is_reworded { decide(edit state, :wording, copies: 1) }
  after = upgraded(state, now: credit_start)
  expect drafts.count_problems(after, site.calendar(after, credit_start), "rates", england)
    == if is_reworded { 1 } else { 0 }
  expect site.edition(after, site.scheduled(after), "rates")?.text == "Ask your council."
}

const ireland = "Ireland has Child Benefit too. See [this](/child-benefit)."
const abroad = "{ireland}\n\nGet Child Benefit."

fn first_id(text: Str) -> Text { former_id(text.cut('\n').0, 2) }

// Olga has kept the mention with this id, in a release that had no record of keeps.
fn kept_unrecorded(mention_id: Str, draft: Body? = none) -> State {
  var state = saved(abroad, draft)
  state.decisions.put(rates, Map.of_pairs([(copy mention_id, :keep)]))
  state
}

fn has_lapsed(state: State, later_texts: [Str] = []) -> Bool {
  tracked_in_public(upgraded(state, later_texts)).has_lapsed
}

test "a saved keep lapses like any other, and may have already" {
  edited = abroad.replace("too", "as well")
  expect not has_lapsed(kept_unrecorded(first_id(abroad)))
  expect has_lapsed(kept_unrecorded(first_id(abroad)), [edited])
  expect has_lapsed(kept_unrecorded(first_id(edited)))
  expect not has_lapsed(kept_unrecorded(first_id(edited), draft: edited))
  expect not has_lapsed(kept_unrecorded(first_id(edited), draft: edited), [edited])
  expect has_lapsed(kept_unrecorded(first_id(edited), draft: edited), [abroad])
}

test "a saved keep on a link's target never lapses" {
  // "child" is the 13th token of its paragraph.
  state = kept_unrecorded(former_id(ireland, 12))
  expect not has_lapsed(state) and not has_lapsed(state, ["Get Child Benefit."])
}

test "a saved keep has lapsed if a rename changed its words, even if the draft still has them" {
  var state = kept_unrecorded(first_id(abroad), draft: abroad)
  rename_before(edit state, "q", abroad.replace("Ireland", "Eire"))
  expect has_lapsed(state)
}

test "a waiting text that replaced a mention after its keep had lapsed is dropped" {
  var state = kept_unrecorded(first_id(abroad.replace("too", "as well")))
  state.renamed.put(rates, Edition(abroad.replace("Child Benefit", "Early Years Support")))
  after = upgraded(state)
  expect site.edition(after, site.scheduled(after), "rates")?.text == abroad
}

test "a saved keep on an address never lapses, and a waiting text that changed one is made again" {
  text = "Claim Child Benefit at gov.uk/child-benefit or CB.org"
  var state = saved(text)
  (kept, approved) = (former_id(text, 8), former_id(text, 12))
  state.decisions.put(rates, Map.of_pairs([(copy kept, :keep), (approved, :replace)]))
  state.ledgers.put(rates, Ledger { public: Tracked { keeps: Map.of_pairs([(kept, 1)]) } })
  renamed = text.replace("Child Benefit", "Early Years Support")
  state.renamed.put(rates, Edition(renamed.replace("CB", "EYS")))
  after = upgraded(state)
  expect site.edition(after, site.scheduled(after), "rates")?.text == renamed
}
