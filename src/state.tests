// These tests break each rule in `State.rules` on purpose. The routes never do, so nothing else
// would notice if a rule were weakened.
import ./bulk
import ./keeps
import ./reviews
import ./samples
import ./site
import ./wordings

// Returns whether the rules let a member make this edit, starting from a State in which Olga owns
// one page, one rename has started, and a keep of hers has lapsed in another.
fn is_allowed(user_id: Str, role: roles.Role, make_edit: fn(edit State)) -> Bool {
  var before = State {}
  add_page(edit before, "rates")
  add_rename(edit before, "started", starts: Moment.epoch() - 1h)
  add_rename(edit before, "lapsed")
  before.keeps.put(("lapsed", "rates"), Keeps { public: reviews.Kept { has_lapsed: true } })
  var after = copy before, tx = saved_state.fake_tx(user_id, Moment.epoch(), role: role.rank)
  make_edit(edit after)
  saved_state.run_rules(before, after, edit tx)
  tx.broken_rule is none
}

fn add_page(edit state: State, slug: Str) {
  state.documents.put(slug, Document { kind: :page, owner: "olga", draft: "Hello" })
}

test "only an editor adds a document" {
  expect is_allowed("ed", :editor, state => add_page(edit state, "new"))
  expect not is_allowed("olga", :owner, state => add_page(edit state, "new"))
}

test "there are at most 2,000 documents" {
  expect is_allowed("ed", :editor, state => for i in 1..2_000 { add_page(edit state, "{i}") })
  expect not is_allowed("ed", :editor, state => for i in 1..2_001 { add_page(edit state, "{i}") })
}

fn set_owner(edit state: State, owner: Str) {
  _ = state.documents.update("rates", row => { row.owner = owner })
}

test "only a publisher gives a document another owner, or removes it" {
  expect is_allowed("pat", :publisher, state => set_owner(edit state, "ed"))
  expect not is_allowed("ed", :editor, state => set_owner(edit state, "ed"))
  expect not is_allowed("olga", :owner, state => state.documents.remove("rates"))
}

fn redraft(edit state: State) {
  _ = state.documents.update("rates", row => { row.draft = "New" })
}

test "only its owner or an editor changes a document" {
  expect is_allowed("olga", :owner, redraft) and is_allowed("ed", :editor, redraft)
  expect not is_allowed("omar", :owner, redraft)
}

fn publish(edit state: State, text: Str) { state.published.put("rates", Edition(text)) }

test "only its owner or a publisher publishes a document" {
  expect is_allowed("olga", :owner, state => publish(edit state, "Hello"))
  expect is_allowed("pat", :publisher, state => publish(edit state, "Hello"))
  expect not is_allowed("ed", :editor, state => publish(edit state, "Hello"))
}

test "a published page includes only published shared text" {
  expect not is_allowed("olga", :owner, state => publish(edit state, "[include missing]"))
  expect not is_allowed("olga", :owner, state => publish(edit state, "[include rates]"))
}

fn add_rename(edit state: State, id: Str, starts: Moment? = none) {
  names = samples.benefit_names()
  state.renames.put(id, Rename { names, transition_days: 30, revision: 1, starts })
}

test "only an editor changes a rename" {
  expect is_allowed("ed", :editor, state => add_rename(edit state, "new"))
  expect not is_allowed("olga", :owner, state => add_rename(edit state, "new"))
}

test "there are at most 100 renames" {
  expect is_allowed("ed", :editor, state => for i in 2..100 { add_rename(edit state, "{i}") })
  expect not is_allowed("ed", :editor, state => for i in 2..101 { add_rename(edit state, "{i}") })
}

fn settle(edit state: State) {
  state.decisions.put(("r", "rates"), Map.of_pairs([("m", :keep)]))
}

test "only a document's owner settles its mentions" {
  expect is_allowed("olga", :owner, settle)
  expect not is_allowed("ada", :admin, settle)
}

fn reword(edit state: State) {
  kept = reviews.Kept { wordings: [wordings.Wording { paragraph: "p", text: "Hi" }] }
  state.keeps.put(("r", "rates"), each(Keeps { public: kept }, Keeps { draft: kept }))
}

test "only a document's owner gives a wording" {
  expect is_allowed("olga", :owner, reword)
  expect not is_allowed("ada", :admin, reword)
}

test "a keep that has lapsed is remembered until its rename starts" {
  key = ("lapsed", "rates")
  expect not is_allowed("olga", :owner, state => state.keeps.put(key, Keeps {}))
  expect not is_allowed("ada", :admin, state => state.keeps.remove(key))
  expect is_allowed("ed", :editor, state => {
    state.renames.remove("lapsed")
    state.keeps.remove(key)
  })
}

test "only a publisher schedules a rename, and nobody changes one that has started" {
  expect is_allowed("pat", :publisher, state => add_rename(edit state, "new", Moment.epoch()))
  expect not is_allowed("ed", :editor, state => add_rename(edit state, "new", Moment.epoch()))
  expect not is_allowed("ada", :admin, state => add_rename(edit state, "started"))
}

test "renamed text is only saved ahead of its rename's start" {
  key = (each("started", "missing"), "rates")
  expect not is_allowed("ada", :admin, state => state.renamed.put(key, Edition("Hello")))
}

test "the last start is one that has come" {
  expect not is_allowed("ada", :admin, state => state.last_start += each(1ms, -1ms))
}

// That's all that changes when an owner publishes the text that they had before a rename.
test "dropping a renamed text moves the version on" {
  var before = State {}
  before.renamed.put(("started", "rates"), Edition("Hello"))
  var after = copy before
  expect after.is_same_version(before)
  after.renamed.remove(("started", "rates"))
  expect not after.is_same_version(before)
}

// The rest are about a State that an earlier release saved, which no route can make any more.
const credit_start = Moment.epoch() + 1h
const doubtful = "Tax Credits are paid. Get Tax Credits."

// Its rename was scheduled with every mention replaced, and nobody asked.
fn scheduled_unasked() -> State {
  var state = State {}
  names = samples.plain_names("Tax Credits", "Universal Credit")
  state.renames.put("r", Rename { names, transition_days: 30, revision: 1, starts: credit_start })
  for (slug, text) in [("doubtful", doubtful), ("safe", "Apply for Tax Credits.")] {
    state.published.put(slug, Edition(text))
    state.renamed.put(("r", slug), Edition(text.replace("Tax Credits", "Universal Credit")))
  }

  state
}

test "a change of number that nobody approved is found, until its rename starts" {
  state = scheduled_unasked()
  expect site.unapproved(state, site.calendar(state, credit_start - 1ms)) == [("r", "doubtful")]
  expect site.unapproved(state, site.calendar(state, credit_start)) == []
}

test "a waiting rename leaves a document alone until its last mention is settled" {
  var state = scheduled_unasked(), decided = reviews.Choices()
  waiting = site.calendar(state, credit_start - 1ms)
  ids = reviews.decidable_ids(doubtful, site.target(state, waiting, "r"))

  decided[ids[0]] = :keep
  state.decisions.put(("r", "doubtful"), decided)
  site.refresh(edit state, waiting, "doubtful")
  expect site.edition(state, site.scheduled(state), "doubtful")?.text == doubtful

  decided[ids[1]] = :replace
  state.decisions.put(("r", "doubtful"), decided)
  site.refresh(edit state, waiting, "doubtful")
  expect site.edition(state, site.scheduled(state), "doubtful")?.text
    == "Tax Credits are paid. Get Universal Credit."
  expect site.unapproved(state, waiting) == []
}

test "a waiting rename keeps up with a class that's settled" {
  var state = scheduled_unasked()
  for slug in ["doubtful", "safe"] { add_page(edit state, slug) }
  waiting = site.calendar(state, credit_start - 1ms)
  site.remake(edit state, waiting.now, "doubtful")
  (choice, expected) = each(
    (reviews.Choice.replace, "Universal Credit are paid. Get Universal Credit."),
    (reviews.Choice.keep, doubtful),
  )

  answer = bulk.Answer { class: :unclear_number, choice }
  bulk.save(edit state, waiting, "r", bulk.plan_for(state, waiting, "r", "olga", answer))
  expect site.edition(state, site.scheduled(state), "doubtful")?.text == expected
}

// Its waiting rename has replaced every "Child Benefit" in this text.
fn scheduled_blindly(text: Str) -> State {
  var state = State {}
  add_rename(edit state, "r", starts: credit_start)
  state.published.put("rates", Edition(text))
  state.renamed.put(("r", "rates"), Edition(text.replace("Child Benefit", "Early Years Support")))
  state
}

test "a waiting text that changed a protected name is found" {
  state = scheduled_blindly("Get Scottish **Child Benefit**, or Child Benefit.")
  expect site.unapproved(state, site.calendar(state, credit_start - 1ms)) == [("r", "rates")]
}

test "an out-of-date text is made again, or is dropped if it's unsettled or too long" {
  (text, expected) = each(
    ("Get Scottish **Child Benefit**, or CB.", "Get Scottish **Child Benefit**, or EYS."),
    ("Get Welsh **Child Benefit**, or CB.", "Get Welsh **Child Benefit**, or CB."),
    ("Get Child Benefit{", CB".repeat(12_000)}", "Get Child Benefit{", CB".repeat(12_000)}"),
  )

  var state = scheduled_blindly(text)
  site.remake(edit state, credit_start - 1ms, "rates")
  expect site.edition(state, site.scheduled(state), "rates")?.text == expected
  expect site.unapproved(state, site.calendar(state, credit_start - 1ms)) == []
}

test "a waiting text stays if it's right, or if its rename has started" {
  state = scheduled_blindly("Get Child Benefit, or Child *Benefit*.")
  expect site.unapproved(state, site.calendar(state, credit_start - 1ms)) == []

  var started = scheduled_blindly("Get Scottish **Child Benefit**.")
  site.remake(edit started, credit_start, "rates")
  expect started.renamed.has(("r", "rates"))
}

const abroad = "Ireland has Child Benefit too. See [this](/child-benefit).\n\nGet Child Benefit."

fn first_id(text: Str) -> Text { reviews.ids_in(text, samples.benefit_names())[0] }

// Its rename is waiting, and Olga has kept the mention with this id. It has no record of that.
fn kept_unrecorded(mention_id: Str, draft: Body? = none) -> State {
  var state = State {}
  add_rename(edit state, "r", starts: credit_start)
  state.documents.put("rates", Document { kind: :page, owner: "olga", draft })
  state.published.put("rates", Edition(abroad))
  state.decisions.put(("r", "rates"), Map.of_pairs([(copy mention_id, :keep)]))
  state
}

// Records Olga's keep, publishes these texts, and says whether it has lapsed.
fn has_lapsed(saved: State, later_texts: [Str] = []) -> Bool {
  var state = copy saved
  now = credit_start - 1ms
  expect keeps.unrecorded(state, now) == [("r", "rates")]
  waiting = site.calendar(state, now)
  keeps.record_saved(edit state, waiting, "r", "rates")
  expect keeps.unrecorded(state, now) == []
  for text in later_texts { site.publish(edit state, now, "rates", Edition(text)) }
  keeps.for_public(state, waiting.started, "r", "rates", samples.benefit_names()).has_lapsed
}

test "a saved keep lapses like any other, and may have already" {
  edited = abroad.replace("too", "as well")
  expect not has_lapsed(kept_unrecorded(first_id(abroad)))
  expect has_lapsed(kept_unrecorded(first_id(abroad)), [edited])
  expect has_lapsed(kept_unrecorded(first_id(edited)))
  expect not has_lapsed(kept_unrecorded(first_id(edited), draft: edited))
  expect not has_lapsed(kept_unrecorded(first_id(edited), draft: edited), [edited])
  expect has_lapsed(kept_unrecorded(first_id(edited), draft: edited), [abroad])
}

test "a saved keep on a link's target never lapses" {
  // "child" is the 13th token of its paragraph.
  state = kept_unrecorded("{first_id(abroad).cut('-').0}-12")
  expect not has_lapsed(state) and not has_lapsed(state, ["Get Child Benefit."])
}

test "a saved keep has lapsed if a rename changed its words, even if the draft still has them" {
  var state = kept_unrecorded(first_id(abroad), draft: abroad)
  names = samples.plain_names("Ireland", "Eire")
  state.renames.put("q", Rename { names, transition_days: 1, revision: 1, starts: Moment.epoch() })
  state.renamed.put(("q", "rates"), Edition(abroad.replace("Ireland", "Eire")))
  expect has_lapsed(state)
}

test "a waiting text that replaced a mention after its keep had lapsed is dropped" {
  var state = kept_unrecorded(first_id(abroad.replace("too", "as well")))
  state.renamed.put(("r", "rates"), Edition(abroad.replace("Child Benefit", "Early Years Support")))
  waiting = site.calendar(state, credit_start - 1ms)
  keeps.record_saved(edit state, waiting, "r", "rates")
  expect site.unapproved(state, waiting) == [("r", "rates")]
  site.remake(edit state, waiting.now, "rates")
  expect site.edition(state, site.scheduled(state), "rates")?.text == abroad
}
