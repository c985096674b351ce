// These tests break each rule in `State.rules` on purpose. The routes never do, so nothing else
// would notice if a rule were weakened.
import ./choices { Choices }
import ./ledgers { Tracked }
import ./samples
import ./wordings

// Returns whether the rules let a member make this edit, starting from a State in which Olga owns
// one page, one rename has started, and a keep of hers has lapsed in another.
fn is_allowed(user_id: Str, role: roles.Role, make_edit: fn(edit State)) -> Bool {
  var before = State {}
  add_page(edit before, "rates")
  add_rename(edit before, "started", starts: Moment.epoch() - 1h)
  add_rename(edit before, "lapsed")
  before.ledgers.put(("lapsed", "rates"), Ledger { public: Tracked { has_lapsed: true } })
  before.decisions.put(("former", "rates"), Map.of_pairs([("0a-1", :keep)]))
  before.decisions.put(("recent", "rates"), Map.of_pairs([("p0a-1", :keep)]))
  before.ledgers.put(("former", "rates"), worded("0a", "Hi"))
  before.ledgers.put(("recent", "rates"), worded("p0a", "Hi"))
  var after = copy before, tx = saved_state.fake_tx(user_id, Moment.epoch(), role: role.rank)
  make_edit(edit after)
  saved_state.run_rules(before, after, edit tx)
  tx.broken_rule is none
}

// Only this module can build one.
pub fn empty_state() -> State { State {} }

pub fn add_page(edit state: State, slug: Str) {
  state.documents.put(slug, Document { kind: :page, owner: "olga", draft: "Hello" })
}

test "only an editor adds a document" {
  expect is_allowed("ed", :editor, state => add_page(edit state, "new"))
  expect not is_allowed("olga", :owner, state => add_page(edit state, "new"))
}

test "there are at most 2,000 documents" {
  expect is_allowed("ed", :editor, state => for i in 1..2_000 { add_page(edit state, "{i}") })
  expect not is_allowed("ed", :editor, state => for i in 1..2_001 { add_page(edit state, "{i}") })
}

fn set_owner(edit state: State, owner: Str) {
  _ = state.documents.update("rates", row => { row.owner = owner })
}

test "only a publisher gives a document another owner, or removes it" {
  expect is_allowed("pat", :publisher, state => set_owner(edit state, "ed"))
  expect not is_allowed("ed", :editor, state => set_owner(edit state, "ed"))
  expect not is_allowed("olga", :owner, state => state.documents.remove("rates"))
}

fn redraft(edit state: State) {
  _ = state.documents.update("rates", row => { row.draft = "New" })
}

test "only its owner or an editor changes a document" {
  expect is_allowed("olga", :owner, redraft) and is_allowed("ed", :editor, redraft)
  expect not is_allowed("omar", :owner, redraft)
}

fn publish(edit state: State, text: Str) { state.published.put("rates", Edition(text)) }

test "only its owner or a publisher publishes a document" {
  expect is_allowed("olga", :owner, state => publish(edit state, "Hello"))
  expect is_allowed("pat", :publisher, state => publish(edit state, "Hello"))
  expect not is_allowed("ed", :editor, state => publish(edit state, "Hello"))
}

test "a published page includes only published shared text" {
  expect not is_allowed("olga", :owner, state => publish(edit state, "[include missing]"))
  expect not is_allowed("olga", :owner, state => publish(edit state, "[include rates]"))
}

pub fn add_rename(edit state: State, id: Str, starts: Moment? = none) {
  names = samples.benefit_names()
  state.renames.put(id, Rename { names, transition_days: 30, revision: 1, starts })
}

test "only an editor changes a rename" {
  expect is_allowed("ed", :editor, state => add_rename(edit state, "new"))
  expect not is_allowed("olga", :owner, state => add_rename(edit state, "new"))
}

test "there are at most 100 renames" {
  expect is_allowed("ed", :editor, state => for i in 2..100 { add_rename(edit state, "{i}") })
  expect not is_allowed("ed", :editor, state => for i in 2..101 { add_rename(edit state, "{i}") })
}

fn settle(edit state: State) {
  state.decisions.put(("r", "rates"), Map.of_pairs([("m", :keep)]))
}

test "only a document's owner settles its mentions" {
  expect is_allowed("olga", :owner, settle)
  expect not is_allowed("ada", :admin, settle)
}

fn reword(edit state: State) {
  tracked = Tracked { wordings: [wordings.Wording { paragraph: "p", text: "Hi" }] }
  state.ledgers.put(("r", "rates"), each(Ledger { public: tracked }, Ledger { draft: tracked }))
}

test "only a document's owner gives a wording" {
  expect is_allowed("olga", :owner, reword)
  expect not is_allowed("ada", :admin, reword)
}

fn worded(paragraph: Str, text: Str) -> Ledger {
  Ledger { public: Tracked { wordings: [wordings.Wording { paragraph, text }] } }
}

test "only startup gives decisions new ids, and only those that an earlier release saved" {
  (user_id, id) = (each("", "ada"), each("former", "recent"))
  is_upgrade = user_id == "" and id == "former"
  key = (id, "rates")
  choices: Choices = Map.of_pairs([("p0b-1", :keep)])
  expect is_allowed(user_id, :admin, state => state.decisions.put(key, choices)) == is_upgrade
  expect is_allowed(user_id, :admin, state => state.ledgers.put(key, worded("p0b", "Hi")))
    == is_upgrade
  expect not is_allowed(user_id, :admin, state => state.ledgers.put(key, worded("p0b", "Bye")))
}

test "a keep that has lapsed is remembered until its rename starts" {
  key = ("lapsed", "rates")
  expect not is_allowed("olga", :owner, state => state.ledgers.put(key, Ledger {}))
  expect not is_allowed("ada", :admin, state => state.ledgers.remove(key))
  expect is_allowed("ed", :editor, state => {
    state.renames.remove("lapsed")
    state.ledgers.remove(key)
  })
}

test "only a publisher schedules a rename, and nobody changes one that has started" {
  expect is_allowed("pat", :publisher, state => add_rename(edit state, "new", Moment.epoch()))
  expect not is_allowed("ed", :editor, state => add_rename(edit state, "new", Moment.epoch()))
  expect not is_allowed("ada", :admin, state => add_rename(edit state, "started"))
}

test "renamed text is only saved ahead of its rename's start" {
  key = (each("started", "missing"), "rates")
  expect not is_allowed("ada", :admin, state => state.renamed.put(key, Edition("Hello")))
}

test "the last start is one that has come" {
  expect not is_allowed("ada", :admin, state => state.last_start += each(1ms, -1ms))
}

// That's all that changes when an owner publishes the text that they had before a rename.
test "dropping a renamed text moves the version on" {
  var before = State {}
  before.renamed.put(("started", "rates"), Edition("Hello"))
  var after = copy before
  expect after.is_same_version(before)
  after.renamed.remove(("started", "rates"))
  expect not after.is_same_version(before)
}
