// The stored data, and the rules that every change to it follows.
import error
import server/saved_state { Tx }
import server/store
import ./choices { Choices }
import ./drafts
import ./editions { Edition }
import ./ledgers { Ledger }
import ./roles
import ./stages { Rename }
import ./upgrades

pub const max_documents = 2_000
pub const max_renames = 100
pub const max_text_bytes = 50_000

const slug_bytes = ascii_set("abcdefghijklmnopqrstuvwxyz0123456789-")

pub type Slug = Text
  where 1 <= it.size <= 100 and it.skip(0, slug_bytes) == it.size,
    "must be 1 to 100 lowercase letters, digits and hyphens"

pub type Body = Text where 1 <= it.size <= max_text_bytes

// The public reads pages. Shared text reaches them only through the pages that include it.
pub type Kind = page | shared_text

// `owner` is a member's id. `revision` goes up with each draft, so that nobody overwrites or
// publishes a draft that they haven't seen.
pub data Document { kind: Kind, owner: Text, revision: Int = 1, draft: Body? }

pub data EditionIndexes { includes: store.Index<Text> }

pub EditionIndexes is store.Indexes<Text, Edition> {
  fn add_keys(edit self, _slug: Text, edition: Edition) {
    for slug in Set.of(edition.includes) { @includes.add(slug) }
  }
}

pub type State {
  pub documents: store.Table<Text, Document> = store.Table(),

  // Each document's last published draft, by slug.
  pub published: store.Table<Text, Edition, store.InMemory, EditionIndexes> = store.Table(),

  pub renames: store.Table<Text, Rename> = store.Table(),

  // What owners have decided, by the rename's id and the document's slug. Some may no longer stand,
  // so read them through `ledgers.standing_choices`.
  pub decisions: store.Table<(Text, Text), Choices> = store.Table(),

  // Their keeps and wordings, and whether any has lapsed, by the same key. There's a row once
  // they've kept a mention or given a wording.
  pub ledgers: store.Table<(Text, Text), Ledger> = store.Table(),

  // What each scheduled rename makes of the documents that it changes, by the same key.
  pub renamed: store.Table<(Text, Text), Edition> = store.Table(),

  // Goes up whenever a published or renamed text, a rename, a decision, a keep or a wording
  // changes.
  pub readonly version: Int = 0,

  // The start of the last rename that a change has seen start.
  last_start: Moment = Moment.epoch(),
}

pub State is store.Tables { ledgers as "keeps" }

pub const database = saved_state.Database<State>.new()

// The time that decides each rename's stage. If the machine's clock is set back, this doesn't go
// back past a start that saved data may rely on.
pub fn State.time(self, clock: Moment) -> Moment { max(clock, @last_start) }

// These two fail with 404 if there's no such row.
pub fn State.document(self, slug: Str) -> Document { error.found(@documents.get(slug)) }

pub fn State.rename(self, id: Str) -> Rename { error.found(@renames.get(id)) }

pub fn State.kind_of(self, slug: Str) -> Kind? { @documents.read(slug, document => document.kind) }

pub fn State.is_public_page(self, slug: Str) -> Bool {
  @published.has(slug) and @kind_of(slug) == :page
}

pub fn State.can_include(self, slug: Str) -> Bool {
  @published.has(slug) and @kind_of(slug) == :shared_text
}

pub fn State.is_included(self, slug: Str) -> Bool {
  @published.count_by(it => it.includes, slug) > 0
}

fn State.is_owner(self, tx: Tx, slug: Str) -> Bool {
  @documents.get(slug) is some(document) and document.owner == tx.user_id
}

// What an owner said in each wording. Anyone's change may move one from a draft to the public text.
fn given_in(row: Ledger?) -> Set<(Text, Text, Bool)> {
  found = row else return Set()
  Set.of(
    (found.public.wordings + found.draft.wordings).map(
      it => (it.paragraph, it.text, it.keeps_old_names)
    )
  )
}

fn State.is_same_version(self, before: State) -> Bool {
  @published.all_changes(before.published, (_, _, _) => false)
    and @renamed.all_changes(before.renamed, (_, _, _) => false)
    and @renames.all_changes(before.renames, (_, _, _) => false)
    and @decisions.all_changes(before.decisions, (_, _, _) => false)
    and @ledgers.all_changes(before.ledgers, (_, _, _) => false)
}

fn State.last_start_by(self, now: Moment) -> Moment {
  claim result == @last_start or @last_start < result <= now

  var last = @last_start
  for rename in @renames.all().values() {
    if rename.starts is some(starts) and last < starts <= now { last = starts }
  }

  last
}

pub State is saved_state.Stored {
  keeps_members = true

  fn add_to_change(before: State, edit after: State, edit tx: Tx) {
    after.last_start = after.last_start_by(tx.now)
    if not after.is_same_version(before) { after.version += 1 }
  }

  fn rules(before: State, after: State, edit tx: Tx) {
    // A new table won't compile until it's listed here.
    State {
      documents,
      published,
      renames,
      decisions,
      ledgers,
      renamed,
      version: _,
      last_start: _,
    } = after

    time = before.time(tx.now)
    is_editor = roles.acts_as(tx, :editor)
    is_publisher = roles.acts_as(tx, :publisher)
    tx.guard_rule(
      "only an editor adds a document",
      documents.all_changes(before.documents, (_, was, _) => was is not none or is_editor),
    )

    tx.guard_rule(
      "only a publisher gives a document another owner, or removes it",
      is_publisher or documents.all_changes(before.documents, (_, was, now) => {
        was is none or was?.owner == now?.owner
      }),
    )

    tx.guard_rule(
      "only its owner or an editor changes a document",
      is_editor or documents.all_old_rows(before.documents, row => row.owner == tx.user_id),
    )

    tx.guard_rule(
      "only its owner or a publisher publishes a document",
      is_publisher
        or published.all_changes(before.published, (slug, _, _) => before.is_owner(tx, slug)),
    )

    includes_are_published = tx.keeps_rule(
      "a published page includes only published shared text",
      published.all_changes(before.published, (slug, _, now) => match now {
        some(edition) => edition.includes.all(included => after.can_include(included))
        none => not after.is_included(slug)
      }),
    )
    proved require includes_are_published

    tx.guard_rule(
      "only an editor changes a rename",
      is_editor or renames.all_changes(before.renames, (_, _, _) => false),
    )

    tx.guard_rule(
      "only a publisher schedules a rename, or changes one that's scheduled",
      is_publisher or renames.all_changes(before.renames, (_, was, now) => {
        was?.starts is none and now?.starts is none
      }),
    )

    started_renames_stay = tx.keeps_rule(
      "a rename that has started never changes",
      renames.all_old_rows(before.renames, rename => not rename.has_started(time)),
    )
    proved require started_renames_stay

    renamed_ahead_of_start = tx.keeps_rule(
      "renamed text is only saved ahead of its rename's start",
      renamed.all_changes(before.renamed, ((id, _), _, now) => {
        now is none or (renames.get(id)?.starts is some(starts) and time <= starts)
      }),
    )
    proved require renamed_ahead_of_start

    // Otherwise `time` could run ahead of the clock, and start a rename early.
    time_has_come = tx.keeps_rule(
      "the last start is one that has come",
      after.last_start == before.last_start or before.last_start < after.last_start <= tx.now,
    )
    proved require time_has_come

    // Decisions go when their rename or their document does. Those that an earlier release saved
    // are given new ids at startup, on nobody's behalf.
    is_nobody = tx.user_id.is_empty()
    settled_by_owner = tx.keeps_rule(
      "only a document's owner settles its mentions",
      decisions.all_changes(before.decisions, ((id, slug), was, now) => {
        before.is_owner(tx, slug)
          or (now is none and not (renames.has(id) and documents.has(slug)))
          or (is_nobody and upgrades.has_former_ids(was))
      }),
    )
    proved require settled_by_owner

    tx.guard_rule(
      "only a document's owner gives a wording",
      ledgers.all_changes(before.ledgers, ((_, slug), was, now) => {
        before.is_owner(tx, slug)
          or given_in(was).has_all(given_in(now))
          or (is_nobody and upgrades.is_carried_over(given_in(was), given_in(now)))
      }),
    )

    tx.guard_rule(
      "a keep that has lapsed is remembered until its rename starts",
      ledgers.all_changes(before.ledgers, ((id, slug), was, now) => {
        was?.public.has_lapsed != true
          or now?.public.has_lapsed == true
          or not (renames.get(id) is some(rename) and not rename.has_started(time))
          or not documents.has(slug)
      }),
    )

    tx.guard_rule(
      "there are at most 100 renames",
      renames.size() <= max_renames,
      message: "There are too many renames.",
    )

    tx.guard_rule(
      "there are at most 2,000 documents",
      documents.size() <= max_documents,
      message: "There are too many documents.",
    )

    // This would take too long to check at each change, so it's only proved.
    if not tx.skips_proof {
      proved require drafts.were_all_checked(before, published, renamed, tx.now)
    }
  }
}
