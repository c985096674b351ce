// The site's text at one moment.
//
// Scheduling a rename saves the renamed text of each document beside the published one. Which of
// them is read depends only on the time, so every page switches at once, even after an outage.
import error
import ./dossiers
import ./editions { Edition }
import ./ledgers
import ./mentions { Target }
import ./names { Name, Names }
import ./reviews { Review }
import ./stages { Rename }
import ./state { max_text_bytes, State }

pub data Scheduled { id: Text, rename: Rename }

pub fn is_among(entries: [Scheduled], id: Str) -> Bool { entries.any(entry => entry.id == id) }

// `started` is in the order that they started.
pub type Calendar {
  pub readonly now: Moment,
  pub readonly started: List<Scheduled>,
  pub readonly waiting: Scheduled?,
}
  claim if @waiting is some(next) { not is_among(@started, next.id) }

pub fn calendar(state: State, clock: Moment) -> Calendar {
  claim result.now == state.time(clock)
  claim every entry in result.started {
    entry.rename.starts is some(starts) and starts <= state.time(clock)
  }

  // Each rename that has started is listed, and just once.
  claim every entry in result.started { state.renames.row(entry.id) == entry.rename }
  claim every id: Text {
    if has_started(state.renames.row(id), result.now) {
      any entry in result.started { entry.id == id }
    }
  }

  claim are_distinct(result.started)
  claim every at in 1..result.started.size {
    result.started[at - 1].rename.starts is some(earlier)
      and result.started[at].rename.starts is some(starts)
      and earlier <= starts
  }

  claim if result.waiting is some(next) {
    state.renames.row(next.id) == next.rename
      and next.rename.starts is some(starts)
      and result.now < starts
  }

  now = state.time(clock)
  later = state.renames.all().to_list().filter(row => row.1.stage(now) is :scheduled)
  Calendar {
    now,
    started: in_start_order(started_by(state, now)),
    waiting: in_start_order(later.map(((id, rename)) => Scheduled { id, rename })).first(),
  }
}

pub spec fn has_started(row: Rename?, now: Moment) -> Bool {
  row?.starts is some(starts) and starts <= now
}

// These are in the order of their ids.
pub fn started_by(state: State, now: Moment) -> List<Scheduled> {
  claim every entry in result {
    state.renames.row(entry.id) == entry.rename and has_started(entry.rename, now)
  }

  claim every id: Text {
    if has_started(state.renames.row(id), now) {
      any entry in result { entry.id == id }
    }
  }

  claim every later in 0..result.size {
    every at in 0..later { result[at].id < result[later].id }
  }

  var found = List<Scheduled>()
  rows = state.renames.all().to_list()
  for done, (id, rename) in rows {
    invariant every at in 0..done {
      if has_started(rows[at].1, now) {
        any entry in found { entry.id == rows[at].0 }
      }
    }

    invariant every entry in found {
      every at in done..rows.size { entry.id < rows[at].0 }
    }

    if rename.has_started(now) { found.push(Scheduled { id, rename }) }
  }

  found
}

pub spec fn are_distinct(entries: [Scheduled]) -> Bool {
  every later in 0..entries.size {
    every at in 0..later { entries[at].id != entries[later].id }
  }
}

fn in_start_order(entries: [Scheduled]) -> List<Scheduled> {
  entries.sorted_by(entry => entry.rename.starts else Moment.epoch())
}

pub fn Calendar.in_transition(self) -> List<Scheduled> {
  claim every entry in result {
    @started.has(entry) and entry.rename.stage(@now) is :transition
  }

  claim every entry in @started {
    result.has(entry) or entry.rename.stage(@now) is not :transition
  }

  claim if are_distinct(@started) { are_distinct(result) }

  @started.filter(entry => entry.rename.stage(@now) is :transition)
}

// The old and new names of the renames that have started.
pub fn Calendar.known_names(self) -> List<Text> {
  @started.flat_map(entry => [entry.rename.names.old_name.full, entry.rename.names.new_name.full])
}

// Whether a rename rewrote this document, or shared text that it includes.
pub spec fn has_rewritten(state: State, started: [Scheduled], id: Text, slug: Str) -> Bool {
  state.renamed.row((id, slug)) is not none
    or (latest(state, started, slug) is some(found)
      and any included in found.includes { state.renamed.row((id, included)) is not none })
}

// A document's text from the last of these renames that rewrote it, or else as it was published.
pub spec fn latest(state: State, renames: [Scheduled], slug: Str) -> Edition? {
  last = renames.last() else return state.published.row(slug)
  state.renamed.row((last.id, slug)) else latest(state, renames[..renames.size - 1], slug)
}

// Every rename that has a start, in that order.
pub fn scheduled(state: State) -> List<Scheduled> {
  claim every entry in result { state.renames.row(entry.id)?.starts is not none }

  rows = state.renames.all().to_list().filter(row => row.1.starts is not none)
  in_start_order(rows.map(((id, rename)) => Scheduled { id, rename }))
}

// A document's text once these renames have been made, or none if it has never been published.
pub fn edition(state: State, renames: [Scheduled], slug: Str) -> Edition? {
  claim identical(result, latest(state, renames, slug))

  for entry in reverse renames {
    if state.renamed.get((entry.id, slug)) is some(renamed) { return renamed }
  }

  state.published.get(slug)
}

pub fn was_rewritten(state: State, id: Str, slug: Str, includes: [Text]) -> Bool {
  state.renamed.has((id, slug)) or includes.any(included => state.renamed.has((id, included)))
}

// What to search for on behalf of this rename. It fails with 404 if there's no such rename.
pub fn target(state: State, calendar: Calendar, id: Str) -> Target {
  claim if succeeds { state.renames.row(id)?.names == result.names }

  names = state.rename(id).names
  started = calendar.started[..]
  position = started.find_where(entry => entry.id == id) else return target_after(started, names)
  Target(names, new_names(started[..position]), new_names(started[position + 1..]))
}

// The same for a rename that hasn't started, and will follow these.
pub fn target_after(earlier: [Scheduled], names: Names) -> Target {
  claim result.names == names

  Target(names, new_names(earlier))
}

// What to look for in a wording for the rename with these names, on behalf of one that starts
// before it. The new name that the wording is to have may be that one's old name.
pub fn retired(earlier: [Scheduled], position: Size, names: Names) -> Target {
  later = new_names(earlier[position + 1..]) + [copy names.new_name]
  Target(earlier[position].rename.names, [], later)
}

fn new_names(entries: [Scheduled]) -> List<Name> { entries.map(it => it.rename.names.new_name) }

pub fn check_not_started(rename: Rename, now: Moment) {
  if rename.has_started(now) {
    fail error.conflict("the rename has started", code: "started")
  }
}

// Why a text can't be renamed yet.
pub type Obstacle = unsettled | too_long

pub fn Obstacle.refusal(self) -> error.Error {
  match self {
    :unsettled => error.conflict("some mentions are still unsettled", code: "unsettled")
    :too_long =>
      error.conflict("a renamed text would be over {max_text_bytes} bytes", code: "too_long")
  }
}

// Returns what a rename makes of the reviewed text, or none if it changes nothing.
pub fn renamed_edition(review: Review) -> Edition? {
  claim if succeeds {
    every finding in review.findings {
      finding.wording is not none
        or (finding.class.handling is not :to_reword
          and (finding.class.handling is not :doubtful or finding.choice is not none))
    }
  }

  claim if succeeds and result is none {
    review.replacements().is_empty() and every it in review.rewordings {
      it.text.value == review.script.source.bytes[it.start..it.end]
    }
  }

  claim if succeeds and result is some(made) { made.text == review.rewritten() }

  if review.count(:unsettled) > 0 { fail Obstacle.unsettled }
  if not review.changes_text() { return none }

  // A long wording that many paragraphs share could be too long even to build.
  if review.rewordings.sum(it => it.text.size) > max_text_bytes { fail Obstacle.too_long }
  rewritten = review.rewritten()
  if rewritten.size > max_text_bytes { fail Obstacle.too_long }
  Edition(rewritten)
}

// Makes this a document's text, in place of all that the renames had made of its last one.
pub fn publish(edit state: State, clock: Moment, slug: Str, text: Edition) {
  claim state.published.differs_only_at(old state.published, slug)
    and identical(state.published.row(slug), some(text))
  claim every id: Text {
    every other: Text {
      state.renamed.row((id, other)) is none
        or identical(state.renamed.row((id, other)), (old state).renamed.row((id, other)))
        or (state.renames.row(id)?.starts is some(starts) and state.time(clock) < starts)
    }
  }

  // No other document loses a text.
  claim every key: (Text, Text) {
    key.1 == slug or identical(state.renamed.row(key), (old state).renamed.row(key))
  }

  dates = calendar(state, clock)
  ledgers.record_publishing(edit state, dates, slug, text.text)
  state.published.put(slug, text)
  for id in state.renames.all().keys() { state.renamed.remove((id, slug)) }
  refresh(edit state, dates, slug)
}

// Call this after a document's text or its owner's decisions have changed, so that the rename that
// is waiting to start keeps up with them. It leaves a document alone while that has an unsettled
// mention.
pub fn refresh(edit state: State, calendar: Calendar, slug: Str) {
  claim if succeeds
      and calendar.waiting is some(next)
      and latest(old state, calendar.started, slug) is some(found) {
    if renamed_edition(
      reviews.review(
        found.text,
        target_after(calendar.started, next.rename.names),
        ledgers.standing_choices(old state, calendar.started, next.id, slug),
        ledgers.for_public(old state, calendar.started, next.id, slug, next.rename.names),
      )
    ) returns made {
      identical(state.renamed.row((next.id, slug)), made)
    }
  }

  // It touches no other text.
  claim if calendar.waiting is some(next) {
    state.renamed.differs_only_at(old state.renamed, (next.id, slug))
  } else {
    identical(state.renamed, old state.renamed)
  }

  Scheduled { id, rename } = calendar.waiting else return
  sought = target_after(calendar.started, rename.names)
  dossier = dossiers.of_public(state, calendar.started, id, slug, sought) else return
  renamed = renamed_edition(dossier.review(sought)) catch e {
    if e is not :unsettled { fail e.refusal() }
    none
  }

  save_renamed(edit state, id, slug, renamed)
}

// With none, the rename leaves this document alone.
pub fn save_renamed(edit state: State, id: Str, slug: Str, renamed: Edition?) {
  match renamed {
    some(changed) => state.renamed.put((id, slug), changed)
    none => state.renamed.remove((id, slug))
  }
}
