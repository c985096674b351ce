// The site's text at one moment.
//
// Scheduling a rename saves the renamed text of each document beside the published one. Which of
// them is read depends only on the time, so every page switches at once, even after an outage.
import error
import ./editions { Edition }
import ./mentions { Target }
import ./reviews
import ./stages { Rename }
import ./state { max_text_bytes, State }

pub data Scheduled { id: Text, rename: Rename }

// `started` is in the order that they started.
pub data Calendar { now: Moment, started: List<Scheduled>, waiting: Scheduled? }

pub fn calendar(state: State, clock: Moment) -> Calendar {
  claim every entry in result.started {
    entry.rename.starts is some(starts) and starts <= state.time(clock)
  }

  now = state.time(clock)
  all = scheduled(state)
  Calendar {
    now,
    started: all.filter(entry => entry.rename.has_started(now)),
    waiting: all.first_where(entry => not entry.rename.has_started(now)),
  }
}

// Every rename that has a start, in that order.
pub fn scheduled(state: State) -> List<Scheduled> {
  state.renames.all()
    .map(row => Scheduled { id: row.key(), rename: row.value() })
    .filter(entry => entry.rename.starts is not none)
    .sorted_by(entry => entry.rename.starts else panic("drafts were left out"))
}

// A document's text once these renames have been made, or none if it has never been published.
pub fn edition(state: State, renames: [Scheduled], slug: Str) -> Edition? {
  for entry in reverse renames {
    if state.renamed.get((entry.id, slug)) is some(renamed) { return renamed }
  }

  state.published.get(slug)
}

// What to search for on behalf of this rename. It fails with 404 if there's no such rename.
pub fn target(state: State, calendar: Calendar, id: Str) -> Target {
  names = state.rename(id).names
  position = calendar.started.find_where(entry => entry.id == id) else return Target(names)
  Target(names, calendar.started[position + 1..].map(entry => entry.rename.names.new_name))
}

// What a document's owner has decided for a rename. Once that has started, any mention that's still
// in the public text is one that they kept, and they aren't asked about those words again.
pub fn choices(
  state: State,
  calendar: Calendar,
  id: Str,
  slug: Str,
  sought: Target,
) -> reviews.Choices {
  var decided = state.choices(id, slug)
  if not calendar.started.any(entry => entry.id == id) { return decided }
  current = edition(state, calendar.started, slug) else return decided
  for mention_id in reviews.decidable_ids(current.text, sought) {
    _ = decided.get_or_insert(mention_id, :keep)
  }

  decided
}

// Why a text can't be renamed yet.
pub type Obstacle = unsettled | too_long

pub fn Obstacle.refusal(self) -> error.Error {
  match self {
    :unsettled => error.conflict("some mentions are still unsettled", code: "unsettled")
    :too_long =>
      error.conflict("a renamed text would be over {max_text_bytes} bytes", code: "too_long")
  }
}

// Returns what a rename makes of this text, or none if it changes nothing.
pub fn renamed_edition(text: Str, sought: Target, decided: reviews.Choices) -> Edition? {
  claim if succeeds {
    every finding in reviews.review(text, sought, decided).findings {
      finding.mention.class.handling is not :to_reword
        and (finding.mention.class.handling is not :doubtful or finding.choice is not none)
    }
  }

  review = reviews.review(text, sought, decided)
  if review.count(:unsettled) > 0 { fail Obstacle.unsettled }
  if review.changes() == 0 { return none }
  rewritten = review.rewritten()
  if rewritten.size > max_text_bytes { fail Obstacle.too_long }
  Edition(rewritten)
}

// Call this after a document's text or its owner's decisions have changed, so that the rename that
// is waiting to start keeps up with them. It leaves a document alone while that has an unsettled
// mention, as one of `unapproved` does.
pub fn refresh(edit state: State, calendar: Calendar, slug: Str) {
  Scheduled { id, rename } = calendar.waiting else return
  current = edition(state, calendar.started, slug) else return
  renamed = renamed_edition(current.text, Target(rename.names), state.choices(id, slug)) catch e {
    if e is not :unsettled { fail e.refusal() }
    none
  }

  match renamed {
    some(changed) => state.renamed.put((id, slug), changed)
    none => state.renamed.remove((id, slug))
  }
}

// The keys of the waiting rename's texts that replace an unsettled mention. There are some only if
// it was scheduled by a release that didn't doubt a change of number.
pub fn unapproved(state: State, calendar: Calendar) -> List<(Text, Text)> {
  Scheduled { id, rename } = calendar.waiting else return []
  if not rename.names.changes_number() { return [] }
  sought = Target(rename.names)
  var keys = List<(Text, Text)>()
  for slug in state.published.all().keys() {
    if not state.renamed.has((id, slug)) { continue }
    current = edition(state, calendar.started, slug) else panic("it's published")
    review = reviews.review(current.text, sought, state.choices(id, slug))
    if review.count(:unsettled) > 0 { keys.push((id, slug)) }
  }

  keys
}
