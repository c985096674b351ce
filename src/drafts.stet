// Checks a draft against the renames that have started, and the one that's waiting to.
import error
import server/store
import ./dossiers { review_draft }
import ./editions { Edition }
import ./reviews { Finding, Outcome, Review }
import ./site { Calendar, Scheduled }
import ./state { EditionIndexes, max_text_bytes, State }

// Until a rename starts, the old name is still the right one, and the service will replace it. From
// then on the draft itself has to change.
table holds_up(outcome: Outcome, has_started: Bool) -> Bool {
  :kept                                    | _     => false
  :unsettled                               | _     => true
  :replaced or :name_replaced or :reworded | true  => true
  :replaced or :name_replaced or :reworded | false => false
}

// Calls `report` with each mention that keeps this draft from being published, and its rename's id.
pub fn each_problem(
  state: State,
  calendar: Calendar,
  slug: Str,
  draft: Str,
  report: fn(Str, Review, Finding),
) {
  for entry in renames_to_check(calendar) {
    review = review_draft(state, calendar, entry.id, slug, draft)
    for finding in review.findings {
      if holds_up(finding.outcome(), entry.rename.has_started(calendar.now)) {
        report(entry.id, review, finding)
      }
    }
  }
}

// Whether each mention of the old name is marked, protected or kept. An author's own explanation
// can't be kept.
spec fn has_no_old_name(review: Review) -> Bool {
  every finding in review.findings {
    finding.class is :quotation | :history | :protected_name
      or (finding.choice is :keep and finding.class is not :explanation and finding.wording is none)
  }
}

// A draft may be published only if this is 0.
pub fn count_problems(state: State, calendar: Calendar, slug: Str, draft: Str) -> Int {
  claim if succeeds and result == 0 {
    every entry in calendar.started {
      if entry.rename.has_started(calendar.now)
          and review_draft(state, calendar, entry.id, slug, draft) returns review {
        has_no_old_name(review)
      }
    }
  }

  var count = 0
  entries = renames_to_check(calendar)
  for at, entry in entries {
    invariant count >= 0
    invariant count > 0 or every done in 0..at {
      if entries[done].rename.has_started(calendar.now)
          and review_draft(state, calendar, entries[done].id, slug, draft) returns review {
        has_no_old_name(review)
      }
    }

    count += count_holding_up(
      review_draft(state, calendar, entry.id, slug, draft),
      entry.rename.has_started(calendar.now),
    )
  }

  count
}

pub spec fn has_no_problems(state: State, clock: Moment, slug: Str, draft: Str) -> Bool {
  count_problems(state, site.calendar(state, clock), slug, draft) returns 0
}

// Refuses a draft that has any.
pub fn check(state: State, clock: Moment, slug: Str, draft: Str) {
  claim if succeeds { has_no_problems(state, clock, slug, draft) }

  problems = count_problems(state, site.calendar(state, clock), slug, draft)
  if problems > 0 {
    fail error.conflict(
      "mentions of an old name to reword or settle: {problems}",
      code: "old_wording",
    )
  }
}

// Whether each text that a change has published had no problems. Dropping what a started rename
// made of a text counts as publishing it again, since that brings its old name back.
pub spec fn were_all_checked(
  before: State,
  published: store.Table<Text, Edition, store.InMemory, EditionIndexes>,
  renamed: store.Table<(Text, Text), Edition>,
  clock: Moment,
) -> Bool {
  (every slug: Text {
    if published.row(slug) is some(edition)
        and not identical(before.published.row(slug), some(edition)) {
      has_no_problems(before, clock, slug, edition.text)
    }
  })
    and every key: (Text, Text) {
      if before.renamed.row(key) is not none
          and renamed.row(key) is none
          and site.has_started(before.renames.row(key.0), before.time(clock))
          and published.row(key.1) is some(edition) {
        has_no_problems(before, clock, key.1, edition.text)
      }
    }
}

fn count_holding_up(review: Review, has_started: Bool) -> Size {
  claim if has_started { (result == 0) == has_no_old_name(review) }

  review.findings.count(finding => holds_up(finding.outcome(), has_started))
}

fn renames_to_check(calendar: Calendar) -> List<Scheduled> {
  claim every entry in calendar.started { result.has(entry) }

  var entries = copy calendar.started
  if calendar.waiting is some(entry) { entries.push(entry) }
  entries
}

// The draft with its old names replaced, or none if that changes nothing or is too long to save.
pub fn suggestion(state: State, calendar: Calendar, slug: Str, draft: Str) -> Text? {
  var text: Text = draft
  for entry in calendar.started {
    text = review_draft(state, calendar, entry.id, slug, text).rewritten()
    if text.size > max_text_bytes { return none }
  }

  if text == draft { none } else { text }
}
