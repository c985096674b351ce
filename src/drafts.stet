// Checks a draft against the renames that have started, and the one that's waiting to.
import ./reviews { Finding, Outcome, Review }
import ./site { Calendar }
import ./state { max_text_bytes, State }

// Until a rename starts, the old name is still the right one, and the service will replace it. From
// then on the draft itself has to change.
table holds_up(outcome: Outcome, has_started: Bool) -> Bool {
  :kept                       | _     => false
  :unsettled                  | _     => true
  :replaced or :name_replaced | true  => true
  :replaced or :name_replaced | false => false
}

// Calls `report` with each mention that keeps this draft from being published, and its rename's id.
pub fn each_problem(
  state: State,
  calendar: Calendar,
  slug: Str,
  draft: Str,
  report: fn(Str, Review, Finding),
) {
  var entries = copy calendar.started
  if calendar.waiting is some(entry) { entries.push(entry) }
  for entry in entries {
    target = site.target(state, calendar, entry.id)
    review = reviews.review(draft, target, site.choices(state, calendar, entry.id, slug, target))
    for finding in review.findings {
      if holds_up(finding.outcome(), entry.rename.has_started(calendar.now)) {
        report(entry.id, review, finding)
      }
    }
  }
}

pub fn count_problems(state: State, calendar: Calendar, slug: Str, draft: Str) -> Int {
  var count = 0
  each_problem(state, calendar, slug, draft, (_, _, _) => count += 1)
  count
}

// The draft with its old wording replaced, or none if that changes nothing or is too long to save.
pub fn suggestion(state: State, calendar: Calendar, slug: Str, draft: Str) -> Text? {
  var text: Text = draft
  for entry in calendar.started {
    target = site.target(state, calendar, entry.id)
    choices = site.choices(state, calendar, entry.id, slug, target)
    text = reviews.review(text, target, choices).rewritten()
    if text.size > max_text_bytes { return none }
  }

  if text == draft { none } else { text }
}
