// Puts a page together for its readers.
import error
import json { Json }
import ./editions { Edition }
import ./explanations { Transition }
import ./markup
import ./mentions { Target }
import ./reviews
import ./site { Calendar, Scheduled }
import ./state { State }

pub data Page { slug: Text, title: Text?, text: Text }
pub Page is Json { writes_null = true }

// Returns the page as it's read at that time. It fails with 404 unless it's a published page.
pub fn page_at(state: State, slug: Str, clock: Moment) -> Page {
  if state.document(slug).kind is not :page { fail error.not_found() }
  Calendar { now, started, .. } = site.calendar(state, clock)
  edition = error.found(site.edition(state, started, slug))
  text = expand(edition.text, included => {
    (site.edition(state, started, included) else panic("included text is published")).text
  })

  transitions = started
    .filter(entry => entry.rename.stage(now) is :transition)
    .map(entry => Transition {
      names: entry.rename.names,
      changed_page: was_changed(state, entry, slug, edition),
    })

  Page { slug, title: edition.title, text: explanations.explained(text, transitions) }
}

// Returns the page as it would be read at the start of a rename's transition, or else at its end. A
// rename that's still a draft is tried on a copy of the State, with unsettled mentions left alone.
pub fn preview(state: State, id: Str, slug: Str, clock: Moment, is_complete: Bool) -> Page {
  now = state.time(clock)
  var trial = copy state, rename = state.rename(id)
  if rename.has_started(now) {
    fail error.conflict("the rename has started", code: "started")
  }

  if rename.starts is none {
    earlier = site.scheduled(state)
    rename.starts = max(now, earlier.last()?.rename.starts else now) + 1ms

    // allow(lost-edit): a preview saves nothing
    trial.renames.put(id, rename)
    target = Target(rename.names)
    for part in error.found(site.edition(state, earlier, slug)).includes + [copy slug] {
      current = site.edition(state, earlier, part) else panic("included text is published")
      review = reviews.review(current.text, target, state.choices(id, part))
      if review.changes() > 0 { trial.renamed.put((id, part), Edition(review.rewritten())) }
    }
  }

  moment = if is_complete { rename.ends() } else { rename.starts }
  page_at(trial, slug, moment else panic("it has a start by now"))
}

fn was_changed(state: State, entry: Scheduled, slug: Str, edition: Edition) -> Bool {
  state.renamed.has((entry.id, slug))
    or edition.includes.any(included => state.renamed.has((entry.id, included)))
}

// Returns the page's text with each include replaced by the shared text that it names.
fn expand(source: Str, shared_text: fn(Str) -> Text) -> Text {
  script = markup.reparse(source)
  var text = ""
  for token in script.tokens {
    text.add(token.gap)
    text.add(
      if token.included() is some(slug) { markup.sealed(shared_text(slug)) } else { token.text }
    )
  }

  text + script.tail
}
