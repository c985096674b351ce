// Gathers what a document's text is reviewed with for a rename. Every review of a saved document
// starts here.
//
// Callers differ only in `made`, the renames that are taken to have been made. For the site as it
// is, those are the ones that have started. To look ahead to a rename that isn't scheduled yet,
// they're all the scheduled ones, since it can only start after those.
import ./choices { Choices }
import ./ledgers { Tracked }
import ./mentions { Target }
import ./reviews { Review }
import ./site { Calendar, Scheduled }
import ./state { State }
import ./surveys

// A public text, and what its owner has decided about it.
pub data Dossier { text: Text, choices: Choices, tracked: Tracked }

// Returns none if the document has never been published.
pub fn of_public(state: State, made: [Scheduled], id: Str, slug: Str, target: Target) -> Dossier? {
  claim result?.text == site.latest(state, made, slug)?.text
  claim if result is some(it) {
    identical(it.choices, choices_in_effect(state, made, id, slug, target))
      and identical(it.tracked, ledgers.for_public(state, made, id, slug, target.names))
  }

  Dossier {
    text: (try site.edition(state, made, slug)).text,
    choices: choices_in_effect(state, made, id, slug, target),
    tracked: ledgers.for_public(state, made, id, slug, target.names),
  }
}

pub fn Dossier.review(self, target: Target) -> Review {
  from self

  reviews.review(@text, target, @choices, @tracked)
}

// A draft has the same choices as the public text, and also its own keeps and wordings.
pub fn review_draft(state: State, calendar: Calendar, id: Str, slug: Str, draft: Str) -> Review {
  from draft
  claim if succeeds {
    sought = site.target(state, calendar, id)
    identical(
      result,
      reviews.review(
        draft,
        sought,
        choices_in_effect(state, calendar.started, id, slug, sought),
        ledgers.for_draft(state, calendar.started, id, slug, sought.names),
      ),
    )
  }

  target = site.target(state, calendar, id)
  tracked = ledgers.for_draft(state, calendar.started, id, slug, target.names)
  reviews.review(
    draft,
    target,
    choices_in_effect(state, calendar.started, id, slug, target),
    tracked,
  )
}

// The owner's standing choices. Once the rename has been made, any other mention that's still in
// the public text counts as kept, so they aren't asked about those words again.
fn choices_in_effect(
  state: State,
  made: [Scheduled],
  id: Str,
  slug: Str,
  target: Target,
) -> Choices {
  spec standing = ledgers.standing_choices(state, made, id, slug)
  claim site.is_among(made, id) or identical(result, standing)
  claim every mention: Text {
    result.get(mention) == standing.get(mention)
      or (result.get(mention) == :keep
        and not standing.has(mention)
        and site.edition(state, made, slug) is some(public)
        and surveys.decidable_ids(public.text, target).has(mention))
  }

  var decided = ledgers.standing_choices(state, made, id, slug)
  if not site.is_among(made, id) { return decided }
  current = site.edition(state, made, slug) else return decided
  for mention_id in surveys.decidable_ids(current.text, target) {
    _ = decided.get_or_insert(mention_id, :keep)
  }

  decided
}
