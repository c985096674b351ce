// The route by which an owner settles a whole class of doubts at once.
import error
import json { Json }
import server/http { Request, Response }
import server/verbs { Verbs }
import ./keeps
import ./mentions { Class }
import ./reviews { Choice }
import ./roles { Staff }
import ./settling { public_review, whole_site }
import ./site
import ./state { database }

pub fn add_routes(edit router: http.Router<Text>) {
  router.with(whole_site, group => group.write("POST /renames/:id/decisions", settle_class))
}

data Answer is Json { class: Class, choice: Choice }
data Summary is Json { settled: Int = 0, documents: List<Text> = [] }

fn settle_class(caller: Staff, request: Request, id: Str, answer: Answer) -> Response {
  database.write(request, caller, (state, tx) => {
    calendar = site.calendar(state, tx.now)
    target = site.target(state, calendar, id)
    if answer.class.handling is not :doubtful {
      fail error.conflict("that class isn't one to settle", code: "not_decidable")
    }

    site.check_not_started(state.rename(id), calendar.now)
    var summary = Summary {}
    for slug in state.published.all().keys() {
      document = state.document(slug)
      if document.owner != tx.user_id { continue }
      edition = site.edition(state, calendar.started, slug) else panic("it's published")
      review = public_review(state, calendar, id, slug, target, edition.text)
      open = review.findings.filter(it => it.outcome() is :unsettled and it.repair is not none)
      var new =
        Map.of(open.filter(it => it.mention.class == answer.class), it => (it.id, answer.choice))
      if new.is_empty() { continue }

      listed = keeps.Listed(edition.text, document.draft, target.names)
      if answer.choice is :keep {
        contested = keeps.contested(state, calendar, id, slug, listed)
        new.retain((mention, _) => not contested.has(mention))
        if new.is_empty() { continue }
      }

      choices = listed.merged(state.choices(id, slug), new)
      keeps.record_choices(edit state, calendar, id, slug, listed, choices, new)
      state.decisions.put((id, slug), choices)
      if calendar.waiting?.id == id { site.refresh(edit state, calendar, slug) }
      summary.settled += open.count(it => new.has(it.id))
      summary.documents.push(slug)
    }

    http.json_of(200, summary)
  })
}
