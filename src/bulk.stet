// The route by which an owner settles a whole class of doubts at once.
import error
import json { Json }
import server/http { Request, Response }
import server/verbs { Verbs }
import ./editions { Edition }
import ./keeps { Keeps }
import ./mentions { Class, Target }
import ./reviews { Choice, Choices }
import ./roles { Staff }
import ./settling { every_mention, public_review }
import ./site { Calendar }
import ./state { database, State }

pub fn add_routes(edit router: http.Router<Text>) {
  router.with(every_mention, group => group.write("POST /renames/:id/decisions", settle_class))
}

pub data Answer is Json { class: Class, choice: Choice }
data Summary is Json { settled: Int = 0, documents: List<Text> = [] }

// How many of a document's mentions an answer settles, and the rows to save for that. `renamed` is
// only for a rename that's waiting to start.
pub data Settlement { count: Int, choices: Choices, keeps: Keeps?, renamed: Edition? }

// Reviewing every document would hold up other writers, so that's done first. The change only does
// it again for those that have changed meanwhile.
fn settle_class(caller: Staff, request: Request, id: Str, answer: Answer) -> Response {
  (seen, now) = (database.state(), Clock.now())
  plan = request.compute(() => {
    // Refusing is left to the change, so that a repeated request still gets its first reply.
    Frozen.of(plan_for(seen, site.calendar(seen, now), id, caller.id, answer) catch _ { Map() })
  })

  database.write(request, caller, (state, tx) => {
    calendar = site.calendar(state, tx.now)
    target = open_target(state, calendar, id, answer.class)
    is_same_rename = is_same_rename(seen, site.calendar(seen, now), state, calendar, id)
    var summary = Summary {}
    for slug in state.published.all().keys() {
      if not state.is_owned_by(tx.user_id, slug) { continue }
      found = if is_same_rename
          and plan.get(slug) is some(planned)
          and is_same_document(seen, state, calendar, id, slug) {
        planned
      } else {
        settlement(state, calendar, id, slug, target, answer)
      }

      settled = found else continue
      settled.save(edit state, calendar, id, slug)
      summary.settled += settled.count
      summary.documents.push(slug)
    }

    http.json_of(200, summary)
  })
}

// What to search for, if this class can be settled for this rename.
fn open_target(state: State, calendar: Calendar, id: Str, class: Class) -> Target {
  rename = state.rename(id)
  if class.handling is not :doubtful {
    fail error.conflict("that class isn't one of doubts to settle", code: "not_decidable")
  }

  site.check_not_started(rename, calendar.now)
  site.target(state, calendar, id)
}

// It has an entry for each of this owner's published documents.
fn plan_for(
  state: State,
  calendar: Calendar,
  id: Str,
  owner: Str,
  answer: Answer,
) -> Map<Text, Settlement?> {
  target = open_target(state, calendar, id, answer.class)
  slugs = state.published.all().keys().filter(slug => state.is_owned_by(owner, slug))
  Map.of(slugs, slug => (slug, settlement(state, calendar, id, slug, target, answer)))
}

// These two compare all that a settlement is made from.
fn is_same_rename(seen: State, then: Calendar, state: State, calendar: Calendar, id: Str) -> Bool {
  seen.renames.get(id) == state.renames.get(id) and then.started == calendar.started
}

fn is_same_document(seen: State, state: State, calendar: Calendar, id: Str, slug: Str) -> Bool {
  seen.documents.get(slug) == state.documents.get(slug)
    and (seen.version == state.version
      or (site.edition(seen, calendar.started, slug)?.text
          == site.edition(state, calendar.started, slug)?.text
        and seen.decisions.get((id, slug)) == state.decisions.get((id, slug))
        and seen.keeps.get((id, slug)) == state.keeps.get((id, slug))))
}

// Returns none if the answer settles nothing in this published document.
pub fn settlement(
  state: State,
  calendar: Calendar,
  id: Str,
  slug: Str,
  target: Target,
  answer: Answer,
) -> Settlement? {
  edition = site.edition(state, calendar.started, slug) else panic("it's published")
  review = public_review(state, calendar, id, slug, target, edition.text)
  open = review.findings.filter(it => it.outcome() is :unsettled and it.repair is not none)
  var new =
    Map.of(open.filter(it => it.mention.class == answer.class), it => (it.id, answer.choice))
  if new.is_empty() { return none }

  listed = keeps.Listed {
    public: review.findings.map(it => it.id),
    draft: reviews.ids_in(state.document(slug).draft else "", target.names),
  }

  if answer.choice is :keep {
    contested = keeps.contested(state, calendar, id, slug, listed)
    new.retain((mention, _) => not contested.has(mention))
    if new.is_empty() { return none }
  }

  choices = listed.merged(state.choices(id, slug), new)
  var trial = copy state

  // allow(lost-edit): its rows are saved later, by the change
  keeps.record_choices(edit trial, calendar, id, slug, listed, choices, new)
  is_waiting = calendar.waiting?.id == id
  if is_waiting {
    trial.decisions.put((id, slug), choices)
    site.refresh(edit trial, calendar, slug)
  }

  Settlement {
    // An identical paragraph shares the choice, even if its mention has another class.
    count: open.count(it => new.has(it.id)),
    choices,
    keeps: trial.keeps.get((id, slug)),
    renamed: if is_waiting { trial.renamed.get((id, slug)) } else { none },
  }
}

pub fn Settlement.save(self, edit state: State, calendar: Calendar, id: Str, slug: Str) {
  state.decisions.put((id, slug), @choices)
  if @keeps is some(row) { state.keeps.put((id, slug), row) }
  if calendar.waiting?.id == id { site.save_renamed(edit state, id, slug, @renamed) }
}
