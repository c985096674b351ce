// The route by which an owner settles a whole class of doubts at once.
import error
import json { Json }
import server/http { Request, Response }
import server/verbs { Verbs }
import ./choices { Choice, Choices, Listed }
import ./classes { Class }
import ./dossiers
import ./editions { Edition }
import ./ledgers { Ledger }
import ./mentions { Target }
import ./reviews { Finding }
import ./roles { Staff }
import ./route_limits { every_mention }
import ./site { Calendar }
import ./state { database, State }
import ./surveys

pub fn add_routes(edit router: http.Router<Text>) {
  router.with(every_mention, group => group.write("POST /renames/:id/decisions", settle_class))
}

pub data Answer is Json { class: Class, choice: Choice }
data Summary is Json { settled: Int, documents: List<Text> }

// How many of a document's mentions an answer settles, and the rows to save for that. `renamed` is
// only for a rename that's waiting to start.
pub data Settlement { count: Int, choices: Choices, ledger: Ledger?, renamed: Edition? }

// It has an entry for each of one owner's published documents, by slug.
type Plan = Map<Text, Frozen<Settlement>?>

// Reviewing every document would hold up other writers, so that's done first. The change only does
// it again for those that have changed meanwhile.
fn settle_class(caller: Staff, request: Request, id: Str, answer: Answer) -> Response {
  (seen, now) = (database.state(), Clock.now())
  plan = request.compute(() => {
    // Refusing is left to the change, so that a repeated request still gets its first reply.
    Frozen.of(plan_for(seen, site.calendar(seen, now), id, caller.id, answer) catch _ { Plan() })
  })

  database.write(request, caller, (state, tx) => {
    calendar = site.calendar(state, tx.now)
    still_good = unchanged(plan, seen, site.calendar(seen, now), state, calendar, id)
    final = plan_for(state, calendar, id, tx.user_id, answer, still_good)
    save(edit state, calendar, id, final)
    http.json_of(200, Summary {
      settled: final.values().sum(it => it?.count else 0),
      documents: final.filter((_, it) => it is not none).keys(),
    })
  })
}

// Its entries are in the order of their slugs. Any that are `known` aren't worked out again.
pub fn plan_for(
  state: State,
  calendar: Calendar,
  id: Str,
  owner: Str,
  answer: Answer,
  known: Plan = Plan(),
) -> Plan {
  claim if succeeds {
    state.renames.row(id) is not none and not site.has_started(state.renames.row(id), calendar.now)
  }

  claim if succeeds {
    every slug: Text {
      if result.has(slug) { state.documents.row(slug)?.owner == owner }
    }
  }

  rename = state.rename(id)
  if answer.class.handling is not :doubtful {
    fail error.conflict("that class isn't one of doubts to settle", code: "not_decidable")
  }

  site.check_not_started(rename, calendar.now)
  target = site.target(state, calendar, id)
  var plan = Plan()
  for slug in state.published.all().keys() {
    if state.document(slug).owner != owner { continue }
    plan[slug] = known.get(slug) else settlement(state, calendar, id, slug, target, answer)
  }

  plan
}

// The entries of a plan that was made from `seen`, if all that they were made from is as it was.
fn unchanged(
  plan: Plan,
  seen: State,
  then: Calendar,
  state: State,
  calendar: Calendar,
  id: Str,
) -> Plan {
  if seen.renames.get(id) != state.renames.get(id) or then.started != calendar.started {
    return Plan()
  }

  plan.filter((slug, _) => {
    seen.documents.get(slug) == state.documents.get(slug)
      and (seen.version == state.version
        or (site.edition(seen, calendar.started, slug)?.text
            == site.edition(state, calendar.started, slug)?.text
          and seen.decisions.get((id, slug)) == state.decisions.get((id, slug))
          and seen.ledgers.get((id, slug)) == state.ledgers.get((id, slug))))
  })
}

// Returns none if the answer settles nothing in this published document.
fn settlement(
  state: State,
  calendar: Calendar,
  id: Str,
  slug: Str,
  target: Target,
  answer: Answer,
) -> Frozen<Settlement>? {
  dossier =
    dossiers.of_public(state, calendar.started, id, slug, target) else panic("it's published")
  findings = dossier.review(target).findings
  if not findings.any(it => is_open(it) and it.class == answer.class) { return none }

  listed = Listed {
    public: findings.map(it => it.id),
    draft: surveys.ids_in(state.document(slug).draft else "", target.names),
  }

  // The rename hasn't started, so these are just the owner's standing choices.
  earlier = dossier.choices
  wordings = ledgers.for_draft(state, calendar.started, id, slug, target.names).wordings
  new = new_choices(findings, listed, earlier, Set.of(wordings.map(it => it.paragraph)), answer)
  if new.is_empty() { return none }
  choices = listed.merged(earlier, new)
  var trial = copy state

  // allow(lost-edit): its rows are saved later, by the change
  ledgers.record_choices(edit trial, calendar, id, slug, listed, choices, new)
  is_waiting = calendar.waiting?.id == id
  if is_waiting {
    trial.decisions.put((id, slug), choices)
    site.refresh(edit trial, calendar, slug)
  }

  Frozen.of(Settlement {
    // An identical paragraph shares the choice, even if its mention has another class.
    count: findings.count(it => is_open(it) and new.has(it.id)),
    choices,
    ledger: trial.ledgers.get((id, slug)),
    renamed: if is_waiting { trial.renamed.get((id, slug)) } else { none },
  })
}

fn is_open(finding: Finding) -> Bool {
  finding.class.handling is :doubtful and finding.outcome() is :unsettled
}

// Identical paragraphs share an id, and any of them may have the warning.
spec fn has_a_warning(findings: [Finding], id: Text) -> Bool {
  any it in findings { it.id == id and is_open(it) and it.has_warning }
}

// The choices that an answer adds for a public text. `reworded` are the paragraphs that have a
// wording, there or in the draft.
fn new_choices(
  findings: [Finding],
  listed: Listed,
  earlier: Choices,
  reworded: Set<Text>,
  answer: Answer,
) -> Choices {
  proved require every it in findings { it.choice == earlier.get(it.id) }

  // Each is the owner's answer, for a mention of that class that has no choice or wording.
  claim every id, choice in result {
    choice == answer.choice and any it in findings {
      it.id == id and it.class == answer.class and it.choice is none and it.wording is none
    }
  }

  // Unless that's a keep, each such mention gets one, if that overrides no warning.
  claim if answer.choice is not :keep and answer.class.handling is :doubtful {
    every it in findings {
      if it.class == answer.class and it.choice is none and it.wording is none {
        result.has(it.id) or (not answer.class.is_warning() and has_a_warning(findings, it.id))
      }
    }
  }

  // No mention with a warning is replaced, unless the owner's answer was about a warning.
  claim every it in findings {
    if result.has(it.id) and is_open(it) and it.has_warning {
      answer.choice is :keep or answer.class.is_warning()
    }
  }

  // No earlier choice changes, if the public text or the draft still has its mention.
  claim every id, choice in earlier {
    if listed.public.has(id) or listed.draft.has(id) {
      listed.merged(earlier, result).get(id) == choice
    }
  }

  passed_over = if answer.choice is :keep {
    listed.contested(earlier, reworded)
  } else if answer.class.is_warning() {
    Set<Text>()
  } else {
    Set.of(findings.filter_map(it => if is_open(it) and it.has_warning {
      copy it.id
    } else {
      none
    }))
  }

  var new = Choices()
  for it in findings {
    invariant every id: Text {
      if new.has(id) { not earlier.has(id) and not passed_over.has(id) }
    }

    if is_open(it) and it.class == answer.class and not passed_over.has(it.id) {
      new[it.id] = answer.choice
    }
  }

  new
}

pub fn save(edit state: State, calendar: Calendar, id: Str, plan: Plan) {
  claim every key: (Text, Text) {
    identical(state.decisions.row(key), (old state).decisions.row(key)) or plan.has(key.1)
  }

  claim every key: (Text, Text) {
    identical(state.renamed.row(key), (old state).renamed.row(key))
      or (key.0 == id and calendar.waiting?.id == id)
  }

  for slug, entry in plan {
    settled = entry else continue
    state.decisions.put((id, slug), settled.choices)
    if settled.ledger is some(row) { state.ledgers.put((id, slug), row) }
    if calendar.waiting?.id == id { site.save_renamed(edit state, id, slug, settled.renamed) }
  }
}
