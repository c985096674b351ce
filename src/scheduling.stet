// The routes by which a publisher schedules a rename, or calls it off.
import error
import json { Json }
import server/http { Request, Response }
import server/verbs { Verbs }
import ./documents { check_revision }
import ./dossiers
import ./editions { Edition }
import ./ledgers
import ./names { Names }
import ./renames
import ./reviews
import ./roles { Publisher }
import ./route_limits { whole_site }
import ./site
import ./stages { Rename }
import ./state { database, State }

pub fn add_routes(edit router: http.Router<Text>) {
  router.with(whole_site, group => group.write("PUT /renames/:id/schedule", schedule))
  router.write("DELETE /renames/:id/schedule", call_off)
}

const max_notice_days = 3_650

// One change to the store holds 64 MiB.
const max_renamed_bytes = 50_000_000

// Without `starts`, the transition starts at once.
data Schedule is Json { revision: Int, starts: Moment? = none }

// What a rename makes of the site as it was at `version`.
data Plan { version: Int, editions: List<(Text, Edition)> = [], refusal: error.Error? = none }

// Rewriting every page takes too long for a change, so that's done first, and the change checks
// that the site is still as it was.
fn schedule(publisher: Publisher, request: Request, id: Str, wanted: Schedule) -> Response {
  plan = database.read(request, state => Frozen.of(plan_for(state, id)))
  database.write(request, publisher.caller, (state, tx) => {
    now = state.time(tx.now)
    draft = state.rename(id)
    check_revision(draft.revision, wanted.revision)
    renames.check_is_draft(draft)
    starts = wanted.starts else now
    error.check(
      now <= starts <= now + 24h * max_notice_days,
      "the start has to be in the next {max_notice_days} days",
      code: "bad_start",
    )

    check_calendar(state, draft.names, starts, now)
    if plan.version != state.version {
      fail error.conflict("the site changed meanwhile, so try again", code: "site_changed")
    }

    if plan.refusal is some(refusal) { fail copy refusal }
    spec earlier = state.renamed
    for (slug, edition) in plan.editions {
      invariant every key: (Text, Text) { earlier.row(key) is none or state.renamed.has(key) }

      state.renamed.put((id, slug), edition)
    }

    rename = Rename { ..draft, starts }
    state.renames.put(id, rename)
    http.json_of(200, renames.view(id, rename, now))
  })
}

spec fn is_planned(state: State, id: Str, slug: Text, editions: [(Text, Edition)]) -> Bool {
  state.renames.row(id) is some(rename)
    and site.latest(state, site.scheduled(state), slug) is some(current)
    and site.renamed_edition(
      reviews.review(
        current.text,
        site.target_after(site.scheduled(state), rename.names),
        ledgers.standing_choices(state, site.scheduled(state), id, slug),
        ledgers.for_public(state, site.scheduled(state), id, slug, rename.names),
      )
    ) returns made
    and (made is none or any planned in editions { planned.0 == slug })
}

spec fn is_made_from(state: State, id: Str, slug: Text, edition: Edition) -> Bool {
  state.renames.row(id) is some(rename)
    and site.latest(state, site.scheduled(state), slug) is some(current)
    and site.renamed_edition(
      reviews.review(
        current.text,
        site.target_after(site.scheduled(state), rename.names),
        ledgers.standing_choices(state, site.scheduled(state), id, slug),
        ledgers.for_public(state, site.scheduled(state), id, slug, rename.names),
      )
    ) returns some(made)
    and made == edition
}

// The plan builds on every scheduled rename, since it's only used if they've all started.
fn plan_for(state: State, id: Str) -> Plan {
  claim if succeeds { result.version == state.version }

  // A plan that isn't refused has settled every published document, and has each changed one's
  // text.
  claim if succeeds and result.refusal is none {
    every slug: Text {
      if state.published.has(slug) { is_planned(state, id, slug, result.editions) }
    }
  }

  claim if succeeds {
    every (slug, edition) in result.editions { is_made_from(state, id, slug, edition) }
  }

  rename = state.rename(id)
  renames.check_is_draft(rename) catch e { return Plan { version: state.version, refusal: e } }
  earlier = site.scheduled(state)
  target = site.target_after(earlier, rename.names)
  var plan = Plan { version: state.version }, bytes = 0
  slugs = state.published.all().keys()
  for at, slug in slugs {
    invariant every done in 0..at { is_planned(state, id, slugs[done], plan.editions) }

    dossier = dossiers.of_public(state, earlier, id, slug, target) else panic("it's published")
    renamed = site.renamed_edition(dossier.review(target)) catch e {
      return Plan { version: state.version, refusal: e.refusal() }
    }

    edition = renamed else continue
    bytes += edition.stored_bytes()
    if bytes > max_renamed_bytes {
      refusal = error.conflict("it would rewrite over {max_renamed_bytes} bytes", code: "too_large")
      return Plan { version: state.version, refusal }
    }

    plan.editions.push((slug, edition))
  }

  plan
}

fn check_calendar(state: State, names: Names, starts: Moment, now: Moment) {
  for entry in site.scheduled(state) {
    other = entry.rename
    if not other.has_started(now) or other.starts == starts {
      fail error.conflict("another rename has to start first", code: "another_waiting")
    }

    // Their explanations would contradict each other, compete for one place or name what's gone.
    if other.stage(starts) is :transition
        and (other.names.shares_a_name_with(names) or names.renames_part_of(other.names.new_name)) {
      fail error.conflict("another rename of this name is still in transition", code: "overlap")
    }
  }
}

fn call_off(publisher: Publisher, request: Request, id: Str) -> Response {
  database.write(request, publisher.caller, (state, tx) => {
    rename = state.rename(id)
    if rename.stage(state.time(tx.now)) is not :scheduled {
      fail error.conflict("the rename isn't waiting to start", code: "not_waiting")
    }

    _ = state.renamed.remove_range(:under(id))
    state.renames.put(id, Rename { ..rename, starts: none })
    http.empty(204)
  })
}
