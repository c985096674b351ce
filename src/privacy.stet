// Proves that neither a page nor a search depends on a draft, a decision, or a rename that hasn't
// started. Nothing calls this code. Add a lemma here for each new public route.
import ./pages
import ./search
import ./site { Scheduled }
import ./state { State }

// Two States that agree on what's been published, and on the renames that have started. They may
// differ in all else: drafts, unpublished documents, owners, decisions, wordings, other renames and
// the texts that those have made.
pub spec fn differ_only_in_secrets(one: State, other: State, clock: Moment) -> Bool {
  now = one.time(clock)
  other.time(clock) == now
    and identical(one.published, other.published)
    and (every slug: Text {
      one.published.row(slug) is none
        or one.documents.row(slug)?.kind == other.documents.row(slug)?.kind
    })
    and every id: Text {
      if site.has_started(one.renames.row(id), now)
          or site.has_started(other.renames.row(id), now) {
        one.renames.row(id) == other.renames.row(id) and have_same_texts(one, other, id)
      }
    }
}

pub spec fn have_same_texts(one: State, other: State, id: Text) -> Bool {
  every slug: Text {
    identical(one.renamed.row((id, slug)), other.renamed.row((id, slug)))
  }
}

// A page that's missing is none in both, so a refusal is covered too.
pub proof fn pages_keep_secrets(one: State, other: State, clock: Moment, slug: Text) {
  require differ_only_in_secrets(one, other, clock)
  claim if pages.page_at(one, slug, clock) returns first
      and pages.page_at(other, slug, clock) returns second {
    first == second
  }

  same_calendar(one, other, clock)
  (mine, theirs) = (site.calendar(one, clock), site.calendar(other, clock))
  prove every part: Text {
    identical(site.latest(one, mine.started, part), site.latest(other, mine.started, part))
  }

  prove mine.in_transition() == theirs.in_transition()
  if pages.parts_of(one, mine, slug) is some(a) and pages.parts_of(other, theirs, slug) is some(b) {
    prove a.transitions == b.transitions
  }
}

// This compares every hit in order, and the names that it tells of.
pub proof fn searches_keep_secrets(one: State, other: State, clock: Moment, query: Text) {
  require differ_only_in_secrets(one, other, clock)
  claim if search.search(one, query, clock) returns first
      and search.search(other, query, clock) returns second {
    first == second
  }

  same_calendar(one, other, clock)
  started = site.calendar(one, clock).started
  wanted = search.wanted_by(query, started)
  prove every slug: Text {
    identical(site.latest(one, started, slug), site.latest(other, started, slug))
  } by {
    same_edition(one, other, started, slug)
  }

  if search.scans(one, started, wanted) returns mine
      and search.scans(other, started, wanted) returns theirs {
    prove every at, row in one.published.entries() { mine[at] == theirs[at] } by {
      same_scan(one, other, started, row.0, wanted)
    }
  }
}

proof fn same_calendar(one: State, other: State, clock: Moment) {
  require differ_only_in_secrets(one, other, clock)
  claim site.calendar(one, clock).started == site.calendar(other, clock).started
  claim every entry in site.calendar(one, clock).started { have_same_texts(one, other, entry.id) }

  now = one.time(clock)
  if site.started_by(one, now) returns mine and site.started_by(other, now) returns theirs {
    same_members_sorted(mine, theirs, (a, b) => a.id < b.id)
  }
}

proof fn same_scan(
  one: State,
  other: State,
  started: [Scheduled],
  slug: Text,
  wanted: search.Wanted,
) {
  require identical(one.published, other.published),
    every entry in started { have_same_texts(one, other, entry.id) }
  require one.is_public_page(slug) == other.is_public_page(slug)
  require every id in wanted.rename_ids { have_same_texts(one, other, id) }
  claim if search.scan(one, started, slug, wanted) returns mine
      and search.scan(other, started, slug, wanted) returns theirs {
    mine == theirs
  }

  filter_same(
    wanted.rename_ids,
    id => site.has_rewritten(one, started, id, slug),
    id => site.has_rewritten(other, started, id, slug),
  )
}

proof fn same_edition(one: State, other: State, started: [Scheduled], slug: Text) {
  require identical(one.published, other.published),
    every entry in started { have_same_texts(one, other, entry.id) }
  claim identical(site.latest(one, started, slug), site.latest(other, started, slug))
}
