// Puts a page together for its readers.
import error
import json { Json }
import ./dossiers
import ./editions { Edition }
import ./explanations { Transition }
import ./markup { Script, Token }
import ./passages
import ./site { Calendar }
import ./splices { Splice }
import ./state { State }

pub data Page { slug: Text, title: Text?, text: Text }
pub Page is Json { writes_null = true }

// Returns the page as it's read at that time, or none unless it's a published page.
pub fn page_at(state: State, slug: Str, clock: Moment) -> Page? {
  claim (result is not none) == state.is_public_page(slug)
  claim if result is some(page) {
    parts_of(state, site.calendar(state, clock), slug) is some(parts)
      and page == assembled(slug, parts)
  }

  assembled(slug, try parts_of(state, site.calendar(state, clock), slug))
}

pub data SharedText { slug: Text, text: Text }

// All that a page is made from.
pub data Parts { title: Text?, text: Text, shared: List<SharedText>, transitions: List<Transition> }

pub fn parts_of(state: State, calendar: Calendar, slug: Str) -> Parts? {
  claim (result is not none) == state.is_public_page(slug)
  claim if result is some(parts) {
    site.edition(state, calendar.started, slug) is some(edition)
      and parts.text == edition.text
      and parts.shared.size == edition.includes.size
      and every at, included in edition.includes {
        parts.shared[at].slug == included
          and site.edition(state, calendar.started, included)?.text == parts.shared[at].text
      }
  }

  // It's told of each rename that's in its transition, and of no other.
  claim if result is some(parts) {
    parts.transitions.size == calendar.in_transition().size
      and every at, entry in calendar.in_transition() {
        parts.transitions[at].names == entry.rename.names
          and parts.transitions[at].known_names == calendar.known_names()
          and parts.transitions[at].changed_page
            == site.has_rewritten(state, calendar.started, entry.id, slug)
      }
  }

  if not state.is_public_page(slug) { return none }
  edition = site.edition(state, calendar.started, slug) else panic("it's published")
  Parts {
    title: edition.title,
    text: edition.text,
    shared: edition.includes.map(included => SharedText {
      slug: included,
      text: (site.edition(state, calendar.started, included)
        else panic("included text is published")).text,
    }),
    transitions: calendar.in_transition().map(entry => Transition {
      names: entry.rename.names,
      changed_page: site.was_rewritten(state, entry.id, slug, edition.includes),
      known_names: calendar.known_names(),
    }),
  }
}

// The explanations are added last, so shared text can't bring a second one.
pub fn assembled(slug: Str, parts: Parts) -> Page {
  claim result.text == explanations.explained(expand(parts.text, parts.shared), parts.transitions)

  Page {
    slug,
    title: parts.title,
    text: explanations.explained(expand(parts.text, parts.shared), parts.transitions),
  }
}

// Returns the page as it would be read at the start of a rename's transition, or else at its end. A
// rename that's still a draft is tried on a copy of the State, with unsettled mentions left alone.
pub fn preview(state: State, id: Str, slug: Str, clock: Moment, is_complete: Bool) -> Page {
  now = state.time(clock)
  var trial = copy state, rename = state.rename(id)
  site.check_not_started(rename, now)
  if rename.starts is none {
    earlier = site.scheduled(state)
    rename.starts = max(now, earlier.last()?.rename.starts else now) + 1ms

    // allow(lost-edit): a preview saves nothing
    trial.renames.put(id, rename)
    target = site.target_after(earlier, rename.names)
    for part in error.found(site.edition(state, earlier, slug)).includes + [copy slug] {
      dossier = dossiers.of_public(state, earlier, id, part, target)
        else panic("included text is published")
      review = dossier.review(target)
      if review.changes_text() { trial.renamed.put((id, part), Edition(review.rewritten())) }
    }
  }

  moment = if is_complete { rename.ends() } else { rename.starts }
  error.found(page_at(trial, slug, moment else panic("it has a start by now")))
}

// Returns the page's text with each include replaced by the shared text that it names.
fn expand(source: Str, shared: [SharedText]) -> Text {
  splices.apply(source, inclusions(markup.reparse(source), shared))
}

spec fn fills(splice: Splice, token: Token, shared: [SharedText]) -> Bool {
  token.zone is :include
    and splice.start == token.start
    and splice.end == token.start + token.text.size
    and any part in shared {
      splice.text == part.text or splice.text.bytes == part.text.bytes + ['\n']
    }
}

fn inclusions(script: Script, shared: [SharedText]) -> List<Splice> {
  claim markup.spare_the_marks(result, script.source)

  // Only includes are replaced, and each of them is.
  claim every splice in result {
    any token in script.tokens { fills(splice, token, shared) }
  }

  claim every token in script.tokens {
    if token.included() is some(slug) {
      any splice in result { splice.text.starts_with(text_of(shared, slug)) }
    }
  }

  var made = List<Splice>()
  for at, token in script.tokens {
    invariant every splice in made { splice.end <= markup.gap_start(script.tokens, at) }

    // Each include so far has its splice.
    invariant every done in 0..at {
      if script.tokens[done].included() is some(slug) {
        any splice in made { splice.text.starts_with(text_of(shared, slug)) }
      }
    }

    slug = token.included() else continue
    made.push(script.splice(at, at + 1, markup.sealed(text_of(shared, slug))))
  }

  made
}

fn text_of(shared: [SharedText], slug: Str) -> Text {
  (shared.first_where(it => it.slug == slug) else panic("an edition lists its includes")).text
}

// A passage that's marked in a page, or in shared text that it includes, is in what the public
// reads.
pub proof fn own_passages_are_read(slug: Str, parts: Parts, passage: Str) {
  require passages.is_passage(passage), parts.text.contains(passage)
  claim if assembled(slug, parts) returns page { page.text.contains(passage) }

  script = markup.reparse(parts.text)
  markup.passages_are_contained(script, inclusions(script, parts.shared), passage)
  explanations.marked_passages_stay(expand(parts.text, parts.shared), parts.transitions, passage)
}

pub proof fn shared_passages_are_read(
  slug: Str,
  parts: Parts,
  at: Size,
  included: Str,
  passage: Str,
) {
  require passages.is_passage(passage), text_of(parts.shared, included).contains(passage)
  require markup.reparse(parts.text).tokens.get(at) is some(token) and token.included() == included
  claim if assembled(slug, parts) returns page { page.text.contains(passage) }

  made = inclusions(markup.reparse(parts.text), parts.shared)
  spec whole = splices.spliced(parts.text, parts.text.size, made)
  prove every index, splice in made {
    if splice.text.starts_with(text_of(parts.shared, included)) { whole.contains(passage) }
  } by {
    splices.each_text_is_put_in(parts.text, parts.text.size, made, index)
  }

  explanations.marked_passages_stay(expand(parts.text, parts.shared), parts.transitions, passage)
}
