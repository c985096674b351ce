// Finds the pages that have all of a query's words. A program's names all stand for each other, so
// the old one finds the renamed pages, even after the transition.
import json { Json }
import ./editions { words_of }
import ./names { Name }
import ./site { Scheduled }
import ./state { State }

pub data Hit is Json { slug: Text, title: Text? }

// Tells someone who searched for an old name what replaced it.
pub data Notice is Json { old_name: Text, new_name: Text }

pub data Found { hits: List<Hit>, notices: List<Notice> }

type Words = List<Text>

// A page has a term if it has all the words of one of its alternatives.
data Term { alternatives: List<Words> }

// Pages whose titles match come first, and then they go by slug.
pub fn search(state: State, query: Str, now: Moment) -> Found {
  started = site.calendar(state, now).started
  var notices = List<Notice>()
  terms = terms_of(words_of(query), started, edit notices)
  wanted = Set.of(terms.flat_map(term => term.alternatives.join([]))).keys()

  // Shared text is searched once, however many pages include it.
  var scans = Map<Text, Scan>()
  for slug in state.published.all().keys() {
    edition = site.edition(state, started, slug) else panic("it's published")
    scans[slug] = Scan {
      title: edition.title,
      includes: edition.includes,
      in_title: wanted.filter(word => edition.title_words.has(word)),
      in_text: wanted.filter(word => edition.words.has(word)),
    }
  }

  var by_title = List<Hit>(), by_text = List<Hit>()
  for slug, scan in scans {
    if state.kind_of(slug) != :page { continue }
    present = scan.in_text + scan.includes.flat_map(included => {
      (scans.get(included) else panic("included text is published")).in_text
    })

    if has_terms(scan.in_title, terms) {
      by_title.push(Hit { slug, title: scan.title })
    } else if has_terms(present, terms) {
      by_text.push(Hit { slug, title: scan.title })
    }
  }

  Found { hits: by_title + by_text, notices }
}

// Which of the wanted words one document has.
data Scan { title: Text?, includes: List<Text>, in_title: Words, in_text: Words }

fn has_terms(present: [Text], terms: [Term]) -> Bool {
  terms.all(term => term.alternatives.any(words => words.all(word => present.has(word))))
}

fn spellings(name: Name) -> List<Words> {
  var found: List<Words> = [words_of(name.full)]
  if name.abbreviation is some(short) { found.push(words_of(short)) }
  found
}

fn terms_of(query: [Text], started: [Scheduled], edit notices: List<Notice>) -> List<Term> {
  known = started.flat_map(entry => {
    spellings(entry.rename.names.old_name) + spellings(entry.rename.names.new_name)
  })

  var terms = List<Term>(), at = 0
  while at < query.size {
    matching = known.filter(name => query[at..].first_items(name.size) == name)
    typed = query[at..at + (matching.map(name => name.size).max() else 1)]
    terms.push(term_for(typed, started, edit notices))
    at += typed.size
  }

  terms
}

// Follows a name through the renames in order, so the first of three names finds the third.
fn term_for(typed: [Text], started: [Scheduled], edit notices: List<Notice>) -> Term {
  var alternatives: List<Words> = [copy typed], later_names: List<Words> = [copy typed]
  for entry in started {
    names = entry.rename.names
    (old_spellings, new_spellings) = (spellings(names.old_name), spellings(names.new_name))
    if old_spellings.any(words => later_names.has(words)) {
      notices.push_unique(Notice { old_name: names.old_name.full, new_name: names.new_name.full })
      later_names.extend(new_spellings)
    }

    all = old_spellings + new_spellings
    if all.any(words => alternatives.has(words)) {
      for words in all { alternatives.push_unique(words) }
    }
  }

  Term { alternatives }
}
