// Finds the pages that have all of a query's words. A program's names all stand for each other, so
// the old one finds the renamed pages, even after the transition.
import json { Json }
import ./editions { words_of }
import ./mentions { forms_of }
import ./names { Name, Names }
import ./site { Scheduled }
import ./state { State }

pub data Hit is Json { slug: Text, title: Text? }

// Tells someone who searched for an old name what replaced it.
pub data Notice is Json { old_name: Text, new_name: Text }

pub data Found { hits: List<Hit>, notices: List<Notice> }

type Words = List<Text>

// A page has a term if it has all the words of one of its alternatives, or if one of these renames
// rewrote it. The words alone can miss such a page, since a later rename may have changed a part of
// the new name.
data Term { alternatives: List<Words>, rename_ids: List<Text> }

// Pages whose titles match come first, and then they go by slug.
pub fn search(state: State, query: Str, now: Moment) -> Found {
  started = site.calendar(state, now).started
  var notices = List<Notice>()
  terms = terms_of(words_of(query), started.map(link_of), edit notices)
  wanted = Set.of(terms.flat_map(term => term.alternatives.join([]))).keys()
  rename_ids = terms.flat_map(term => term.rename_ids)

  // Shared text is searched once, however many pages include it.
  var scans = Map<Text, Scan>()
  for slug in state.published.all().keys() {
    edition = site.edition(state, started, slug) else panic("it's published")
    scans[slug] = Scan {
      title: edition.title,
      includes: edition.includes,
      in_title: wanted.filter(word => edition.title_words.has(word)),
      in_text: wanted.filter(word => edition.words.has(word)),
      rewritten_by: rename_ids.filter(id => state.renamed.has((id, slug))),
    }
  }

  var by_title = List<Hit>(), by_text = List<Hit>()
  for slug, scan in scans {
    if state.kind_of(slug) != :page { continue }
    parts =
      scan.includes.map(included => scans.get(included) else panic("included text is published"))
    present = scan.in_text + parts.flat_map(part => part.in_text)
    rewritten_by = scan.rewritten_by + parts.flat_map(part => part.rewritten_by)
    if terms.all(term => term.is_among(scan.in_title)) {
      by_title.push(Hit { slug, title: scan.title })
    } else if terms.all(term => term.is_among(present) or term.is_named_by(rewritten_by)) {
      by_text.push(Hit { slug, title: scan.title })
    }
  }

  Found { hits: by_title + by_text, notices }
}

// Which of the wanted words one document has, and which of the wanted renames rewrote it.
data Scan {
  title: Text?,
  includes: List<Text>,
  in_title: Words,
  in_text: Words,
  rewritten_by: List<Text>,
}

fn Term.is_among(self, present: [Text]) -> Bool {
  @alternatives.any(words => words.all(word => present.has(word)))
}

fn Term.is_named_by(self, rename_ids: [Text]) -> Bool { @rename_ids.any(id => rename_ids.has(id)) }

// These are the forms that a rename replaces or writes, such as the plural.
fn spellings(name: Name) -> List<Words> {
  var forms = forms_of(name.full, is_abbreviation: false)
  if name.abbreviation is some(short) { forms.append(forms_of(short, is_abbreviation: true)) }
  forms.map(form => words_of(form.written))
}

// A rename that has started, with the spellings of its two names.
data Link { id: Text, old_spellings: List<Words>, new_spellings: List<Words>, notice: Notice }

fn link_of(entry: Scheduled) -> Link {
  Names { old_name, new_name, .. } = entry.rename.names
  Link {
    id: entry.id,
    old_spellings: spellings(old_name),
    new_spellings: spellings(new_name),
    notice: Notice { old_name: old_name.full, new_name: new_name.full },
  }
}

fn terms_of(query: [Text], links: [Link], edit notices: List<Notice>) -> List<Term> {
  known = links.flat_map(link => link.old_spellings + link.new_spellings)
  var terms = List<Term>(), at = 0
  while at < query.size {
    matching = known.filter(name => query[at..].first_items(name.size) == name)
    typed = query[at..at + (matching.map(name => name.size).max() else 1)]
    terms.push(term_for(typed, links, edit notices))
    at += typed.size
  }

  terms
}

// Follows a name through the renames in order, so the first of three names finds the third.
fn term_for(typed: [Text], links: [Link], edit notices: List<Notice>) -> Term {
  var alternatives: List<Words> = [copy typed], later_names: List<Words> = [copy typed]
  var rename_ids = List<Text>()
  for link in links {
    if link.old_spellings.any(words => later_names.has(words)) {
      notices.push_unique(link.notice)
      later_names.extend(link.new_spellings)
    }

    all = link.old_spellings + link.new_spellings
    if all.any(words => alternatives.has(words)) {
      for words in all { alternatives.push_unique(words) }
      rename_ids.push(link.id)
    }
  }

  Term { alternatives, rename_ids }
}
