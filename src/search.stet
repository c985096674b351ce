// Finds the pages that have all of a query's words. A program's names all stand for each other, so
// the old one finds the renamed pages, even after the transition.
import json { Json }
import unicode
import ./editions { Abbreviation, Edition, words_of, WordSet, written_words }
import ./mentions { Form, forms_of }
import ./names { Name, Names }
import ./site { Scheduled }
import ./state { State }

pub data Hit is Json { slug: Text, title: Text? }

// Tells someone who searched for an old name what replaced it.
pub data Notice is Json { old_name: Text, new_name: Text }

pub data Found { hits: List<Hit>, notices: List<Notice> }

pub type Words = List<Text>

// A page has a term if it has all the words of one of its alternatives or one of its abbreviations,
// or if one of these renames rewrote it. The words alone can miss such a page, since a later
// rename's old name may overlap the new name, or its owner may have kept a part.
pub data Term {
  alternatives: List<Words>,
  abbreviations: List<Abbreviation>,
  rename_ids: List<Text>,
}

// What a query asks for. The last three are those of all its terms.
pub data Wanted {
  terms: List<Term>,
  notices: List<Notice>,
  words: Words,
  abbreviations: List<Abbreviation>,
  rename_ids: List<Text>,
}

pub fn search(state: State, query: Str, now: Moment) -> Found {
  started = site.calendar(state, now).started
  wanted = wanted_by(query, started)
  Found { hits: hits_among(scans(state, started, wanted), wanted.terms), notices: wanted.notices }
}

// Which of the wanted words and abbreviations a title or a text has.
pub data Present { words: Words, abbreviations: List<Abbreviation> }
pub data Contents { title: Text?, includes: List<Text>, in_title: Present, in_text: Present }

// `rewritten_by` is those of the wanted renames that rewrote a document or its shared text.
pub data Scan { slug: Text, is_page: Bool, contents: Contents, rewritten_by: List<Text> }

// Shared text is searched once, however many pages include it.
pub fn scans(state: State, started: [Scheduled], wanted: Wanted) -> List<Scan> {
  claim every slug: Text {
    if state.published.has(slug) {
      any found in result { found == scan(state, started, slug, wanted) }
    }
  }

  claim result.size == state.published.entries().size
    and every at, row in state.published.entries() {
      result[at] == scan(state, started, row.0, wanted)
    }

  state.published.all().keys().map(slug => scan(state, started, slug, wanted))
}

pub fn scan(state: State, started: [Scheduled], slug: Str, wanted: Wanted) -> Scan {
  claim result.slug == slug and result.is_page == state.is_public_page(slug)
  claim site.latest(state, started, slug) is some(found)
    and result.contents == contents_of(found, wanted)
  claim result.rewritten_by
    == wanted.rename_ids.filter(id => site.has_rewritten(state, started, id, slug))

  claim every id in wanted.rename_ids {
    if site.has_rewritten(state, started, id, slug) { result.rewritten_by.has(id) }
  }

  edition = site.edition(state, started, slug) else panic("it's published")
  Scan {
    slug,
    is_page: state.is_public_page(slug),
    contents: contents_of(edition, wanted),
    rewritten_by: wanted.rename_ids.filter(
      id => site.was_rewritten(state, id, slug, edition.includes)
    ),
  }
}

pub fn contents_of(edition: Edition, wanted: Wanted) -> Contents {
  claim every word in wanted.words {
    if edition.words.has(word) { result.in_text.words.has(word) }
  }

  Contents {
    title: edition.title,
    includes: edition.includes,
    in_title: wanted.present_in(edition.title else "", edition.title_words),
    in_text: wanted.present_in(edition.text, edition.words),
  }
}

fn Wanted.present_in(self, text: Str, words: WordSet) -> Present {
  Present {
    words: @words.filter(word => words.has(word)),
    abbreviations: @abbreviations.filter(it => it.is_in(text, words)),
  }
}

spec fn satisfies(found: Scan, term: Term) -> Bool {
  (any id in term.rename_ids { found.rewritten_by.has(id) }) or any words in term.alternatives {
    every word in words { found.contents.in_text.words.has(word) }
  }
}

// Pages whose titles match come first, and then they go by slug.
fn hits_among(documents: [Scan], terms: [Term]) -> List<Hit> {
  claim every found in documents {
    if found.is_page and every term in terms { satisfies(found, term) } {
      any hit in result { hit.slug == found.slug }
    }
  }

  present_in = Map.of(documents, document => (document.slug, document.contents.in_text))
  var by_title = List<Hit>(), by_text = List<Hit>()
  for at, page in documents {
    invariant every done in 0..at {
      if documents[done].is_page and every term in terms { satisfies(documents[done], term) } {
        (any hit in by_title { hit.slug == documents[done].slug })
          or any hit in by_text { hit.slug == documents[done].slug }
      }
    }

    if not page.is_page { continue }
    shared = page.contents.includes.map(
      included => present_in.get(included) else panic("included text is published")
    )
    present = Present {
      words: page.contents.in_text.words + shared.flat_map(it => it.words),
      abbreviations: page.contents.in_text.abbreviations + shared.flat_map(it => it.abbreviations),
    }

    if terms.all(term => term.is_among(page.contents.in_title)) {
      by_title.push(Hit { slug: page.slug, title: page.contents.title })
    } else if terms.all(term => term.is_among(present) or term.is_named_by(page.rewritten_by)) {
      by_text.push(Hit { slug: page.slug, title: page.contents.title })
    }
  }

  by_title + by_text
}

fn Term.is_among(self, present: Present) -> Bool {
  @alternatives.any(words => words.all(word => present.words.has(word)))
    or @abbreviations.any(it => present.abbreviations.has(it))
}

fn Term.is_named_by(self, rename_ids: [Text]) -> Bool { @rename_ids.any(id => rename_ids.has(id)) }

// One way of writing a name. A query has it if it has these words. So does a page, unless it's an
// abbreviation, which a page has to write in one of its `casings`. A full name has none of those.
data Spelling { words: Words, casings: List<Abbreviation> = [] }

fn Spelling.is_full_name(self) -> Bool { @casings.is_empty() }

// These are the forms that a rename replaces or writes, such as the plural. The first is the full
// name itself.
fn spellings_of(name: Name) -> List<Spelling> {
  claim any it in result { it.words == words_of(name.full) and it.is_full_name() }
  claim if name.abbreviation is some(short) {
    any it in result { it.words == words_of(short) }
  }

  var forms = forms_of(name.full, is_abbreviation: false)
  if name.abbreviation is some(short) { forms.append(forms_of(short, is_abbreviation: true)) }
  forms.map(form => Spelling { words: words_of(form.written), casings: casings_of(form) })
}

// As in a mention, an abbreviation like "DfE" may also be all in capitals.
fn casings_of(form: Form) -> List<Abbreviation> {
  if not form.is_abbreviation { return [] }
  var found: List<Abbreviation> = [Abbreviation(form.written)]
  if form.variation is not :plural { found.push_unique(Abbreviation(unicode.upper(form.written))) }
  found
}

// A rename that has started, with the spellings of its two names.
data Renaming { id: Text, old_name: List<Spelling>, new_name: List<Spelling>, notice: Notice }

fn Renaming.new(entry: Scheduled) -> Renaming {
  Names { old_name, new_name, .. } = entry.rename.names
  Renaming {
    id: entry.id,
    old_name: spellings_of(old_name),
    new_name: spellings_of(new_name),
    notice: Notice { old_name: old_name.full, new_name: new_name.full },
  }
}

fn Renaming.has_spelling(self, is_wanted: fn(Spelling) -> Bool) -> Bool {
  @old_name.any(is_wanted) or @new_name.any(is_wanted)
}

// What becomes of a longer name that has the old one inside it, as "Green Bonus" becomes "Green
// Aid" when Bonus is renamed.
fn Renaming.applied_to(self, name: [Text]) -> Words? {
  (old_words, new_words) = (@old_name[0].words, @new_name[0].words)
  for at in 0..name.size {
    if name[at..].first_items(old_words.size) == old_words {
      return name[..at] + new_words + name[at + old_words.size..]
    }
  }

  none
}

spec fn is_old_name(words: [Text], renaming: Renaming) -> Bool {
  any it in renaming.old_name { it.words == words }
}

spec fn looks_for(term: Term, spelling: Spelling) -> Bool {
  (not spelling.casings.is_empty() or term.alternatives.has(spelling.words))
    and every it in spelling.casings { term.abbreviations.has(it) }
}

spec fn follows(term: Term, renaming: Renaming) -> Bool {
  term.rename_ids.has(renaming.id)
    and (every it in renaming.old_name { looks_for(term, it) })
    and every it in renaming.new_name { looks_for(term, it) }
}

spec fn follows_only(term: Term, renamings: [Renaming]) -> Bool {
  every id in term.rename_ids {
    any renaming in renamings { renaming.id == id }
  }
}

pub fn wanted_by(query: Str, started: [Scheduled]) -> Wanted {
  claim every id in result.rename_ids {
    any entry in started { entry.id == id }
  }

  claim every entry in started {
    if is_old_name(words_of(query), Renaming(entry)) {
      every term in result.terms { follows(term, Renaming(entry)) }
    }
  }

  claim every term in result.terms {
    (every id in term.rename_ids { result.rename_ids.has(id) })
      and every words in term.alternatives {
        every word in words { result.words.has(word) }
      }
  }

  var notices = List<Notice>()
  terms = terms_of(
    words_of(query),
    written_words(query),
    started.map(entry => Renaming(entry)),
    edit notices,
  )
  abbreviations = Set.of(terms.flat_map(term => term.abbreviations)).keys()
  Wanted {
    words: all_words(terms),
    abbreviations,
    rename_ids: all_rename_ids(terms),
    terms,
    notices,
  }
}

fn all_words(terms: [Term]) -> Words {
  claim every term in terms {
    every words in term.alternatives {
      every word in words { result.has(word) }
    }
  }

  alternatives = terms.flat_map(term => term.alternatives)
  prove every term in terms {
    every words in term.alternatives { alternatives.has(words) }
  }

  all = alternatives.flat_map(words => words)
  prove every words in alternatives {
    every word in words { all.has(word) }
  }

  Set.of(all).keys()
}

fn all_rename_ids(terms: [Term]) -> List<Text> {
  claim every term in terms {
    every id in term.rename_ids { result.has(id) }
  }

  claim every id in result {
    any term in terms { term.rename_ids.has(id) }
  }

  Set.of(terms.flat_map(term => term.rename_ids)).keys()
}

// `written` has the same words as `query`, with their capitals.
fn terms_of(
  query: [Text],
  written: [Text],
  renamings: [Renaming],
  edit notices: List<Notice>,
) -> List<Term> {
  claim every term in result { follows_only(term, renamings) }
  claim every renaming in renamings {
    if is_old_name(query, renaming) {
      every term in result { follows(term, renaming) }
    }
  }

  known = renamings.flat_map(
    it => it.old_name.map(name => name.words) + it.new_name.map(name => name.words)
  )
  var terms = List<Term>(), at = 0, follows_name = false
  while at < query.size {
    invariant every renaming in renamings {
      if is_old_name(query, renaming) {
        (at == 0 or at == query.size) and every term in terms { follows(term, renaming) }
      }
    }

    matching = known.filter(name => query[at..].first_items(name.size) == name)

    // A rename may have changed or dropped the article before a name, or the "'s" after it.
    is_article = query[at] is "a" | "an" | "the"
      and known.any(name => query[at + 1..].first_items(name.size) == name)
    is_possessive = follows_name and query[at] == "s"
    follows_name = not matching.is_empty()
    if matching.is_empty() and (is_article or is_possessive) {
      at += 1
      continue
    }

    typed = query[at..at + (matching.map(name => name.size).max() else 1)]
    as_written = written[at..at + typed.size]
    is_abbreviation = renamings.any(
      renaming => renaming.has_spelling(
        it => it.casings.any(casing => casing.written == as_written)
      )
    )
    (term, renames) = term_for(typed, is_abbreviation, renamings)
    terms.push(term)

    // Without its capitals, an abbreviation among other words may be just a word.
    if is_abbreviation
        or typed.size == query.size
        or renamings.any(
          renaming => renaming.has_spelling(it => it.is_full_name() and it.words == typed)
        ) {
      for notice in renames { notices.push_unique(notice) }
    }

    at += typed.size
  }

  terms
}

// Follows a name through the renames in order, so the first of three names finds the third, and
// has a notice for each. The typed words count for themselves too, unless they're an abbreviation
// with its capitals.
fn term_for(typed: [Text], is_abbreviation: Bool, renamings: [Renaming]) -> (Term, List<Notice>) {
  claim follows_only(result.0, renamings)
  claim every renaming in renamings {
    if is_old_name(typed, renaming) { follows(result.0, renaming) }
  }

  alternatives: List<Words> = if is_abbreviation { [] } else { [copy typed] }
  var term = Term { alternatives, abbreviations: [], rename_ids: [] }, notices = List<Notice>()
  var aliases: List<Words> = [copy typed], later_names: List<Words> = [copy typed]
  var latest: Words = copy typed
  for renaming in renamings {
    if renaming.old_name.any(it => later_names.has(it.words)) {
      notices.push(renaming.notice)
      later_names.append(renaming.new_name.map(it => it.words))
      latest = renaming.new_name[0].words
    } else if renaming.applied_to(latest) is some(renamed) {
      later_names.push(renamed)
      aliases.push_unique(renamed)
      term.alternatives.push_unique(renamed)
      latest = renamed
    }

    if renaming.has_spelling(it => aliases.has(it.words)) {
      for it in renaming.old_name + renaming.new_name { aliases.push_unique(it.words) }
      term.follow(renaming)
    }
  }

  (term, notices)
}

fn Term.follow(edit self, renaming: Renaming) {
  claim follows(self, renaming) and @rename_ids == old @rename_ids + [renaming.id]
  claim (every it in old @alternatives { @alternatives.has(it) })
    and every it in old @abbreviations { @abbreviations.has(it) }

  all = renaming.old_name + renaming.new_name
  for at, spelling in all {
    invariant every done in 0..at { looks_for(self, all[done]) }

    if spelling.is_full_name() { @alternatives.push_unique(spelling.words) }
    for it in spelling.casings { @abbreviations.push_unique(it) }
  }

  @rename_ids.push(renaming.id)
}

// Whether this text has every word of this name.
spec fn has_words_of(edition: Edition, name: Words) -> Bool {
  every word in name { edition.words.has(word) }
}

// Once a rename has started, its old name finds each page that it rewrote, even through shared
// text, and each page whose own text has the words of the new name.
pub proof fn old_name_finds_renamed_pages(
  state: State,
  query: Str,
  now: Moment,
  index: Size,
  slug: Text,
) {
  spec started = site.calendar(state, now).started

  require index < started.size, state.is_public_page(slug)

  spec entry = started[index]
  spec names = entry.rename.names

  require words_of(query) == words_of(names.old_name.full)
    or (names.old_name.abbreviation is some(short) and words_of(query) == words_of(short))
  require site.has_rewritten(state, started, entry.id, slug)
    or (site.latest(state, started, slug) is some(edition)
      and has_words_of(edition, words_of(names.new_name.full)))

  claim if search(state, query, now) returns found {
    any hit in found.hits { hit.slug == slug }
  }

  wanted = wanted_by(query, started)
  page = scan(state, started, slug, wanted)
  prove is_old_name(words_of(query), Renaming(entry))
  prove site.latest(state, started, slug) is some(edition) and every word in wanted.words {
    if edition.words.has(word) { page.contents.in_text.words.has(word) }
  }

  prove if site.has_rewritten(state, started, entry.id, slug) and wanted.rename_ids.has(entry.id) {
    page.rewritten_by.has(entry.id)
  }

  spec new_words = words_of(names.new_name.full)
  prove Renaming(entry).id == entry.id
    and any it in Renaming(entry).new_name { it.words == new_words and it.is_full_name() }
  prove every term in wanted.terms { satisfies(page, term) } by {
    prove term.rename_ids.has(entry.id) and term.alternatives.has(new_words)
    prove wanted.rename_ids.has(entry.id) and every word in new_words { wanted.words.has(word) }
    prove page.rewritten_by.has(entry.id)
      or every word in new_words { page.contents.in_text.words.has(word) }
  }
}
