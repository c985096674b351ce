// Brings what an earlier release saved up to date, as the server starts. No other file has code for
// that data, apart from the exception that two of the store's rules make for this one.
import error
import server/rules
import ./choices { Choices }
import ./dossiers
import ./ledgers { Ledger, Tracked }
import ./markup
import ./mention_ids { digest, paragraph_of }
import ./names { Names }
import ./reviews
import ./site { Calendar, Scheduled }
import ./state { database, State }
import ./surveys
import ./wordings { Wording }

// Call this before serving. If it's cut short, the next start does the rest.
pub fn run() {
  carry_over_decisions()
  remake_out_of_date()
}

// An earlier release's ids were made from just the names, a block and the nearest heading. So one
// may stand for paragraphs that no longer share their decisions, and then its decision lapses.
fn carry_over_decisions() {
  for (id, slug) in pending(database.state()) {
    database.change(rules.no_caller(), (state, tx) => {
      carry_over(edit state, site.calendar(state, tx.now), id, slug)
    })
  }
}

// Nor did they say what kind of block they were for.
fn is_former(id: Str) -> Bool { not mention_ids.has_a_kind(id) }

pub fn has_former_ids(choices: Choices?) -> Bool {
  choices is some(saved) and saved.any((id, _) => is_former(id))
}

// Whether each of these wordings is one that an earlier release saved, under whatever id.
pub fn is_carried_over(was: Set<(Text, Text, Bool)>, now: Set<(Text, Text, Bool)>) -> Bool {
  former = Set.of(was.filter(it => is_former(it.0)).map(it => (it.1, it.2)))
  now.all(it => former.has((it.1, it.2)))
}

// The rename and the document of each row that has to be carried over.
fn pending(state: State) -> List<(Text, Text)> {
  chosen = state.decisions.all().keys().filter(key => has_former_ids(state.decisions.get(key)))
  reworded = state.ledgers.all().keys().filter(key => {
    state.ledgers.read(key, ledger => ledger.reworded().any(is_former)) == true
  })

  Set.of(chosen + reworded).keys()
}

fn carry_over(edit state: State, calendar: Calendar, id: Str, slug: Str) {
  rename = state.rename(id)
  choices = ledgers.standing_choices(state, calendar.started, id, slug)
  names = rename.names
  public = site.edition(state, calendar.started, slug)?.text else ""
  texts = Texts {
    public: Index(public, names),
    draft: Index(state.document(slug).draft else "", names),
    unrenamed: Index(state.published.get(slug)?.text else "", names),
  }

  if has_former_ids(state.decisions.get((id, slug))) {
    state.decisions.put((id, slug), texts.moved_choices(choices))
  }

  // After the start, the ledger only said which choices to leave out, and those are now gone.
  if rename.has_started(calendar.now) { return state.ledgers.remove((id, slug)) }
  former = if state.ledgers.get((id, slug)) is some(saved) {
    caught_up(saved, state, calendar.started, slug, names)
  } else if ledgers.has_a_keep(choices) {
    texts.first_ledger(choices)
  } else {
    return
  }

  var ledger = Ledger {
    public: texts.moved(former.public),
    draft: texts.moved(former.draft),
    renames_seen: calendar.started.size,
  }

  ledger.public.follow(public, names)
  state.ledgers.put((id, slug), ledger)
}

// Follows a ledger through the renames that have started since it was saved, by its former ids.
fn caught_up(
  take ledger: Ledger,
  state: State,
  started: [Scheduled],
  slug: Str,
  names: Names,
) -> Ledger {
  for at in ledger.renames_seen..started.size {
    ledger.lapse_retired_wordings(started[..at + 1], names)
    renamed = state.renamed.get((started[at].id, slug)) else continue
    Index(renamed.text, names).note_lapses(edit ledger.public)
  }

  ledger
}

// Today's ids of one text's paragraphs, by their former ones, and the ids of its mentions.
data Index { paragraphs: Map<Text, List<Text>>, mentions: Set<Text> }

fn Index.new(text: Str, names: Names) -> Index {
  (script, names_digest) = (markup.reparse(text), mention_ids.digest_of(names))
  var starts = List<Size>(), paragraphs = Map<Text, List<Text>>(), heading_digest = ""
  for at, token in script.tokens {
    if token.starts_block { starts.push(at) }
  }

  for at, id in mention_ids.at_tokens(script, starts, names) {
    words = script.excerpt(starts[at], script.block_end(starts[at]))
    if script.tokens[starts[at]].in_heading { heading_digest = digest(words) }
    former = digest("{names_digest} {heading_digest} {words}")
    paragraphs.get_or_insert(former, []).push(paragraph_of(id))
  }

  Index { paragraphs, mentions: Set.of(surveys.ids_in(text, names)) }
}

// How many of its paragraphs had this former id, or a mention with it.
fn Index.copies(self, id: Str) -> Int { @paragraphs.get(paragraph_of(id))?.size else 0 }

// What the earlier release made of a rename that gave a document this text.
fn Index.note_lapses(self, edit tracked: Tracked) {
  tracked.lapse_wordings(it => @copies(it.paragraph) < it.written_for.copies)
  if tracked.keeps.any((id, count) => @copies(id) < count) { tracked.has_lapsed = true }
}

// `unrenamed` is the text as it was published, before the renames that have started.
data Texts { public: Index, draft: Index, unrenamed: Index }

// Today's ids of the paragraphs that a decision covered.
fn Texts.heirs(self, paragraph: Str) -> List<Text> {
  found = (@public.paragraphs.get(paragraph) else []) + (@draft.paragraphs.get(paragraph) else [])
  Set.of(if found.is_empty() { @unrenamed.paragraphs.get(paragraph) else [] } else { found }).keys()
}

// Earlier releases found mentions in web addresses too.
type Fate = moved(Text) | lapsed | no_longer_a_mention

fn Texts.fate(self, mention_id: Str) -> Fate {
  heirs = @heirs(paragraph_of(mention_id)).map(heir => mention_ids.moved_to(mention_id, heir))
  if heirs.is_empty() { return :lapsed }
  match heirs.filter(
    id => @public.mentions.has(id) or @draft.mentions.has(id) or @unrenamed.mentions.has(id)
  ) {
    [] => :no_longer_a_mention
    [only] => :moved(only)
    else => :lapsed
  }
}

fn Texts.moved_choices(self, former: Choices) -> Choices {
  var choices = Choices()
  for id, choice in former {
    if @fate(id) is :moved(new_id) { choices[new_id] = choice }
  }

  choices
}

fn Texts.moved(self, former: Tracked) -> Tracked {
  var tracked = Tracked { has_lapsed: former.has_lapsed }
  for id, count in former.keeps {
    match @fate(id) {
      :moved(new_id) => tracked.keeps[new_id] = count
      :lapsed => tracked.has_lapsed = true
      :no_longer_a_mention => {}
    }
  }

  for wording in former.wordings {
    match @heirs(wording.paragraph) {
      [paragraph] => tracked.wordings.push(Wording { ..wording, paragraph })
      else => tracked.has_lapsed = true
    }
  }

  tracked
}

// The first releases had no record of keeps. One that the public text lacks has lapsed, unless it
// was made on the draft.
fn Texts.first_ledger(self, choices: Choices) -> Ledger {
  var ledger = Ledger {}
  for id, choice in choices {
    if choice is not :keep { continue }
    (in_public, in_draft) = (@public.copies(id), @draft.copies(id))
    if in_draft > in_public { ledger.draft.keeps[id] = in_draft }
    if in_public > 0 or in_draft == 0 or @unrenamed.copies(id) > 0 {
      ledger.public.keeps[id] = max(in_public, 1)
    }
  }

  ledger
}

// An earlier release may have treated a mention differently, and the waiting rename mustn't start
// with the texts that it made.
fn remake_out_of_date() {
  saved = database.state()
  keys = out_of_date(saved, site.calendar(saved, Clock.now()))
  if keys.is_empty() { return }
  for (_, slug) in keys {
    database.change(rules.no_caller(), (state, tx) => remake(edit state, tx.now, slug))
  }

  Log.line("texts of the waiting rename that were made again, or wait to be settled: {keys.size}")
}

// Whether the text that this rename has saved, if any, is the rewrite that would be made today.
spec fn is_up_to_date(state: State, calendar: Calendar, next: Scheduled, slug: Text) -> Bool {
  saved = state.renamed.row((next.id, slug)) else return true
  current = site.latest(state, calendar.started, slug) else return false
  sought = site.target_after(calendar.started, next.rename.names)
  tracked = ledgers.for_public(state, calendar.started, next.id, slug, next.rename.names)
  standing = ledgers.standing_choices(state, calendar.started, next.id, slug)
  found = reviews.review(current.text, sought, standing, tracked)
  saved.text == found.rewritten()
}

// The keys of the waiting rename's texts that aren't up to date.
fn out_of_date(state: State, calendar: Calendar) -> List<(Text, Text)> {
  claim if calendar.waiting is some(next) {
    every slug: Text {
      if state.published.has(slug) {
        result.has((next.id, slug)) or is_up_to_date(state, calendar, next, slug)
      }
    }
  }

  next = calendar.waiting else return []
  sought = site.target_after(calendar.started, next.rename.names)
  var keys = List<(Text, Text)>()
  slugs = state.published.all().keys()
  for at, slug in slugs {
    invariant every done in 0..at {
      keys.has((next.id, slugs[done])) or is_up_to_date(state, calendar, next, slugs[done])
    }

    saved = state.renamed.get((next.id, slug)) else continue
    dossier = dossiers.of_public(state, calendar.started, next.id, slug, sought)
      else panic("it's published")
    if saved.text != dossier.review(sought).rewritten() { keys.push((next.id, slug)) }
  }

  keys
}

// Makes one of those texts again. If it can't be made yet, the rename leaves its document alone.
fn remake(edit state: State, clock: Moment, slug: Str) {
  dates = site.calendar(state, clock)
  next = dates.waiting else return
  site.refresh(edit state, dates, slug) catch error.Error { status: 409, .. } {
    state.renamed.remove((next.id, slug))
  }
}
