// Carries over the choices and wordings that an earlier release saved.
//
// Its ids were made from just the names, a block and the nearest heading. So one of those may stand
// for paragraphs that no longer share their decisions, and then its decision lapses.
import server/rules
import ./choices { Choices }
import ./ledgers { Ledger, Tracked }
import ./markup
import ./mention_ids { digest, paragraph_of }
import ./names { Names }
import ./site { Calendar }
import ./state { database, State }
import ./surveys
import ./wordings { Wording }

// Call this before anything is reviewed. If it's cut short, the next start does the rest.
pub fn carry_over_decisions() {
  for (id, slug) in pending(database.state()) {
    database.change(rules.no_caller(), (state, tx) => {
      carry_over(edit state, site.calendar(state, tx.now), id, slug)
    })
  }
}

// An earlier release's ids didn't say what kind of block they were for.
pub fn is_former(id: Str) -> Bool { not mention_ids.has_a_kind(id) }

pub fn has_former_ids(choices: Choices?) -> Bool {
  choices is some(saved) and saved.any((id, _) => is_former(id))
}

// The rename and the document of each row that has to be carried over.
pub fn pending(state: State) -> List<(Text, Text)> {
  chosen = state.decisions.all().keys().filter(key => has_former_ids(state.decisions.get(key)))
  reworded = state.ledgers.all().keys().filter(key => {
    state.ledgers.read(key, row => row.reworded().any(is_former)) == true
  })

  Set.of(chosen + reworded).keys()
}

pub fn carry_over(edit state: State, calendar: Calendar, id: Str, slug: Str) {
  rename = state.rename(id)
  choices = ledgers.standing_choices(state, calendar.started, id, slug)
  names = rename.names
  public = site.edition(state, calendar.started, slug)?.text else ""
  texts = Texts {
    public: Index(public, names),
    draft: Index(state.document(slug).draft else "", names),
    unrenamed: Index(state.published.get(slug)?.text else "", names),
  }

  if has_former_ids(state.decisions.get((id, slug))) {
    state.decisions.put((id, slug), texts.moved_choices(choices))
  }

  // After the start, the row only said which choices to leave out, and those are now gone.
  if rename.has_started(calendar.now) { return state.ledgers.remove((id, slug)) }
  former = if state.ledgers.has((id, slug)) {
    ledgers.caught_up(state, calendar.started, id, slug, names, (tracked, text) => {
      Index(text, names).note_lapses(edit tracked)
    })
  } else if ledgers.has_a_keep(choices) {
    texts.first_ledger(choices)
  } else {
    return
  }

  var row = Ledger {
    public: texts.moved(former.public),
    draft: texts.moved(former.draft),
    renames_seen: calendar.started.size,
  }

  row.public.follow(public, names)
  state.ledgers.put((id, slug), row)
}

// Today's ids of one text's paragraphs, by their former ones, and the ids of its mentions.
data Index { paragraphs: Map<Text, List<Text>>, mentions: Set<Text> }

fn Index.new(text: Str, names: Names) -> Index {
  (script, names_digest) = (markup.reparse(text), mention_ids.digest_of(names))
  var starts = List<Size>(), paragraphs = Map<Text, List<Text>>(), heading_digest = ""
  for at, token in script.tokens {
    if token.starts_block { starts.push(at) }
  }

  for at, id in mention_ids.at_tokens(script, starts, names) {
    words = script.excerpt(starts[at], script.block_end(starts[at]))
    if script.tokens[starts[at]].in_heading { heading_digest = digest(words) }
    former = digest("{names_digest} {heading_digest} {words}")
    paragraphs.get_or_insert(former, []).push(paragraph_of(id))
  }

  Index { paragraphs, mentions: Set.of(surveys.ids_in(text, names)) }
}

// How many of its paragraphs had this former id, or a mention with it.
fn Index.copies(self, id: Str) -> Int { @paragraphs.get(paragraph_of(id))?.size else 0 }

// What the earlier release made of a rename that gave a document this text.
fn Index.note_lapses(self, edit tracked: Tracked) {
  tracked.lapse_wordings(it => @copies(it.paragraph) < it.written_for.copies)
  if tracked.keeps.any((id, count) => @copies(id) < count) { tracked.has_lapsed = true }
}

// `unrenamed` is the text as it was published, before the renames that have started.
data Texts { public: Index, draft: Index, unrenamed: Index }

// Today's ids of the paragraphs that a decision covered.
fn Texts.heirs(self, paragraph: Str) -> List<Text> {
  found = (@public.paragraphs.get(paragraph) else []) + (@draft.paragraphs.get(paragraph) else [])
  Set.of(if found.is_empty() { @unrenamed.paragraphs.get(paragraph) else [] } else { found }).keys()
}

// Earlier releases found mentions in web addresses too.
type Fate = moved(Text) | lapsed | no_longer_a_mention

fn Texts.fate(self, mention_id: Str) -> Fate {
  heirs = @heirs(paragraph_of(mention_id)).map(heir => mention_ids.moved_to(mention_id, heir))
  if heirs.is_empty() { return :lapsed }
  match heirs.filter(
    id => @public.mentions.has(id) or @draft.mentions.has(id) or @unrenamed.mentions.has(id)
  ) {
    [] => :no_longer_a_mention
    [only] => :moved(only)
    else => :lapsed
  }
}

fn Texts.moved_choices(self, former: Choices) -> Choices {
  var choices = Choices()
  for id, choice in former {
    if @fate(id) is :moved(new_id) { choices[new_id] = choice }
  }

  choices
}

fn Texts.moved(self, former: Tracked) -> Tracked {
  var tracked = Tracked { has_lapsed: former.has_lapsed }
  for id, count in former.keeps {
    match @fate(id) {
      :moved(new_id) => tracked.keeps[new_id] = count
      :lapsed => tracked.has_lapsed = true
      :no_longer_a_mention => {}
    }
  }

  for wording in former.wordings {
    match @heirs(wording.paragraph) {
      [paragraph] => tracked.wordings.push(Wording { ..wording, paragraph })
      else => tracked.has_lapsed = true
    }
  }

  tracked
}

// The first releases had no record of keeps. One that the public text lacks has lapsed, unless it
// was made on the draft.
fn Texts.first_ledger(self, choices: Choices) -> Ledger {
  var row = Ledger {}
  for id, choice in choices {
    if choice is not :keep { continue }
    (in_public, in_draft) = (@public.copies(id), @draft.copies(id))
    if in_draft > in_public { row.draft.keeps[id] = in_draft }
    if in_public > 0 or in_draft == 0 or @unrenamed.copies(id) > 0 {
      row.public.keeps[id] = max(in_public, 1)
    }
  }

  row
}
