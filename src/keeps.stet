// Remembers which mentions each document's owner has kept, and the wordings that they've given, so
// that none lapses unnoticed.
//
// A decision belongs to a mention's id, which changes with its words and with the names. So a keep
// has lapsed once a text lacks its id. Each change that can cause that is recorded here, apart from
// the start of another rename, which saves nothing and is looked for when a row is read.
import ./mention_ids { paragraph_of, paragraphs_of }
import ./mentions { Target }
import ./names { Names, ProtectedNames }
import ./surveys
import ./reviews { Choices, Kept }
import ./site { Calendar, Scheduled }
import ./state { State }
import ./wordings { Layout, Wording }

pub data Keeps {
  public: Kept = Kept {},

  // The keeps and wordings that only the draft has. They don't affect the public text until one is
  // published.
  draft: Kept = Kept {},

  // Approvals of words that are no longer published. If those came back, they could undo a later
  // keep.
  outdated: Set<Text> = Set(),

  // How many renames had started when this was saved.
  renames_seen: Size = 0,
}

// All that a draft has to have, if publishing it is to make no keep lapse.
fn Keeps.of_both(self) -> Kept {
  var counts = copy @public.counts
  for id, count in @draft.counts { counts[id] = count }
  Kept {
    counts,
    has_lapsed: @public.has_lapsed or @draft.has_lapsed,
    wordings: @draft.wordings + @public.wordings,
  }
}

fn Keeps.count_wordings(self) -> Int { @public.wordings.size + @draft.wordings.size }

// The paragraphs that have a wording.
pub fn Keeps.reworded(self) -> Set<Text> {
  Set.of(@public.wordings.map(it => it.paragraph) + @draft.wordings.map(it => it.paragraph))
}

pub type Withdrawn = nothing | from_draft | from_public

fn Keeps.remove_wordings(edit self, paragraphs: Set<Text>) -> Withdrawn {
  (public, draft) = (@public.wordings.size, @draft.wordings.size)
  @public.wordings.retain(it => not paragraphs.has(it.paragraph))
  @draft.wordings.retain(it => not paragraphs.has(it.paragraph))
  if @public.wordings.size < public { return :from_public }
  if @draft.wordings.size < draft { :from_draft } else { :nothing }
}

// A document's keeps once the `earlier` renames have been made. None matters after its own starts.
fn current(state: State, earlier: [Scheduled], id: Str, slug: Str, names: Names) -> Keeps {
  caught_up(state, earlier, id, slug, names, (kept, text) => kept.follow(text, names))
}

// The same, where `follow` is given each text that those have made since the row was saved.
pub fn caught_up(
  state: State,
  earlier: [Scheduled],
  id: Str,
  slug: Str,
  names: Names,
  follow: fn(edit Kept, Str),
) -> Keeps {
  var found = state.keeps.get((id, slug)) else return Keeps { renames_seen: earlier.size }
  if earlier.any(entry => entry.id == id) { return Keeps {} }
  for at in found.renames_seen..earlier.size {
    if found.count_wordings() > 0 {
      retired = site.retired(earlier[..at + 1], at, names)
      found.public.lapse_wordings(it => it.has_old_wording(retired))
      found.draft.lapse_wordings(it => it.has_old_wording(retired))
    }

    renamed = state.renamed.get((earlier[at].id, slug)) else continue
    follow(edit found.public, renamed.text)
  }

  found.renames_seen = earlier.size
  found
}

// What to review a document's public text with, and what to review a draft of it with.
pub fn for_public(state: State, earlier: [Scheduled], id: Str, slug: Str, names: Names) -> Kept {
  current(state, earlier, id, slug, names).public
}

pub fn for_draft(state: State, earlier: [Scheduled], id: Str, slug: Str, names: Names) -> Kept {
  current(state, earlier, id, slug, names).of_both()
}

// The ids of the mentions in a document's public text and in its draft.
pub data Listed { public: List<Text>, draft: List<Text> }

pub fn Listed.new(public: Str?, draft: Str?, names: Names) -> Listed {
  Listed {
    public: surveys.ids_in(public else "", names),
    draft: surveys.ids_in(draft else "", names),
  }
}

// The keeps that these choices make, none of which has lapsed.
fn Listed.keeps(self, choices: Choices) -> Keeps {
  public = Kept(@public, choices)
  extra = Kept(@draft, choices).counts.filter((id, count) => count > (public.counts.get(id) else 0))
  Keeps { public, draft: Kept { counts: extra } }
}

// An owner's choices once they've made these. Those about words that have since been edited are
// dropped. So are approvals in a draft that would make one of the new keeps lapse.
pub fn Listed.merged(self, take choices: Choices, new: Choices) -> Choices {
  claim every id: Text {
    if new.has(id) {
      result.get(id) == new.get(id)
    } else if (old choices).get(id) is some(choice)
        and (@public.has(id)
          or (@draft.has(id) and (choice is :keep or not @overrules_draft(new)))) {
      result.get(id) == choice
    } else {
      not result.has(id)
    }
  }

  (public, draft) = (Set.of(@public), Set.of(@draft))
  overrules_draft = @overrules_draft(new)
  choices.retain((id, choice) => {
    public.has(id) or (draft.has(id) and (choice is :keep or not overrules_draft))
  })

  spec retained = choices
  for id, choice in new {
    invariant every other: Text {
      choices.get(other)
        == if new.has(other) and not _rest.has(other) {
          new.get(other)
        } else {
          retained.get(other)
        }
    }

    choices[id] = choice
  }

  choices
}

fn Listed.overrules_draft(self, new: Choices) -> Bool {
  claim if result {
    any id in @public { new.get(id) == :keep and @is_edited(id) }
  }

  Kept(@public, new).lapses_in(@draft)
}

// Whether the draft lacks this public mention, or one of its copies.
spec fn Listed.is_edited(self, id: Text) -> Bool {
  @draft.count(it => it == id) < @public.count(it => it == id)
}

// The public mentions that can't be kept without overruling an approval or a wording in the draft.
// `reworded` are the paragraphs that have a wording.
pub fn Listed.contested(self, choices: Choices, reworded: Set<Text>) -> Set<Text> {
  claim if @has_draft_approval(choices) {
    every id in @public { result.has(id) or not @is_edited(id) }
  }

  (public, draft) = (reviews.tally(@public), reviews.tally(@draft))
  drafted = reworded.intersection(paragraphs_of(@draft))
  has_own_answer = @has_draft_approval(choices) or not paragraphs_of(@public).has_all(drafted)
  var found = Set<Text>()
  for id in @public {
    is_edited = (draft.get(id) else 0) < (public.get(id) else 0)
    if (has_own_answer and is_edited) or drafted.has(paragraph_of(id)) { found.add(id) }
  }

  found
}

// Whether a mention that only the draft has was approved.
fn Listed.has_draft_approval(self, choices: Choices) -> Bool {
  claim every id, choice in choices {
    if choice is not :keep and @draft.has(id) and not @public.has(id) { result }
  }

  (public, draft) = (Set.of(@public), Set.of(@draft))
  choices.any((id, choice) => choice is not :keep and draft.has(id) and not public.has(id))
}

pub fn has_a_keep(choices: Choices) -> Bool { choices.any((_, choice) => choice is :keep) }

// Call this with an owner's merged choices, and the new ones among them, when they're saved.
pub fn record_choices(
  edit state: State,
  calendar: Calendar,
  id: Str,
  slug: Str,
  listed: Listed,
  choices: Choices,
  new: Choices,
) {
  if not state.keeps.has((id, slug)) and not has_a_keep(choices) { return }
  before = current(state, calendar.started, id, slug, state.rename(id).names)
  var after = Keeps { ..listed.keeps(choices), renames_seen: calendar.started.size }
  after.public.has_lapsed = before.public.lapses_in(listed.public)
  after.draft.has_lapsed = before.draft.lapses_in(listed.draft)
  after.public.wordings = before.public.wordings

  // A wording that only a draft has would otherwise undo a later keep, as an approval would.
  (public, draft) = (paragraphs_of(listed.public), paragraphs_of(listed.draft))
  after.draft.wordings = before.draft.wordings
  after.draft.lapse_wordings(it => not draft.has(it.paragraph))
  if listed.overrules_draft(new) { after.draft.wordings.retain(it => public.has(it.paragraph)) }
  state.keeps.put((id, slug), after)
}

// Saves a new wording for the public text and the draft, where they have its paragraph.
pub fn record_wording(
  edit state: State,
  calendar: Calendar,
  id: Str,
  slug: Str,
  wording: Wording,
  public: Layout,
  draft: Layout,
  target: Target,
) {
  var row = current(state, calendar.started, id, slug, target.names)
  _ = row.remove_wordings(Set.of([copy wording.paragraph]))
  row.public.wordings.append(public.fit([wording], target).standing)
  row.draft.wordings.append(
    draft.fit([wording], target).standing.filter(it => not row.public.wordings.has(it))
  )
  state.keeps.put((id, slug), row)
}

// Withdraws the wordings of these mentions' paragraphs. That isn't a lapse.
pub fn withdraw(
  edit state: State,
  calendar: Calendar,
  id: Str,
  slug: Str,
  ids: [Text],
) -> Withdrawn {
  var row = current(state, calendar.started, id, slug, state.rename(id).names)
  withdrawn = row.remove_wordings(paragraphs_of(ids))
  if withdrawn is not :nothing { state.keeps.put((id, slug), row) }
  withdrawn
}

// Call this just before a text is published.
pub fn record_publishing(edit state: State, calendar: Calendar, slug: Str, text: Str) {
  for (id, rename) in state.renames.all().to_list() {
    if rename.has_started(calendar.now) or not state.keeps.has((id, slug)) { continue }
    before = current(state, calendar.started, id, slug, rename.names)
    (ids, choices) = (surveys.ids_in(text, rename.names), state.choices(id, slug))
    approved = Set.of(choices.filter((_, choice) => choice is not :keep).keys())
    var both = before.of_both()
    both.refit(text, rename.names)
    state.keeps.put((id, slug), Keeps {
      public: Kept {
        ..Kept(ids, choices),
        has_lapsed: both.lapses_in(ids),
        wordings: both.wordings,
      },
      outdated: before.outdated.union(approved.difference(Set.of(ids))),
      renames_seen: calendar.started.size,
    })
  }
}

// Call this when a rename's names change in a way that gives every mention a new id.
pub fn record_new_ids(edit state: State, id: Str) {
  for key in state.keeps.keys_in(:under(id)) {
    _ = state.keeps.update(key, row => {
      both = row.of_both()
      row.public.has_lapsed = both.lapses_in([]) or not both.wordings.is_empty()
      row.public.wordings.clear()
      row.draft.wordings.clear()
    })
  }
}

// The documents that have a wording that would lapse if just the protected names became these, with
// the rows to save for them then.
pub fn lapsed_by_protecting(
  state: State,
  clock: Moment,
  id: Str,
  protected_names: ProtectedNames,
) -> List<(Text, Keeps)> {
  before = state.rename(id).names
  if protected_names == before.protected_names { return [] }
  (after, started) = (Names { ..before, protected_names }, site.calendar(state, clock).started)
  var rows = List<(Text, Keeps)>()
  for (_, slug) in state.keeps.keys_in(:under(id)) {
    var row = current(state, started, id, slug, before)
    count = row.count_wordings()
    if count == 0 { continue }
    row.public.refit(site.edition(state, started, slug)?.text else "", after)
    row.draft.refit(state.document(slug).draft else "", after)
    if row.count_wordings() < count { rows.push((slug, row)) }
  }

  rows
}
