// Remembers which mentions each document's owner has kept, and the wordings that they've given, so
// that none lapses unnoticed.
//
// A decision belongs to a mention's id, which changes with its words and with the names. So a keep
// has lapsed once a text lacks its id. Each change that can cause that is recorded here, apart from
// the start of another rename, which saves nothing and is looked for when a row is read.
import ./choices { Choices, Listed }
import ./mention_ids { paragraphs_of, tally }
import ./mentions { Target }
import ./names { Names, ProtectedNames }
import ./site { Calendar, Scheduled }
import ./state { State }
import ./surveys
import ./wordings { Layout, Wording }

// The decisions that mustn't lapse unnoticed. `counts` says how many times a text had each kept id,
// since identical paragraphs share theirs. A wording that lapses counts as a keep that has.
pub data Kept {
  counts: Map<Text, Int> = Map(),
  has_lapsed: Bool = false,
  wordings: List<Wording> = [],
}

pub fn Kept.new(ids: [Text], choices: Choices) -> Kept {
  Kept { counts: tally(ids).filter((id, _) => choices.get(id) == :keep) }
}

// Whether a keep has lapsed, or does so in a text whose mentions have these ids.
pub fn Kept.lapses_in(self, ids: [Text]) -> Bool {
  claim result == (@has_lapsed or any id, count in @counts { ids.count(it => it == id) < count })

  if @has_lapsed or @counts.is_empty() { return @has_lapsed }
  present = tally(ids)
  @counts.any((id, count) => (present.get(id) else 0) < count)
}

// Carries the wordings over to this text, and drops those that lapse in it.
pub fn Kept.refit(edit self, text: Str, names: Names) {
  if @wordings.is_empty() { return }
  target = Target(names)
  fit = wordings.layout(text, target).fit(@wordings, target)
  @wordings = fit.standing
  if fit.has_lapsed { @has_lapsed = true }
}

// The same for a public text, in which a keep that lapses does so for good.
pub fn Kept.follow(edit self, text: Str, names: Names) {
  @refit(text, names)
  if @lapses_in(surveys.ids_in(text, names)) { @has_lapsed = true }
}

// Drops the wordings that have lapsed for another reason.
pub fn Kept.lapse_wordings(edit self, lapses: fn(Wording) -> Bool) {
  count = @wordings.size
  @wordings.retain(wording => not lapses(wording))
  if @wordings.size < count { @has_lapsed = true }
}

pub data Keeps {
  public: Kept = Kept {},

  // The keeps and wordings that only the draft has. They don't affect the public text until one is
  // published.
  draft: Kept = Kept {},

  // Approvals of words that are no longer published. If those came back, they could undo a later
  // keep.
  outdated: Set<Text> = Set(),

  // How many renames had started when this was saved.
  renames_seen: Size = 0,
}

// All that a draft has to have, if publishing it is to make no keep lapse.
fn Keeps.of_both(self) -> Kept {
  var counts = copy @public.counts
  for id, count in @draft.counts { counts[id] = count }
  Kept {
    counts,
    has_lapsed: @public.has_lapsed or @draft.has_lapsed,
    wordings: @draft.wordings + @public.wordings,
  }
}

fn Keeps.count_wordings(self) -> Int { @public.wordings.size + @draft.wordings.size }

// The paragraphs that have a wording.
pub fn Keeps.reworded(self) -> Set<Text> {
  Set.of(@public.wordings.map(it => it.paragraph) + @draft.wordings.map(it => it.paragraph))
}

pub type Withdrawn = nothing | from_draft | from_public

fn Keeps.remove_wordings(edit self, paragraphs: Set<Text>) -> Withdrawn {
  (public, draft) = (@public.wordings.size, @draft.wordings.size)
  @public.wordings.retain(it => not paragraphs.has(it.paragraph))
  @draft.wordings.retain(it => not paragraphs.has(it.paragraph))
  if @public.wordings.size < public { return :from_public }
  if @draft.wordings.size < draft { :from_draft } else { :nothing }
}

// A document's keeps once the `earlier` renames have been made. None matters after its own starts.
fn current(state: State, earlier: [Scheduled], id: Str, slug: Str, names: Names) -> Keeps {
  caught_up(state, earlier, id, slug, names, (kept, text) => kept.follow(text, names))
}

// The same, where `follow` is given each text that those have made since the row was saved.
pub fn caught_up(
  state: State,
  earlier: [Scheduled],
  id: Str,
  slug: Str,
  names: Names,
  follow: fn(edit Kept, Str),
) -> Keeps {
  var found = state.keeps.get((id, slug)) else return Keeps { renames_seen: earlier.size }
  if earlier.any(entry => entry.id == id) { return Keeps {} }
  for at in found.renames_seen..earlier.size {
    if found.count_wordings() > 0 {
      retired = site.retired(earlier[..at + 1], at, names)
      found.public.lapse_wordings(it => it.has_old_wording(retired))
      found.draft.lapse_wordings(it => it.has_old_wording(retired))
    }

    renamed = state.renamed.get((earlier[at].id, slug)) else continue
    follow(edit found.public, renamed.text)
  }

  found.renames_seen = earlier.size
  found
}

// What to review a document's public text with, and what to review a draft of it with.
pub fn for_public(state: State, earlier: [Scheduled], id: Str, slug: Str, names: Names) -> Kept {
  current(state, earlier, id, slug, names).public
}

pub fn for_draft(state: State, earlier: [Scheduled], id: Str, slug: Str, names: Names) -> Kept {
  current(state, earlier, id, slug, names).of_both()
}

// The keeps that these choices make, none of which has lapsed.
fn Keeps.new(listed: Listed, choices: Choices) -> Keeps {
  public = Kept(listed.public, choices)
  extra =
    Kept(listed.draft, choices).counts.filter((id, count) => count > (public.counts.get(id) else 0))
  Keeps { public, draft: Kept { counts: extra } }
}

pub fn has_a_keep(choices: Choices) -> Bool { choices.any((_, choice) => choice is :keep) }

// Call this with an owner's merged choices, and the new ones among them, when they're saved.
pub fn record_choices(
  edit state: State,
  calendar: Calendar,
  id: Str,
  slug: Str,
  listed: Listed,
  choices: Choices,
  new: Choices,
) {
  if not state.keeps.has((id, slug)) and not has_a_keep(choices) { return }
  before = current(state, calendar.started, id, slug, state.rename(id).names)
  var after = Keeps { ..Keeps(listed, choices), renames_seen: calendar.started.size }
  after.public.has_lapsed = before.public.lapses_in(listed.public)
  after.draft.has_lapsed = before.draft.lapses_in(listed.draft)
  after.public.wordings = before.public.wordings

  // A wording that only a draft has would otherwise undo a later keep, as an approval would.
  (public, draft) = (paragraphs_of(listed.public), paragraphs_of(listed.draft))
  after.draft.wordings = before.draft.wordings
  after.draft.lapse_wordings(it => not draft.has(it.paragraph))
  if listed.overrules_draft(new) { after.draft.wordings.retain(it => public.has(it.paragraph)) }
  state.keeps.put((id, slug), after)
}

// Saves a new wording for the public text and the draft, where they have its paragraph.
pub fn record_wording(
  edit state: State,
  calendar: Calendar,
  id: Str,
  slug: Str,
  wording: Wording,
  public: Layout,
  draft: Layout,
  target: Target,
) {
  var row = current(state, calendar.started, id, slug, target.names)
  _ = row.remove_wordings(Set.of([copy wording.paragraph]))
  row.public.wordings.append(public.fit([wording], target).standing)
  row.draft.wordings.append(
    draft.fit([wording], target).standing.filter(it => not row.public.wordings.has(it))
  )
  state.keeps.put((id, slug), row)
}

// Withdraws the wordings of these mentions' paragraphs. That isn't a lapse.
pub fn withdraw(
  edit state: State,
  calendar: Calendar,
  id: Str,
  slug: Str,
  ids: [Text],
) -> Withdrawn {
  var row = current(state, calendar.started, id, slug, state.rename(id).names)
  withdrawn = row.remove_wordings(paragraphs_of(ids))
  if withdrawn is not :nothing { state.keeps.put((id, slug), row) }
  withdrawn
}

// Call this just before a text is published.
pub fn record_publishing(edit state: State, calendar: Calendar, slug: Str, text: Str) {
  for (id, rename) in state.renames.all().to_list() {
    if rename.has_started(calendar.now) or not state.keeps.has((id, slug)) { continue }
    before = current(state, calendar.started, id, slug, rename.names)
    (ids, choices) = (surveys.ids_in(text, rename.names), state.choices(id, slug))
    approved = Set.of(choices.filter((_, choice) => choice is not :keep).keys())
    var both = before.of_both()
    both.refit(text, rename.names)
    state.keeps.put((id, slug), Keeps {
      public: Kept {
        ..Kept(ids, choices),
        has_lapsed: both.lapses_in(ids),
        wordings: both.wordings,
      },
      outdated: before.outdated.union(approved.difference(Set.of(ids))),
      renames_seen: calendar.started.size,
    })
  }
}

// Call this when a rename's names change in a way that gives every mention a new id.
pub fn record_new_ids(edit state: State, id: Str) {
  for key in state.keeps.keys_in(:under(id)) {
    _ = state.keeps.update(key, row => {
      both = row.of_both()
      row.public.has_lapsed = both.lapses_in([]) or not both.wordings.is_empty()
      row.public.wordings.clear()
      row.draft.wordings.clear()
    })
  }
}

// The documents that have a wording that would lapse if just the protected names became these, with
// the rows to save for them then.
pub fn lapsed_by_protecting(
  state: State,
  clock: Moment,
  id: Str,
  protected_names: ProtectedNames,
) -> List<(Text, Keeps)> {
  before = state.rename(id).names
  if protected_names == before.protected_names { return [] }
  (after, started) = (Names { ..before, protected_names }, site.calendar(state, clock).started)
  var rows = List<(Text, Keeps)>()
  for (_, slug) in state.keeps.keys_in(:under(id)) {
    var row = current(state, started, id, slug, before)
    count = row.count_wordings()
    if count == 0 { continue }
    row.public.refit(site.edition(state, started, slug)?.text else "", after)
    row.draft.refit(state.document(slug).draft else "", after)
    if row.count_wordings() < count { rows.push((slug, row)) }
  }

  rows
}
