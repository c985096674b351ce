// A document's ledger for a rename tracks the decisions that mustn't lapse unnoticed, which are its
// owner's keeps and wordings. All of the rules for lapsing are here.
//
// A decision belongs to a mention's id, which changes with its words and with the names. So it has
// lapsed once a text lacks its id. Each change that can cause that is recorded here, apart from the
// start of another rename, which saves nothing and is looked for when a ledger is read.
import server/store
import ./choices { Choices, Listed }
import ./mention_ids { paragraph_of, paragraphs_of, tally }
import ./mentions { Target }
import ./names { Names, ProtectedNames }
import ./site { Calendar, Scheduled }
import ./state { State }
import ./surveys
import ./wordings { Layout, Wording }

// The keeps and wordings of one text. `keeps` says how many times it had each kept id, since
// identical paragraphs share theirs. `has_lapsed` is true once one of either kind has lapsed.
pub data Tracked {
  keeps: Map<Text, Int> = Map(),
  has_lapsed: Bool = false,
  wordings: List<Wording> = [],
}

pub Tracked is store.Row { keeps as "counts" }

pub fn Tracked.new(ids: [Text], choices: Choices) -> Tracked {
  Tracked { keeps: tally(ids).filter((id, _) => choices.get(id) == :keep) }
}

// Whether a keep has lapsed, or does so in a text whose mentions have these ids.
pub fn Tracked.lapses_in(self, ids: [Text]) -> Bool {
  claim result == (@has_lapsed or any id, count in @keeps { ids.count(it => it == id) < count })

  if @has_lapsed or @keeps.is_empty() { return @has_lapsed }
  present = tally(ids)
  @keeps.any((id, count) => (present.get(id) else 0) < count)
}

// Carries the wordings over to this text, and drops those that lapse in it.
pub fn Tracked.refit(edit self, text: Str, names: Names) {
  if @wordings.is_empty() { return }
  target = Target(names)
  fit = wordings.layout(text, target).fit(@wordings, target)
  @wordings = fit.standing
  if fit.has_lapsed { @has_lapsed = true }
}

// The same for a public text, in which a keep that lapses does so for good.
pub fn Tracked.follow(edit self, text: Str, names: Names) {
  @refit(text, names)
  if @lapses_in(surveys.ids_in(text, names)) { @has_lapsed = true }
}

// Drops the wordings that have lapsed for another reason.
pub fn Tracked.lapse_wordings(edit self, lapses: fn(Wording) -> Bool) {
  count = @wordings.size
  @wordings.retain(wording => not lapses(wording))
  if @wordings.size < count { @has_lapsed = true }
}

pub data Ledger {
  public: Tracked = Tracked {},

  // The keeps and wordings that only the draft has. They don't affect the public text until one is
  // published.
  draft: Tracked = Tracked {},

  // Approvals of words that are no longer published. If those came back, they could undo a later
  // keep.
  outdated: Set<Text> = Set(),

  // How many renames had started when this was saved.
  renames_seen: Size = 0,
}

// All that a draft has to have, if publishing it is to make no keep lapse.
fn Ledger.of_both(self) -> Tracked {
  var keeps = copy @public.keeps
  for id, count in @draft.keeps { keeps[id] = count }
  Tracked {
    keeps,
    has_lapsed: @public.has_lapsed or @draft.has_lapsed,
    wordings: @draft.wordings + @public.wordings,
  }
}

fn Ledger.count_wordings(self) -> Int { @public.wordings.size + @draft.wordings.size }

// The paragraphs that have a wording.
pub fn Ledger.reworded(self) -> Set<Text> {
  Set.of(@public.wordings.map(it => it.paragraph) + @draft.wordings.map(it => it.paragraph))
}

pub type Withdrawn = nothing | from_draft | from_public

fn Ledger.remove_wordings(edit self, paragraphs: Set<Text>) -> Withdrawn {
  (public, draft) = (@public.wordings.size, @draft.wordings.size)
  @public.wordings.retain(it => not paragraphs.has(it.paragraph))
  @draft.wordings.retain(it => not paragraphs.has(it.paragraph))
  if @public.wordings.size < public { return :from_public }
  if @draft.wordings.size < draft { :from_draft } else { :nothing }
}

// Drops the wordings that have the old name of the last of the `made` renames.
pub fn Ledger.lapse_retired_wordings(edit self, made: [Scheduled], names: Names) {
  if @count_wordings() == 0 { return }
  retired = site.retired(made, made.size - 1, names)
  @public.lapse_wordings(it => it.has_old_name(retired))
  @draft.lapse_wordings(it => it.has_old_name(retired))
}

// A document's ledger after the `made` renames. Nothing is tracked after its own.
fn current(state: State, made: [Scheduled], id: Str, slug: Str, names: Names) -> Ledger {
  var ledger = state.ledgers.get((id, slug)) else return Ledger { renames_seen: made.size }
  if site.is_among(made, id) { return Ledger {} }
  for at in ledger.renames_seen..made.size {
    ledger.lapse_retired_wordings(made[..at + 1], names)
    renamed = state.renamed.get((made[at].id, slug)) else continue
    ledger.public.follow(renamed.text, names)
  }

  ledger.renames_seen = made.size
  ledger
}

// What to review a document's public text with, and what to review a draft of it with.
pub fn for_public(state: State, made: [Scheduled], id: Str, slug: Str, names: Names) -> Tracked {
  current(state, made, id, slug, names).public
}

pub fn for_draft(state: State, made: [Scheduled], id: Str, slug: Str, names: Names) -> Tracked {
  current(state, made, id, slug, names).of_both()
}

// The choices that an owner has saved and that still stand, which are what new ones are added to.
// To review a text, use src/dossiers.stet. Once the rename has been made no wording can be
// withdrawn, so the choices that one had replaced are left out.
pub fn standing_choices(state: State, made: [Scheduled], id: Str, slug: Str) -> Choices {
  claim every mention: Text {
    is_outdated = state.ledgers.row((id, slug)) is some(ledger) and ledger.outdated.has(mention)
    given = if is_outdated { none } else { state.decisions.row((id, slug))?.get(mention) }
    result.get(mention) == given or (result.get(mention) is none and site.is_among(made, id))
  }

  saved = state.decisions.get((id, slug)) else return Choices()
  outdated = state.ledgers.read((id, slug), ledger => ledger.outdated) else return saved
  standing = saved.filter((mention_id, _) => not outdated.has(mention_id))
  if not site.is_among(made, id) { return standing }
  reworded = state.ledgers.read((id, slug), ledger => ledger.reworded()) else return standing
  standing.filter((mention_id, _) => not reworded.has(paragraph_of(mention_id)))
}

// It has just the keeps among these choices, none of which has lapsed.
fn Ledger.new(listed: Listed, choices: Choices) -> Ledger {
  public = Tracked(listed.public, choices)
  extra = Tracked(listed.draft, choices).keeps
    .filter((id, count) => count > (public.keeps.get(id) else 0))
  Ledger { public, draft: Tracked { keeps: extra } }
}

pub fn has_a_keep(choices: Choices) -> Bool { choices.any((_, choice) => choice is :keep) }

// Call this with an owner's merged choices, and the new ones among them, when they're saved.
pub fn record_choices(
  edit state: State,
  calendar: Calendar,
  id: Str,
  slug: Str,
  listed: Listed,
  choices: Choices,
  new: Choices,
) {
  if not state.ledgers.has((id, slug)) and not has_a_keep(choices) { return }
  before = current(state, calendar.started, id, slug, state.rename(id).names)
  var after = Ledger { ..Ledger(listed, choices), renames_seen: calendar.started.size }
  after.public.has_lapsed = before.public.lapses_in(listed.public)
  after.draft.has_lapsed = before.draft.lapses_in(listed.draft)
  after.public.wordings = before.public.wordings

  // A wording that only a draft has would otherwise undo a later keep, as an approval would.
  (public, draft) = (paragraphs_of(listed.public), paragraphs_of(listed.draft))
  after.draft.wordings = before.draft.wordings
  after.draft.lapse_wordings(it => not draft.has(it.paragraph))
  if listed.overrules_draft(new) { after.draft.wordings.retain(it => public.has(it.paragraph)) }
  state.ledgers.put((id, slug), after)
}

// Saves a new wording for the public text and the draft, where they have its paragraph.
pub fn record_wording(
  edit state: State,
  calendar: Calendar,
  id: Str,
  slug: Str,
  wording: Wording,
  public: Layout,
  draft: Layout,
  target: Target,
) {
  var ledger = current(state, calendar.started, id, slug, target.names)
  _ = ledger.remove_wordings(Set.of([copy wording.paragraph]))
  ledger.public.wordings.append(public.fit([wording], target).standing)
  ledger.draft.wordings.append(
    draft.fit([wording], target).standing.filter(it => not ledger.public.wordings.has(it))
  )
  state.ledgers.put((id, slug), ledger)
}

// Withdraws the wordings of these mentions' paragraphs. That isn't a lapse.
pub fn withdraw(
  edit state: State,
  calendar: Calendar,
  id: Str,
  slug: Str,
  ids: [Text],
) -> Withdrawn {
  var ledger = current(state, calendar.started, id, slug, state.rename(id).names)
  withdrawn = ledger.remove_wordings(paragraphs_of(ids))
  if withdrawn is not :nothing { state.ledgers.put((id, slug), ledger) }
  withdrawn
}

// Call this just before a text is published.
pub fn record_publishing(edit state: State, calendar: Calendar, slug: Str, text: Str) {
  for (id, rename) in state.renames.all().to_list() {
    if rename.has_started(calendar.now) or not state.ledgers.has((id, slug)) { continue }
    before = current(state, calendar.started, id, slug, rename.names)
    (ids, choices) =
      (surveys.ids_in(text, rename.names), standing_choices(state, calendar.started, id, slug))
    approved = Set.of(choices.filter((_, choice) => choice is not :keep).keys())
    var both = before.of_both()
    both.refit(text, rename.names)
    state.ledgers.put((id, slug), Ledger {
      public: Tracked {
        ..Tracked(ids, choices),
        has_lapsed: both.lapses_in(ids),
        wordings: both.wordings,
      },
      outdated: before.outdated.union(approved.difference(Set.of(ids))),
      renames_seen: calendar.started.size,
    })
  }
}

// Call this when a rename's names change in a way that gives every mention a new id.
pub fn record_new_ids(edit state: State, id: Str) {
  for key in state.ledgers.keys_in(:under(id)) {
    _ = state.ledgers.update(key, ledger => {
      both = ledger.of_both()
      ledger.public.has_lapsed = both.lapses_in([]) or not both.wordings.is_empty()
      ledger.public.wordings.clear()
      ledger.draft.wordings.clear()
    })
  }
}

// The documents that have a wording that would lapse if just the protected names became these, with
// the ledgers to save for them then.
pub fn lapsed_by_protecting(
  state: State,
  clock: Moment,
  id: Str,
  protected_names: ProtectedNames,
) -> List<(Text, Ledger)> {
  before = state.rename(id).names
  if protected_names == before.protected_names { return [] }
  (after, started) = (Names { ..before, protected_names }, site.calendar(state, clock).started)
  var changed = List<(Text, Ledger)>()
  for (_, slug) in state.ledgers.keys_in(:under(id)) {
    var ledger = current(state, started, id, slug, before)
    count = ledger.count_wordings()
    if count == 0 { continue }
    ledger.public.refit(site.edition(state, started, slug)?.text else "", after)
    ledger.draft.refit(state.document(slug).draft else "", after)
    if ledger.count_wordings() < count { changed.push((slug, ledger)) }
  }

  changed
}
