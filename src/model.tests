// A plain model of the site, written from NOTES.md, which a scene compares with the server.
// It shares no code with the service. It never parses a text, and it makes a rename when that
// starts, where the service makes it ahead of time.

pub table Program | title: Str {
  red             | "Red Pay"
  green           | "Green Aid"
  blue            | "Blue Grant"
  old_fund        | "Old Fund"
  fresh           | "Fresh Gift"
}

// These can follow each other, reverse each other or overlap.
pub table Change | before: Program | after: Program {
  red_to_green   | :red            | :green
  green_to_blue  | :green          | :blue
  green_to_red   | :green          | :red
  fund_to_gift   | :old_fund       | :fresh
}

pub const transition_hours = 48

// `doubtful` is a plural, `risky` is one that may be in a longer name too, and `explaining` is an
// author's own explanation.
pub type Style = plain | doubtful | risky | quoted | explaining | nameless

// `week` makes each paragraph unique. `former` lists the names that renames have taken out of it.
pub data Paragraph { program: Program, style: Style, week: Int, former: List<Program> = [] }

pub fn Paragraph.text(self) -> Text {
  match @style {
    :plain => "Get {@program.title} in week {@week}."
    :doubtful => "Get two {@program.title}s in week {@week}."
    :risky => "Get two {@program.title}s Direct in week {@week}."
    :quoted => "[quote]Get {@program.title} in week {@week}.[/quote]"
    :explaining => "It was called {@program.title} in week {@week}."
    :nameless => "We pay in week {@week}."
  }
}

pub fn Paragraph.mentions(self, program: Program) -> Bool {
  @program == program and @style is not :quoted | :nameless
}

// `help` is shared text. One page includes it twice, and the other not at all.
pub type Slug = help | rates | contact

pub data Document {
  public: List<Paragraph> = [],
  draft: List<Paragraph>? = none,
  revision: Int = 1,
}

pub fn source(slug: Slug, paragraphs: [Paragraph], help: Str = "[include help]") -> Text {
  own = paragraphs.map(paragraph => "\n\n{paragraph.text()}").join("")
  if slug is :rates { "Hello.\n\n{help}{own}\n\n{help}" } else { "Hello.{own}" }
}

// An owner's new paragraph for the one whose text is `original`.
pub data Wording {
  change: Change,
  slug: Slug,
  original: Text,
  new: Paragraph,
  keeps_old_names: Bool,
  is_public: Bool = false,
}

fn Wording.is_for(self, change: Change, slug: Slug) -> Bool { @change == change and @slug == slug }

// Whether it has an old name that it mayn't, once this rename has started.
fn Wording.breaks(self, change: Change) -> Bool {
  @new.mentions(change.before)
    and change.before != @change.after
    and (@new.style is :explaining or not @keeps_old_names)
}

data Booking { change: Change, starts: Int }

pub type Site {
  hour: Int = 0,
  pub documents: List<Document> = List.filled(3, Document {}),
  started: List<Booking> = [],
  waiting: Booking? = none,

  // Whether the owner chose to replace a mention, by the text of its paragraph.
  approvals: Map<(Change, Slug, Text), Bool> = Map(),

  pub wordings: List<Wording> = [],

  // The documents that each rename has changed since they were last published.
  changed: Set<(Change, Slug)> = Set(),

  // Where an owner has ever kept a mention or given a wording, where a keep has lapsed, and where
  // one will once a draft is published, since the draft that it was made on has gone.
  has_kept: Set<(Change, Slug)> = Set(),
  lapsed: Set<(Change, Slug)> = Set(),
  will_lapse: Set<(Change, Slug)> = Set(),
}

pub fn Site.new() -> Site { Site {} }

pub fn Site.save_draft(edit self, slug: Slug, paragraphs: [Paragraph]) {
  @documents[Int(slug)].draft = copy paragraphs
  @documents[Int(slug)].revision += 1
}

fn Site.approval(self, change: Change, slug: Slug, paragraph: Paragraph) -> Bool? {
  @approvals.get((change, slug, paragraph.text()))
}

fn texts_of(paragraphs: [Paragraph]) -> List<Text> { paragraphs.map(it => it.text()) }

// Whether a keep has lapsed, or would if these paragraphs were published.
fn Site.lapses(self, change: Change, slug: Slug, paragraphs: [Paragraph]) -> Bool {
  texts = texts_of(paragraphs)
  @lapsed.has((change, slug))
    or @will_lapse.has((change, slug))
    or @approvals.any((key, replaces) => {
      key.0 == change and key.1 == slug and not replaces and not texts.has(key.2)
    })
    or @wordings.any(it => it.is_for(change, slug) and not texts.has(it.original))
}

fn Site.wording(self, change: Change, slug: Slug, paragraph: Paragraph) -> Wording? {
  @wordings.first_where(it => it.is_for(change, slug) and it.original == paragraph.text())
}

pub fn Site.has_started(self, change: Change) -> Bool { @started.any(it => it.change == change) }

// Returns whether the wording is accepted.
pub fn Site.give(edit self, wording: Wording) -> Bool {
  Wording { change, slug, original, .. } = wording
  if @has_started(change)
      or Change.all.any(it => (it == change or @has_retired(it)) and wording.breaks(it)) {
    return false
  }

  is_public = texts_of(@documents[Int(slug)].public).has(original)
  @wordings.retain(it => not (it.is_for(change, slug) and it.original == original))
  @wordings.push(Wording { ..wording, is_public })
  @has_kept.add((change, slug))
  true
}

// Returns whether the wording may be withdrawn.
pub fn Site.withdraw(edit self, at: Int) -> Bool {
  Wording { change, slug, original, is_public, .. } = copy @wordings[at]
  lapsed = @lapsed.has((change, slug))
  if is_public
      and @waiting?.change == change
      and @documents[Int(slug)].public.any(
        it => it.text() == original and not @is_settled(change, slug, it, lapsed)
      ) {
    return false
  }

  _ = @wordings.remove(at)
  true
}

fn Site.lapse_wordings(edit self, lapses: fn(Wording) -> Bool) {
  for wording in @wordings.filter(lapses) {
    key = (wording.change, wording.slug)
    if wording.is_public { @lapsed.add(key) } else { @will_lapse.add(key) }
  }

  @wordings.retain(it => not lapses(it))
}

// Whether a paragraph is settled without a wording.
fn Site.is_settled(self, change: Change, slug: Slug, paragraph: Paragraph, lapsed: Bool) -> Bool {
  if not paragraph.mentions(change.before) { return true }
  if paragraph.style is :plain and not lapsed { return true }
  paragraph.style is not :explaining and @approval(change, slug, paragraph) is not none
}

// Forgets the owner's approvals of any words but these.
fn Site.drop_approvals(edit self, change: Change, slug: Slug, paragraphs: [Paragraph]) {
  texts = texts_of(paragraphs)
  @approvals.retain((key, replaces) => {
    key.0 != change or key.1 != slug or not replaces or texts.has(key.2)
  })
}

// Whether this rename has started, and no later one has brought its old name back.
fn Site.has_retired(self, change: Change) -> Bool {
  at = @started.find_where(booking => booking.change == change) else return false
  not @started[at..].any(later => later.change.after == change.before)
}

// Whether a paragraph keeps its draft from being published.
fn Site.holds_up(self, change: Change, slug: Slug, paragraph: Paragraph) -> Bool {
  if @waiting?.change == change {
    lapsed = @lapses(change, slug, @documents[Int(slug)].draft else [])
    return @wording(change, slug, paragraph) is none
      and not @is_settled(change, slug, paragraph, lapsed)
  }

  if not (@has_retired(change) and paragraph.mentions(change.before)) { return false }
  is_public = @documents[Int(slug)].public.any(it => it.text() == paragraph.text())
  paragraph.style is :explaining or (@approval(change, slug, paragraph) else (not is_public))
}

// Returns whether the draft may be published.
pub fn Site.publish(edit self, slug: Slug) -> Bool {
  draft = copy @documents[Int(slug)].draft else return false
  if draft.any(it => Change.all.any(change => @holds_up(change, slug, it))) { return false }
  for change in Change.all.filter(change => not @started.any(it => it.change == change)) {
    if @lapses(change, slug, draft) { @lapsed.add((change, slug)) }
    if @has_kept.has((change, slug)) { @drop_approvals(change, slug, draft) }
  }

  @wordings.retain(it => it.slug != slug or texts_of(draft).has(it.original))
  for edit wording in @wordings {
    if wording.slug == slug { wording.is_public = true }
  }

  for change in Change.all { _ = @changed.swap_remove((change, slug)) }
  @documents[Int(slug)].public = draft
  @documents[Int(slug)].draft = none
  true
}

// A choice forgets the decisions about words that neither the public text nor the draft has.
fn Site.forget_edited(edit self, change: Change, slug: Slug) {
  Document { public, draft, .. } = copy @documents[Int(slug)]
  both = public + (draft else [])
  if @lapses(change, slug, both) { @will_lapse.add((change, slug)) }
  texts = texts_of(both)
  @approvals.retain((key, _) => key.0 != change or key.1 != slug or texts.has(key.2))
  drafted = texts_of(draft else [])
  @lapse_wordings(
    it => it.is_for(change, slug) and not it.is_public and not drafted.has(it.original)
  )
}

// The owner makes one choice for every mention in the public text, and for each one that's holding
// up the draft.
pub fn Site.settle(edit self, change: Change, slug: Slug, replaces: Bool) {
  Document { public, draft, .. } = copy @documents[Int(slug)]
  open = (public + (draft else []).filter(it => @holds_up(change, slug, it))).filter(
    it => it.mentions(change.before) and it.style is not :explaining
  )
  if open.is_empty() { return }

  @forget_edited(change, slug)
  drafted = texts_of(draft else [])
  @wordings.retain(it => not (it.is_for(change, slug) and texts_of(open).has(it.original)))
  if not replaces {
    @has_kept.add((change, slug))

    // A keep overrules earlier approvals and wordings of a draft that lacks its words.
    if open.any(it => not drafted.has(it.text())) {
      @drop_approvals(change, slug, public)
      @wordings.retain(it => not it.is_for(change, slug) or texts_of(public).has(it.original))
    }
  }

  for paragraph in open { @approvals[(change, slug, paragraph.text())] = replaces }
}

// The owner makes one choice for a document's unsettled public mentions of this style, and changes
// no earlier answer. A risky one is among the doubtful, but only to be kept. Returns how many there
// were.
pub fn Site.settle_style(
  edit self,
  change: Change,
  slug: Slug,
  style: Style,
  replaces: Bool,
) -> Int {
  Document { public, draft, .. } = copy @documents[Int(slug)]
  answered = (draft else []).filter(it => {
    @wording(change, slug, it) is not none or @approval(change, slug, it) == true
  })

  has_own_answer = not texts_of(answered).all(text => texts_of(public).has(text))
  open = public.filter(it => {
    is_overruling = (@wording(change, slug, it) is not none and texts_of(answered).has(it.text()))
      or (has_own_answer and not texts_of(draft else []).has(it.text()))
    (it.style == style or (it.style is :risky and style is :doubtful and not replaces))
      and @wording(change, slug, it)?.is_public != true
      and not @is_settled(change, slug, it, @lapsed.has((change, slug)))
      and (replaces or not is_overruling)
  })

  if open.is_empty() { return 0 }

  @forget_edited(change, slug)
  if not replaces { @has_kept.add((change, slug)) }
  for paragraph in open { @approvals[(change, slug, paragraph.text())] = replaces }
  open.size
}

// Returns whether the rename may be scheduled.
pub fn Site.schedule(edit self, change: Change, in_hours: Int) -> Bool {
  starts = @hour + in_hours
  if @waiting is not none { return false }
  for other in @started {
    names = [other.change.before, other.change.after]
    shares_a_name = names.has(change.before) or names.has(change.after)
    if other.change == change or (shares_a_name and starts < other.starts + transition_hours) {
      return false
    }
  }

  for slug in Slug.all {
    lapsed = @lapsed.has((change, slug))
    if not @documents[Int(slug)].public.all(
      it => @wording(change, slug, it)?.is_public == true or @is_settled(change, slug, it, lapsed)
    ) {
      return false
    }
  }

  @waiting = Booking { change, starts }
  @pass(0)
  true
}

pub fn Site.call_off(edit self, change: Change) -> Bool {
  if @waiting?.change != change { return false }
  @waiting = none
  true
}

pub fn Site.pass(edit self, hours: Int) {
  @hour += hours
  Booking { change, starts } = @waiting else return
  if @hour < starts { return }
  for slug in Slug.all {
    for at, paragraph in copy @documents[Int(slug)].public {
      new = @renamed(change, slug, paragraph) else continue
      for other in Change.all {
        if @approval(other, slug, paragraph) == false { @lapsed.add((other, slug)) }
      }

      @lapse_wordings(
        it => it.change != change
          and it.slug == slug
          and it.is_public
          and it.original == paragraph.text()
      )
      @documents[Int(slug)].public[at] = new
      @changed.add((change, slug))
    }
  }

  for wording in @wordings.filter(it => it.change == change) {
    _ = @approvals.swap_remove((change, wording.slug, wording.original))
  }

  @wordings.retain(it => it.change != change)
  @lapse_wordings(it => it.breaks(change))
  @started.push(Booking { change, starts })
  @waiting = none
}

// What a rename makes of a public paragraph, if it changes it.
fn Site.renamed(self, change: Change, slug: Slug, paragraph: Paragraph) -> Paragraph? {
  if @wording(change, slug, paragraph) is some(wording) and wording.is_public { return wording.new }
  if not (paragraph.mentions(change.before) and (@approval(change, slug, paragraph) else true)) {
    return none
  }

  Paragraph { ..paragraph, program: change.after, former: paragraph.former + [change.before] }
}

fn Site.has_changed(self, change: Change, page: Slug) -> Bool {
  @changed.has((change, page)) or (page is :rates and @changed.has((change, :help)))
}

fn Site.paragraphs(self, page: Slug) -> List<Paragraph> {
  own = @documents[Int(page)].public
  if page is :rates { own + @documents[Int(Slug.help)].public } else { own }
}

// The page without its explanations.
pub fn Site.text(self, page: Slug) -> Text {
  source(page, @documents[Int(page)].public, source(:help, @documents[Int(Slug.help)].public))
}

pub fn Site.explains(self, page: Slug, change: Change) -> Bool {
  @started.any(it => it.change == change and @hour < it.starts + transition_hours)
    and (@has_changed(change, page)
      or @paragraphs(page).any(paragraph => paragraph.mentions(change.after)))
}

pub fn Site.must_find(self, page: Slug, program: Program) -> Bool {
  @paragraphs(page).any(
    it => it.former.has(program)
      or (it.program == program and it.style is not :doubtful | :risky | :nameless)
  ) or Change.all.any(change => change.before == program and @has_changed(change, page))
}

// A search may follow only the renames that have started.
pub fn Site.may_find(self, page: Slug, program: Program) -> Bool {
  var linked: List<Program> = [program]
  for _ in @started {
    for Booking { change, .. } in @started {
      if linked.has(change.before) or linked.has(change.after) {
        linked.extend([change.before, change.after])
      }
    }
  }

  @paragraphs(page)
      .any(paragraph => paragraph.style is not :nameless and linked.has(paragraph.program))
    or Change.all.any(change => linked.has(change.before) and @has_changed(change, page))
}
