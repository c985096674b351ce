// A plain model of the site, written from NOTES.md, which src/main.tests compares with the server.
// It shares no code with the service. It never parses a text, and it makes a rename when that
// starts, where the service makes it ahead of time.

pub table Program | title: Str {
  red             | "Red Pay"
  green           | "Green Aid"
  blue            | "Blue Grant"
  old_fund        | "Old Fund"
  fresh           | "Fresh Gift"
}

// These can follow each other, reverse each other or overlap.
pub table Change | before: Program | after: Program {
  red_to_green   | :red            | :green
  green_to_blue  | :green          | :blue
  green_to_red   | :green          | :red
  fund_to_gift   | :old_fund       | :fresh
}

pub const transition_hours = 48

// `doubtful` is a plural, and `explaining` is an author's own explanation.
pub type Style = plain | doubtful | quoted | explaining

// `week` makes each paragraph unique. `former` lists the names that renames have taken out of it.
pub data Paragraph { program: Program, style: Style, week: Int, former: List<Program> = [] }

fn Paragraph.text(self) -> Text {
  match @style {
    :plain => "Get {@program.title} in week {@week}."
    :doubtful => "Get two {@program.title}s in week {@week}."
    :quoted => "[quote]Get {@program.title} in week {@week}.[/quote]"
    :explaining => "It was called {@program.title} in week {@week}."
  }
}

fn Paragraph.mentions(self, program: Program) -> Bool {
  @program == program and @style is not :quoted
}

// `help` is shared text. One page includes it twice, and the other not at all.
pub type Slug = help | rates | contact

pub data Document {
  public: List<Paragraph> = [],
  draft: List<Paragraph>? = none,
  revision: Int = 1,
}

pub fn source(slug: Slug, paragraphs: [Paragraph], help: Str = "[include help]") -> Text {
  own = paragraphs.map(paragraph => "\n\n{paragraph.text()}").join("")
  if slug is :rates { "Hello.\n\n{help}{own}\n\n{help}" } else { "Hello.{own}" }
}

data Booking { change: Change, starts: Int }

pub type Site {
  hour: Int = 0,
  pub documents: List<Document> = List.filled(3, Document {}),
  started: List<Booking> = [],
  waiting: Booking? = none,

  // Whether the owner chose to replace a mention, by the text of its paragraph.
  approvals: Map<(Change, Slug, Text), Bool> = Map(),

  // Where an owner has ever kept a mention, where a keep has lapsed, and where one will once a
  // draft is published, since the draft that it was made on has gone.
  has_kept: Set<(Change, Slug)> = Set(),
  lapsed: Set<(Change, Slug)> = Set(),
  will_lapse: Set<(Change, Slug)> = Set(),
}

pub fn Site.new() -> Site { Site {} }

pub fn Site.save_draft(edit self, slug: Slug, paragraphs: [Paragraph]) {
  @documents[Int(slug)].draft = copy paragraphs
  @documents[Int(slug)].revision += 1
}

fn Site.approval(self, change: Change, slug: Slug, paragraph: Paragraph) -> Bool? {
  @approvals.get((change, slug, paragraph.text()))
}

fn texts_of(paragraphs: [Paragraph]) -> List<Text> { paragraphs.map(it => it.text()) }

// Whether a keep has lapsed, or would if these paragraphs were published.
fn Site.lapses(self, change: Change, slug: Slug, paragraphs: [Paragraph]) -> Bool {
  texts = texts_of(paragraphs)
  @lapsed.has((change, slug))
    or @will_lapse.has((change, slug))
    or @approvals.any((key, replaces) => {
      key.0 == change and key.1 == slug and not replaces and not texts.has(key.2)
    })
}

fn Site.is_settled(self, change: Change, slug: Slug, paragraph: Paragraph, lapsed: Bool) -> Bool {
  if not paragraph.mentions(change.before) { return true }
  if paragraph.style is :plain and not lapsed { return true }
  paragraph.style is not :explaining and @approval(change, slug, paragraph) is not none
}

// Forgets the owner's approvals of any words but these.
fn Site.drop_approvals(edit self, change: Change, slug: Slug, paragraphs: [Paragraph]) {
  texts = texts_of(paragraphs)
  @approvals.retain((key, replaces) => {
    key.0 != change or key.1 != slug or not replaces or texts.has(key.2)
  })
}

// Whether this rename has started, and no later one has brought its old name back.
fn Site.has_retired(self, change: Change) -> Bool {
  at = @started.find_where(booking => booking.change == change) else return false
  not @started[at..].any(later => later.change.after == change.before)
}

// Whether a paragraph keeps its draft from being published.
fn Site.holds_up(self, change: Change, slug: Slug, paragraph: Paragraph) -> Bool {
  if @waiting?.change == change {
    lapsed = @lapses(change, slug, @documents[Int(slug)].draft else [])
    return not @is_settled(change, slug, paragraph, lapsed)
  }

  if not (@has_retired(change) and paragraph.mentions(change.before)) { return false }
  is_public = @documents[Int(slug)].public.any(it => it.text() == paragraph.text())
  paragraph.style is :explaining or (@approval(change, slug, paragraph) else (not is_public))
}

// Returns whether the draft may be published.
pub fn Site.publish(edit self, slug: Slug) -> Bool {
  draft = copy @documents[Int(slug)].draft else return false
  if draft.any(it => Change.all.any(change => @holds_up(change, slug, it))) { return false }
  for change in Change.all.filter(change => not @started.any(it => it.change == change)) {
    if @lapses(change, slug, draft) { @lapsed.add((change, slug)) }
    if @has_kept.has((change, slug)) { @drop_approvals(change, slug, draft) }
  }

  @documents[Int(slug)].public = draft
  @documents[Int(slug)].draft = none
  true
}

// The owner makes one choice for every mention in the public text, and for each one that's holding
// up the draft.
pub fn Site.settle(edit self, change: Change, slug: Slug, replaces: Bool) {
  Document { public, draft, .. } = copy @documents[Int(slug)]
  open = (public + (draft else []).filter(it => @holds_up(change, slug, it))).filter(
    it => it.mentions(change.before) and it.style is not :explaining
  )
  if open.is_empty() { return }

  both = public + (draft else [])
  if @lapses(change, slug, both) { @will_lapse.add((change, slug)) }
  texts = texts_of(both)
  @approvals.retain((key, _) => key.0 != change or key.1 != slug or texts.has(key.2))
  if not replaces {
    @has_kept.add((change, slug))

    // A keep overrules earlier approvals of a draft that lacks its words.
    drafted = texts_of(draft else [])
    if open.any(it => not drafted.has(it.text())) { @drop_approvals(change, slug, public) }
  }

  for paragraph in open { @approvals[(change, slug, paragraph.text())] = replaces }
}

// Returns whether the rename may be scheduled.
pub fn Site.schedule(edit self, change: Change, in_hours: Int) -> Bool {
  starts = @hour + in_hours
  if @waiting is not none { return false }
  for other in @started {
    names = [other.change.before, other.change.after]
    shares_a_name = names.has(change.before) or names.has(change.after)
    if other.change == change or (shares_a_name and starts < other.starts + transition_hours) {
      return false
    }
  }

  for slug in Slug.all {
    lapsed = @lapsed.has((change, slug))
    if not @documents[Int(slug)].public.all(it => @is_settled(change, slug, it, lapsed)) {
      return false
    }
  }

  @waiting = Booking { change, starts }
  @pass(0)
  true
}

pub fn Site.call_off(edit self, change: Change) -> Bool {
  if @waiting?.change != change { return false }
  @waiting = none
  true
}

pub fn Site.pass(edit self, hours: Int) {
  @hour += hours
  Booking { change, starts } = @waiting else return
  if @hour < starts { return }
  for slug in Slug.all {
    for at, paragraph in copy @documents[Int(slug)].public {
      if paragraph.mentions(change.before) and (@approval(change, slug, paragraph) else true) {
        for other in Change.all {
          if @approval(other, slug, paragraph) == false { @lapsed.add((other, slug)) }
        }

        former = paragraph.former + [change.before]
        @documents[Int(slug)].public[at] = Paragraph { ..paragraph, program: change.after, former }
      }
    }
  }

  @started.push(Booking { change, starts })
  @waiting = none
}

fn Site.paragraphs(self, page: Slug) -> List<Paragraph> {
  own = @documents[Int(page)].public
  if page is :rates { own + @documents[Int(Slug.help)].public } else { own }
}

// The page without its explanations.
pub fn Site.text(self, page: Slug) -> Text {
  source(page, @documents[Int(page)].public, source(:help, @documents[Int(Slug.help)].public))
}

pub fn Site.explains(self, page: Slug, change: Change) -> Bool {
  @started.any(it => it.change == change and @hour < it.starts + transition_hours)
    and @paragraphs(page).any(paragraph => paragraph.mentions(change.after))
}

pub fn Site.must_find(self, page: Slug, program: Program) -> Bool {
  @paragraphs(page)
    .any(it => it.former.has(program) or (it.program == program and it.style is not :doubtful))
}

// A search may follow only the renames that have started.
pub fn Site.may_find(self, page: Slug, program: Program) -> Bool {
  var linked: List<Program> = [program]
  for _ in @started {
    for Booking { change, .. } in @started {
      if linked.has(change.before) or linked.has(change.after) {
        linked.extend([change.before, change.after])
      }
    }
  }

  @paragraphs(page).any(paragraph => linked.has(paragraph.program))
}
