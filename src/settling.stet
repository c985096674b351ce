// The routes that show what a rename would do, and by which owners settle its mentions.
import error
import json { Json }
import unicode
import server/http { Request, Response }
import server/saved_state { Tx }
import server/verbs { Verbs }
import ./choices { Choice, Choices, Listed }
import ./classes { Class }
import ./documents { owner_name }
import ./dossiers
import ./drafts
import ./grammar { Edit }
import ./ledgers
import ./markup { Script }
import ./mention_ids
import ./pages { Page }
import ./paragraphs { Texts }
import ./reviews { Finding, Outcome, Review }
import ./roles { Staff }
import ./route_limits { whole_site }
import ./site { Calendar, Obstacle }
import ./state { database, Document, State }
import ./surveys
import ./wordings { Wording }

pub fn add_routes(edit router: http.Router<Text>) {
  router.with(whole_site, group => group.read("GET /renames/:id/documents", report))
  router.stream("GET /renames/:id/documents/:slug", list_mentions)
  router.write("POST /renames/:id/documents/:slug/decisions", decide)
  router.write("PUT /renames/:id/documents/:slug/wordings/:mention", give_wording)
  router.write("DELETE /renames/:id/documents/:slug/wordings/:mention", withdraw_wording)
  router.stream("GET /documents/:slug/check", check_draft)
  router.read("GET /renames/:id/preview/:slug", preview)
}

data Tally { slug: Text, owner: Text, replaced: Int, reworded: Int, kept: Int, unsettled: Int }
data Report is Json { unsettled: Int, documents: List<Tally> }

// With `owner`, it's one person's list of work.
data ReportFilter is http.Query { owner: Text? = none }

fn report(_: Staff, request: Request, id: Str, filter: ReportFilter) -> Report {
  everyone = database.members()
  now = Clock.now()
  database.read(request, state => {
    calendar = site.calendar(state, now)
    target = site.target(state, calendar, id)
    var tallies = List<Tally>()
    for slug in state.published.all().keys() {
      owner = owner_name(everyone, state.document(slug))
      if filter.owner is some(name) and not unicode.equals_no_case(name, owner) { continue }
      dossier =
        dossiers.of_public(state, calendar.started, id, slug, target) else panic("it's published")
      review = dossier.review(target)
      if review.findings.is_empty() { continue }
      tallies.push(Tally {
        slug,
        owner,
        replaced: review.changes(),
        reworded: review.count(:reworded),
        kept: review.count(:kept),
        unsettled: review.count(:unsettled),
      })
    }

    Report { unsettled: tallies.sum(tally => tally.unsettled), documents: tallies }
  })
}

// `text` is what a replacement would take out, which may have an article or a possessive.
pub data MentionView is Json {
  id: Text,
  class: Class,
  outcome: Outcome,
  choice: Choice?,
  text: Text,
  replacement: Text?,
  context: Text,
  paragraph: Frozen<Text>,
  wording: Frozen<Text>?,
}

const context_tokens = 10

pub fn mention_view(review: Review, texts: Texts, finding: Finding) -> MentionView {
  (script, mention) = (review.script, finding.mention)
  edits = finding.edits()
  MentionView {
    id: finding.id,
    class: finding.class,
    outcome: finding.outcome(),
    choice: finding.choice,
    text: script.excerpt(
      edits.first()?.start else mention.start,
      edits.last()?.end else mention.end,
    ),
    replacement: if edits.is_empty() { none } else { joined(edits, script) },
    context: script.excerpt(
      max(mention.start - context_tokens, 0),
      min(mention.end + context_tokens, script.tokens.size),
    ),
    paragraph: texts.around(script.tokens[mention.start]),
    wording: finding.wording,
  }
}

// Their texts, with what the source has between them.
fn joined(edits: [Edit], script: Script) -> Text {
  var text = copy edits[0].text
  for at in 1..edits.size {
    (last, next) = (script.tokens[edits[at - 1].end - 1], script.tokens[edits[at].start])
    text.add("{script.source[last.end()..next.start]}{edits[at].text}")
  }

  text
}

// Each mention repeats its paragraph, so the list for a long one may not fit in memory as JSON.
// This sends each item as soon as it's written.
fn send_list<T: Json>(edit to: http.BodyWriter, edit encoder: json.Encoder, name: Str, items: [T]) {
  encoder.add_name(name)
  encoder.open_list()
  for item in items {
    encoder.add_value(item, json.encode_to<T>)
    to.add(encoder.take_written())
  }

  encoder.close_list()
}

fn list_mentions(_: Staff, edit out: http.Stream, request: Request, id: Str, slug: Str) {
  now = Clock.now()
  views = database.read(request, state => {
    calendar = site.calendar(state, now)
    target = site.target(state, calendar, id)
    dossier = error.found(dossiers.of_public(state, calendar.started, id, slug, target))
    review = dossier.review(target)
    texts = Texts(dossier.text)
    review.findings.map(finding => mention_view(review, texts, finding))
  })

  out.send_with(http.json(200, ""), to => {
    var encoder = json.Encoder()
    encoder.open_object()
    send_list(edit to, edit encoder, "mentions", views)
    encoder.close_object()
    to.add(encoder.finish())
  })
}

data Decisions is Json { choices: Choices }

fn decide(caller: Staff, request: Request, id: Str, slug: Str, decisions: Decisions) -> Response {
  database.write(request, caller, (state, tx) => {
    calendar = site.calendar(state, tx.now)
    target = site.target(state, calendar, id)
    document = own_document(state, tx, slug)
    public = site.edition(state, calendar.started, slug)?.text
    var open_ids = Set<Text>()
    for text in [public, document.draft] {
      if text is some(written) { open_ids.extend(surveys.decidable_ids(written, target)) }
    }

    if not decisions.choices.all((mention_id, _) => open_ids.has(mention_id)) {
      fail error.conflict(
        "a mention isn't in the text, or isn't open to a choice",
        code: "not_decidable",
      )
    }

    listed = Listed(public, document.draft, target.names)
    standing = ledgers.standing_choices(state, calendar.started, id, slug)
    choices = listed.merged(standing, decisions.choices)
    withdrawn = ledgers.withdraw(edit state, calendar, id, slug, decisions.choices.keys())
    ledgers.record_choices(edit state, calendar, id, slug, listed, choices, decisions.choices)
    state.decisions.put((id, slug), choices)
    if withdrawn is :from_public { check_still_settled(state, calendar, id, slug) }
    site.refresh(edit state, calendar, slug)
    http.empty(204)
  })
}

fn own_document(state: State, tx: Tx, slug: Str) -> Document {
  document = state.document(slug)
  if document.owner != tx.user_id {
    fail error.forbidden("only a document's owner settles its mentions", code: "not_owner")
  }

  document
}

data NewWording is Json { text: Text, keep_old_names: Bool = false }

fn give_wording(
  caller: Staff,
  request: Request,
  id: Str,
  slug: Str,
  mention: Str,
  new: NewWording,
) -> Response {
  wording = Wording {
    paragraph: mention_ids.paragraph_of(mention),
    text: new.text,
    keeps_old_names: new.keep_old_names,
  }

  database.write(request, caller, (state, tx) => {
    calendar = site.calendar(state, tx.now)
    target = site.target(state, calendar, id)
    document = own_document(state, tx, slug)
    site.check_not_started(state.rename(id), calendar.now)

    edition = site.edition(state, calendar.started, slug)
    texts = [
      wordings.layout(edition?.text else "", target),
      wordings.layout(document.draft else "", target),
    ]
    retired =
      List.filled_by(calendar.started.size, at => site.retired(calendar.started, at, target.names))
    if wordings.first_refusal(mention, wording, texts, target, retired) is some(refusal) {
      fail refusal.error()
    }

    ledgers.record_wording(edit state, calendar, id, slug, wording, texts[0], texts[1], target)
    site.refresh(edit state, calendar, slug)
    http.empty(204)
  })
}

fn withdraw_wording(caller: Staff, request: Request, id: Str, slug: Str, mention: Str) -> Response {
  database.write(request, caller, (state, tx) => {
    calendar = site.calendar(state, tx.now)
    rename = state.rename(id)
    _ = own_document(state, tx, slug)
    site.check_not_started(rename, calendar.now)
    match ledgers.withdraw(edit state, calendar, id, slug, [copy mention]) {
      :nothing => fail error.not_found()
      :from_draft => {}
      :from_public => check_still_settled(state, calendar, id, slug)
    }

    site.refresh(edit state, calendar, slug)
    http.empty(204)
  })
}

// Refuses a change that leaves a scheduled rename with an unsettled mention in this public text.
fn check_still_settled(state: State, calendar: Calendar, id: Str, slug: Str) {
  if calendar.waiting?.id != id { return }
  target = site.target(state, calendar, id)
  dossier =
    dossiers.of_public(state, calendar.started, id, slug, target) else panic("it's published")
  if dossier.review(target).count(:unsettled) > 0 { fail Obstacle.unsettled.refusal() }
}

data Problem is Json { rename: Text, mention: MentionView }
data DraftCheck { revision: Int, problems: List<Problem>, suggestion: Text? }

fn check_draft(_: Staff, edit out: http.Stream, request: Request, slug: Str) {
  now = Clock.now()
  checked = database.read(request, state => {
    document = state.document(slug)
    draft = document.draft else fail error.conflict("there's no draft", code: "no_draft")
    calendar = site.calendar(state, now)
    texts = Texts(draft)
    var problems = List<Problem>()
    drafts.each_problem(state, calendar, slug, draft, (rename, review, finding) => {
      problems.push(Problem { rename, mention: mention_view(review, texts, finding) })
    })

    DraftCheck {
      revision: document.revision,
      problems,
      suggestion: drafts.suggestion(state, calendar, slug, draft),
    }
  })

  out.send_with(http.json(200, ""), to => {
    var encoder = json.Encoder()
    encoder.open_object()
    encoder.add_name("revision")
    encoder.add_int(checked.revision)
    send_list(edit to, edit encoder, "problems", checked.problems)
    if checked.suggestion is some(text) {
      encoder.add_name("suggestion")
      encoder.add_text(text)
    }

    encoder.close_object()
    to.add(encoder.finish())
  })
}

type PreviewStage = transition | complete
data PreviewOf is http.Query { stage: PreviewStage = :transition }

fn preview(_: Staff, request: Request, id: Str, slug: Str, wanted: PreviewOf) -> Page {
  now = Clock.now()
  database.read(request, state => pages.preview(state, id, slug, now, wanted.stage is :complete))
}
