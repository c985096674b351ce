// The routes by which staff write pages and shared text.
import error
import json { Json }
import server/http { Created, Reply, Request, Response }
import server/members { Members }
import server/verbs { Verbs }
import ./drafts
import ./editions { Edition }
import ./markup
import ./roles { Editor, Publisher, Role, Staff }
import ./site
import ./state { Body, database, Document, Kind, Slug }

pub fn add_routes(edit router: http.Router<Text>) {
  router.write("POST /documents", create)
  router.read("GET /documents", list)
  router.read("GET /documents/:slug", show)
  router.write("PUT /documents/:slug/draft", save_draft)
  router.write("PUT /documents/:slug/owner", set_owner)
  router.write("POST /documents/:slug/publish", publish)
  router.write("DELETE /documents/:slug", delete)
}

data NewDocument is Json { slug: Slug, kind: Kind = :page, owner: Text, text: Body }
data Saved is Json { slug: Text, revision: Int }

fn create(editor: Editor, request: Request, new: NewDocument) -> Response {
  database.write(request, editor.caller, (state, tx) => {
    if state.documents.has(new.slug) { fail error.conflict("that slug is taken", code: "taken") }
    check_markup(new.kind, new.text)
    document = Document { kind: new.kind, owner: owner_id(tx.members, new.owner), draft: new.text }
    state.documents.insert(new.slug, document)
    Created(Saved { slug: new.slug, revision: document.revision }).respond()
  })
}

const max_includes = 10

fn check_markup(kind: Kind, text: Str) {
  script = markup.parse(text) catch e {
    fail error.bad_request("line {e.line}: {e.fault.advice}", code: "bad_markup")
  }

  includes = script.includes().size
  if kind is :shared_text and includes > 0 {
    fail error.bad_request("shared text can't include other text", code: "bad_markup")
  }

  if includes > max_includes {
    fail error.bad_request("a page has at most {max_includes} includes", code: "bad_markup")
  }
}

fn owner_id(everyone: Members, name: Str) -> Text {
  if everyone.by_name(name) is some(member) and member.role >= Role.owner.rank { return member.id }
  fail error.bad_request("the owner has to be a member of staff", code: "unknown_owner")
}

pub fn owner_name(everyone: Members, document: Document) -> Text {
  (everyone.get(document.owner) else panic("members are never removed")).name
}

data Summary { slug: Text, kind: Kind, owner: Text, has_draft: Bool }
data Listing is Json { documents: List<Summary> }

fn list(_: Staff) -> Listing {
  state = database.state()
  everyone = database.members()
  var documents = List<Summary>()
  for row in state.documents.all() {
    document = row.value()
    documents.push(Summary {
      slug: row.key(),
      kind: document.kind,
      owner: owner_name(everyone, document),
      has_draft: document.draft is not none,
    })
  }

  Listing { documents }
}

data DocumentView { slug: Text, kind: Kind, owner: Text, revision: Int, text: Text?, draft: Text? }
DocumentView is Json { writes_null = true }

fn show(_: Staff, slug: Str) -> DocumentView {
  state = database.state()
  document = state.document(slug)
  DocumentView {
    slug,
    kind: document.kind,
    owner: owner_name(database.members(), document),
    revision: document.revision,
    text: site.edition(state, site.calendar(state, Clock.now()).started, slug)?.text,
    draft: document.draft,
  }
}

// `revision` is the one that the author started from.
data NewDraft is Json { revision: Int, text: Body }

fn save_draft(caller: Staff, request: Request, slug: Str, new: NewDraft) -> Response {
  database.write(request, caller, (state, tx) => {
    document = state.document(slug)
    roles.permit_owner_or(tx, document.owner, :editor)
    check_revision(document.revision, new.revision)
    check_markup(document.kind, new.text)
    revision = document.revision + 1
    state.documents.put(slug, Document { ..document, revision, draft: new.text })
    http.json_of(200, Saved { slug, revision })
  })
}

pub fn check_revision(current: Int, seen: Int) {
  if seen != current {
    fail error.conflict("the latest revision is {current}", code: "stale")
  }
}

data NewOwner is Json { owner: Text }

fn set_owner(publisher: Publisher, request: Request, slug: Str, new: NewOwner) -> Response {
  database.write(request, publisher.caller, (state, tx) => {
    document = state.document(slug)
    state.documents.put(slug, Document { ..document, owner: owner_id(tx.members, new.owner) })
    http.empty(204)
  })
}

// The revision that the caller has read, and means to publish.
data Approval is Json { revision: Int }

fn publish(caller: Staff, request: Request, slug: Str, approval: Approval) -> Response {
  database.write(request, caller, (state, tx) => {
    document = state.document(slug)
    roles.permit_owner_or(tx, document.owner, :publisher)
    check_revision(document.revision, approval.revision)
    draft = document.draft else fail error.conflict("there's no draft", code: "no_draft")
    edition = Edition(draft)
    if not edition.includes.all(included => state.can_include(included)) {
      fail error.conflict("a page can only include published shared text", code: "bad_include")
    }

    drafts.check(state, tx.now, slug, edition.text)
    site.publish(edit state, tx.now, slug, edition)
    state.documents.put(slug, Document { ..document, draft: none })
    http.empty(204)
  })
}

fn delete(publisher: Publisher, request: Request, slug: Str) -> Response {
  database.write(request, publisher.caller, (state, _) => {
    _ = state.document(slug)
    if state.is_included(slug) {
      fail error.conflict("a page includes this", code: "included")
    }

    state.documents.remove(slug)
    state.published.remove(slug)
    spec earlier = state.renamed
    for id in state.renames.all().keys() {
      invariant every key: (Text, Text) {
        key.1 == slug or identical(state.renamed.row(key), earlier.row(key))
      }

      state.decisions.remove((id, slug))
      state.ledgers.remove((id, slug))
      state.renamed.remove((id, slug))
    }

    prove every key: (Text, Text) {
      state.published.row(key.1) is none or identical(state.renamed.row(key), earlier.row(key))
    }

    http.empty(204)
  })
}
