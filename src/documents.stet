// The routes by which staff write pages and shared text.
import error
import json { Json }
import server/http { Created, Reply, Request, Response }
import server/members { Members }
import server/verbs { Verbs }
import ./roles { Editor, Role }
import ./state { Body, database, Document, Kind, Slug }

pub fn add_routes(edit router: http.Router<Text>) { router.write("POST /documents", create) }

data NewDocument is Json { slug: Slug, kind: Kind = :page, owner: Text, text: Body }
data Saved is Json { slug: Text, revision: Int }

fn create(editor: Editor, request: Request, new: NewDocument) -> Response {
  database.write(request, editor.caller, (state, tx) => {
    if state.documents.has(new.slug) { fail error.conflict("that slug is taken", code: "taken") }
    document = Document { kind: new.kind, owner: owner_id(tx.members, new.owner), draft: new.text }
    state.documents.insert(new.slug, document)
    Created(Saved { slug: new.slug, revision: document.revision }).respond()
  })
}

fn owner_id(everyone: Members, name: Str) -> Text {
  if everyone.by_name(name) is some(member) and member.role >= Role.owner.rank { return member.id }
  fail error.bad_request("the owner has to be a member of staff", code: "unknown_owner")
}
