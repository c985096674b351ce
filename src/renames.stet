// The routes by which editors draft a rename.
import error
import json { Json }
import server/http { Created, Reply, Request, Response }
import server/verbs { Verbs }
import ./documents { check_revision }
import ./ledgers
import ./mention_ids
import ./names { Name, Names, ProtectedNames }
import ./roles { Editor, Staff }
import ./route_limits { every_mention }
import ./stages { Rename, Stage, TransitionDays }
import ./state { database }

pub fn add_routes(edit router: http.Router<Text>) {
  router.write("POST /renames", create)
  router.read("GET /renames", list)
  router.read("GET /renames/:id", show)
  router.with(every_mention, group => {
    group.write("PUT /renames/:id", revise)
    group.write("DELETE /renames/:id", delete)
  })
}

// `revision` is the one that the editor started from, and is only for revising.
data Proposal is Json {
  old_name: Name,
  new_name: Name,
  protected_names: ProtectedNames = [],
  transition_days: TransitionDays,
  revision: Int? = none,
}

fn Proposal.rename(self, revision: Int) -> Rename {
  names = Names { old_name: @old_name, new_name: @new_name, protected_names: @protected_names }
  if names.problem() is some(problem) { fail error.bad_request("{problem}", code: "bad_names") }
  Rename { names, transition_days: @transition_days, revision }
}

pub data RenameView is Json {
  id: Text,
  revision: Int,
  old_name: Name,
  new_name: Name,
  protected_names: List<Text>,
  transition_days: Int,
  stage: Stage,
  starts: Moment?,
  ends: Moment?,
}

pub fn view(id: Str, rename: Rename, now: Moment) -> RenameView {
  RenameView {
    id,
    revision: rename.revision,
    old_name: rename.names.old_name,
    new_name: rename.names.new_name,
    protected_names: rename.names.protected_names.map(name => copy name),
    transition_days: rename.transition_days,
    stage: rename.stage(now),
    starts: rename.starts,
    ends: rename.ends(),
  }
}

fn create(editor: Editor, request: Request, proposal: Proposal) -> Response {
  rename = proposal.rename(revision: 1)
  database.write(request, editor.caller, (state, tx) => {
    id = tx.new_id()
    state.renames.insert(id, rename)
    Created(view(id, rename, tx.now)).respond()
  })
}

data Listing is Json { renames: List<RenameView> }

fn list(_: Staff) -> Listing {
  state = database.state()
  now = state.time(Clock.now())
  Listing { renames: state.renames.all().map(row => view(row.key(), row.value(), now)) }
}

fn show(_: Staff, id: Str) -> RenameView {
  state = database.state()
  view(id, state.rename(id), state.time(Clock.now()))
}

fn revise(editor: Editor, request: Request, id: Str, proposal: Proposal) -> Response {
  seen = error.check_field("revision", proposal.revision, "is needed")

  // Trying every wording again may take too long for a change, so it's done first. The change only
  // repeats that if the site has changed meanwhile.
  (protected_names, now) = (proposal.protected_names, Clock.now())
  (version, found) = database.read(request, state => {
    (state.version, Frozen.of(ledgers.lapsed_by_protecting(state, now, id, protected_names)))
  })

  database.write(request, editor.caller, (state, tx) => {
    current = state.rename(id)
    check_is_draft(current)
    check_revision(current.revision, seen)
    rename = proposal.rename(current.revision + 1)
    if mention_ids.digest_of(rename.names) != mention_ids.digest_of(current.names) {
      ledgers.record_new_ids(edit state, id)
    } else {
      lapsed = if version == state.version {
        found.value
      } else {
        ledgers.lapsed_by_protecting(state, tx.now, id, protected_names)
      }

      for (slug, row) in lapsed { state.ledgers.put((id, slug), row) }
    }

    state.renames.put(id, rename)
    http.json_of(200, view(id, rename, tx.now))
  })
}

fn delete(editor: Editor, request: Request, id: Str) -> Response {
  database.write(request, editor.caller, (state, _) => {
    check_is_draft(state.rename(id))
    state.renames.remove(id)
    _ = state.decisions.remove_range(:under(id))
    _ = state.ledgers.remove_range(:under(id))
    http.empty(204)
  })
}

pub fn check_is_draft(rename: Rename) {
  if rename.starts is not none {
    fail error.conflict("the rename is scheduled", code: "scheduled")
  }
}
