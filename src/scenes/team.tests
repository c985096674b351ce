// The staff of a scene, and the requests that they make. A rename is named by its path. A function
// that takes `by` sends one request as that client, and a Team's method acts as its usual member.
import json
import time
import server/scenarios { anonymous, as_user, day, Reply, TestClient, wait }
import ../main { with_server }
import ../samples { plain_names }
import ../surveys
import ./proposals { benefit, Proposal, proposal }

// Members

pub fn enter(path: Str, name: Str) -> TestClient {
  as_user(name)
    .with_login(anonymous().post(path, "name={name}&password={name}+long+password", :form))
}

pub fn hire(admin: TestClient, name: Str, role: Str) -> TestClient {
  member = enter("/join", name)
  expect admin.put("/members/{name}/role", json.object().put("role", role).finish()).status() == 204
  member
}

// Ada is the admin, Pat a publisher and Ed an editor. Olga and Omar may own documents.
pub data Team {
  ada: TestClient,
  pat: TestClient,
  ed: TestClient,
  olga: TestClient,
  omar: TestClient,
}

// For a scene in which the admin does everything.
pub fn Team.of_one(ada: TestClient) -> Team {
  Team { ada, pat: ada, ed: ada, olga: ada, omar: ada }
}

pub fn with_team(scenario: fn(Team)) {
  with_server(() => {
    ada = enter("/login", "ada")
    scenario(Team {
      ada,
      pat: hire(ada, "pat", "publisher"),
      ed: hire(ada, "edd", "editor"),
      olga: hire(ada, "olga", "owner"),
      omar: hire(ada, "omar", "owner"),
    })
  })
}

pub fn refusal(reply: Reply) -> Text { "{reply.status()} {reply.text_at("error")}" }

// Documents

pub fn create(
  by: TestClient,
  slug: Str,
  text: Str,
  owner: Str = "olga",
  kind: Str = "page",
) -> Reply {
  body = json.object().put("slug", slug).put("kind", kind).put("owner", owner).put("text", text)
  by.post("/documents", body.finish())
}

pub fn save_draft(by: TestClient, slug: Str, revision: Int, text: Str) -> Reply {
  body = json.object().put("revision", revision).put("text", text)
  by.put("/documents/{slug}/draft", body.finish())
}

pub fn publish(by: TestClient, slug: Str, revision: Int) -> Reply {
  by.post("/documents/{slug}/publish", json.object().put("revision", revision).finish())
}

// Adds a document of Olga's, and publishes it.
pub fn Team.add(self, slug: Str, text: Str, kind: Str = "page") {
  expect create(@ed, slug, text, kind: kind).status() == 201
  expect publish(@olga, slug, 1).status() == 204
}

// Saves a draft over whatever is there, and returns its revision.
pub fn Team.redraft(self, slug: Str, text: Str) -> Int {
  revision = @olga.get("/documents/{slug}").int_at("revision")
  save_draft(@olga, slug, revision, text).int_at("revision")
}

pub fn Team.rewrite(self, slug: Str, text: Str) -> Reply {
  publish(@olga, slug, @redraft(slug, text))
}

// Renames

pub fn propose(by: TestClient, names: Proposal) -> Reply { by.post("/renames", json.encode(names)) }

pub fn revise(by: TestClient, rename: Str, names: Proposal, revision: Int?) -> Reply {
  by.put(rename, json.encode(Proposal { ..names, revision }))
}

// Drafts a rename, and returns its path.
pub fn Team.propose(self, names: Proposal = benefit) -> Text {
  "/renames/{propose(@ed, names).text_at("id")}"
}

// Scenes start on 2027-03-01 at 09:00, so this is a little under two days away.
pub const in_two_days = time.parse("2027-03-03T09:00:00Z") else panic("it's a time")

// With no `starts`, it's to start at once.
pub fn schedule(by: TestClient, rename: Str, starts: Moment? = none, revision: Int = 1) -> Reply {
  body = json.object().put("revision", revision)
  by.put(
    "{rename}/schedule",
    (if starts is some(it) { body.put("starts", "{it}") } else { body }).finish(),
  )
}

pub fn call_off(by: TestClient, rename: Str) -> Reply { by.delete("{rename}/schedule") }

// These two expect Pat's request to succeed.
pub fn Team.start_now(self, rename: Str, revision: Int = 1) {
  expect schedule(@pat, rename, revision: revision).status() == 200
}

pub fn Team.start_at(self, rename: Str, starts: Moment, revision: Int = 1) {
  expect schedule(@pat, rename, starts, revision).status() == 200
}

// Makes a rename, and waits for its transition to end.
pub fn Team.rename(self, old_name: Str, new_name: Str) {
  @start_now(@propose(proposal(old_name, new_name)))
  wait(day)
}

// What a rename would do

pub fn Team.mention_id(self, rename: Str, slug: Str, index: Int) -> Text {
  @olga.get("{rename}/documents/{slug}").text_at("mentions.{index}.id")
}

// The id of a mention in any text, even one that no route lists.
pub fn id_in(text: Str, names: Proposal, index: Int = 0) -> Text {
  surveys.ids_in(text, plain_names(names.old_name.full, names.new_name.full))[index]
}

pub fn Team.classes(self, rename: Str, slug: Str) -> List<Text> {
  found = @olga.get("{rename}/documents/{slug}")
  List.filled_by(found.int_at("mentions.size"), at => found.text_at("mentions.{at}.class"))
}

pub fn Team.outcomes(self, rename: Str, slug: Str) -> List<Text> {
  found = @olga.get("{rename}/documents/{slug}")
  List.filled_by(found.int_at("mentions.size"), at => found.text_at("mentions.{at}.outcome"))
}

pub fn Team.unsettled(self, rename: Str) -> Int {
  @olga.get("{rename}/documents").int_at("unsettled")
}

// With no `stage`, it's the transition.
pub fn Team.preview(self, rename: Str, slug: Str, stage: Str? = none) -> Text {
  query = if stage is some(name) { "?stage={name}" } else { "" }
  @olga.get("{rename}/preview/{slug}{query}").text_at("text")
}

// Choices

pub fn decide(by: TestClient, rename: Str, slug: Str, mention_id: Str, choice: Str) -> Reply {
  body = json.object().object("choices", json.object().put(mention_id, choice))
  by.post("{rename}/documents/{slug}/decisions", body.finish())
}

// Olga settles a mention in the public text.
pub fn Team.choose(self, rename: Str, slug: Str, index: Int, choice: Str) {
  expect decide(@olga, rename, slug, @mention_id(rename, slug, index), choice).status() == 204
}

// Settles the first mention in one of Olga's documents by replacing it, and starts the rename.
pub fn Team.approve_and_start(self, rename: Str, slug: Str) {
  @choose(rename, slug, 0, "replace")
  @start_now(rename)
}

pub fn settle_class(
  by: TestClient,
  rename: Str,
  choice: Str,
  class: Str = "maybe_history",
) -> Reply {
  by.post("{rename}/decisions", json.object().put("class", class).put("choice", choice).finish())
}

pub fn settled(count: Int, slugs: [Text]) -> Text {
  json.object().put("settled", count).put("documents", slugs).finish()
}

// Wordings

pub fn wording_path(rename: Str, slug: Str, mention_id: Str) -> Text {
  "{rename}/documents/{slug}/wordings/{mention_id}"
}

pub fn give(by: TestClient, path: Str, text: Str, keeps_old_names: Bool = false) -> Reply {
  body = json.object().put("text", text)
  by.put(path, (if keeps_old_names { body.put("keep_old_names", true) } else { body }).finish())
}

// Olga gives a wording for a mention in the public text.
pub fn Team.word(
  self,
  rename: Str,
  slug: Str,
  index: Int,
  text: Str,
  keeps_old_names: Bool = false,
) -> Reply {
  give(@olga, wording_path(rename, slug, @mention_id(rename, slug, index)), text, keeps_old_names)
}

// Olga gives a wording for the first mention in the public text. This returns the wording's path.
pub fn Team.word_first(self, rename: Str, slug: Str, text: Str) -> Text {
  path = wording_path(rename, slug, @mention_id(rename, slug, 0))
  expect give(@olga, path, text).status() == 204
  path
}

// What the public gets

pub fn public_text(slug: Str) -> Text { anonymous().get("/pages/{slug}").text_at("text") }

pub fn found_slugs(query: Str) -> List<Text> {
  slugs_in(anonymous().get("/search?q={query.percent_encode()}"))
}

pub fn slugs_in(found: Reply) -> List<Text> {
  List.filled_by(found.int_at("pages.size"), at => found.text_at("pages.{at}.slug"))
}

pub fn has_notice(query: Str) -> Bool {
  anonymous().get("/search?q={query.percent_encode()}").int_at("renamed.size") > 0
}
