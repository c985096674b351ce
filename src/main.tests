// These tests run the real server on a simulated network, disk and clock.
import json
import server/scenarios { Reply, TestClient, anonymous, as_user, kill, start }

fn with_server(scenario: fn()) {
  scenarios.run(main, settings: ["ADMIN_NAME=ada", "ADMIN_PASSWORD=ada long password"], scenario)
}

fn enter(path: Str, name: Str) -> TestClient {
  as_user(name)
    .with_login(anonymous().post(path, "name={name}&password={name}+long+password", :form))
}

fn create(
  editor: TestClient,
  slug: Str,
  text: Str,
  owner: Str = "ada",
  kind: Str = "page",
) -> Reply {
  body = json.object().put("slug", slug).put("kind", kind).put("owner", owner).put("text", text)
  editor.post("/documents", body.finish())
}

test "a document needs a free slug and an owner on the staff, and outlasts a crash" with scenarios {
  with_server(() => {
    (ada, visitor) = (enter("/login", "ada"), enter("/join", "vic"))
    expect create(visitor, "rates", "Hello").status() == 403
    expect create(ada, "Bad Slug", "Hello").status() == 400
    expect create(ada, "rates", "Hello", owner: "vic").text_at("error") == "unknown_owner"
    expect create(ada, "rates", "Hello").status() == 201

    kill()
    start([])
    expect create(ada, "rates", "Again").text_at("error") == "taken"
  })
}
