// Writing and publishing pages and shared text.
import tasks
import server/scenarios { anonymous, kill, start }
import ./proposals { plain_benefit }
import ./team {
  create, enter, give, public_text, publish, refusal, save_draft, with_team, wording_path,
}
import ./texts { rose }

test "a document needs a free slug and an owner on the staff, and outlasts a crash" with scenarios {
  with_team(team => {
    expect create(enter("/join", "vic"), "rates", "Hello").status() == 403
    expect create(team.ed, "Bad Slug", "Hello").status() == 400
    expect create(team.ed, "rates", "Hello", owner: "vic").text_at("error") == "unknown_owner"
    expect create(team.ed, "rates", "Hello").status() == 201

    kill()
    start([])
    expect create(team.ed, "rates", "Again").text_at("error") == "taken"
    expect team.omar.get("/documents/rates").text_at("draft") == "Hello"
    expect team.omar.get("/documents").text_at("documents.0.owner") == "olga"
  })
}

test "a draft is saved by its owner or an editor, and a publisher moves it" with scenarios {
  with_team(team => {
    _ = create(team.ed, "rates", "One")
    expect save_draft(team.omar, "rates", 1, "Two").status() == 403
    expect save_draft(team.olga, "rates", 1, "Two").int_at("revision") == 2
    expect team.ed.put("/documents/rates/owner", `{"owner":"omar"}`).status() == 403
    expect team.pat.put("/documents/rates/owner", `{"owner":"omar"}`).status() == 204
    expect save_draft(team.olga, "rates", 2, "Three").status() == 403
    expect save_draft(team.omar, "rates", 2, "Three").status() == 200
  })
}

test "when two people save a draft at once, one is told that theirs is stale" with scenarios {
  with_team(team => {
    _ = create(team.ed, "rates", "One")
    statuses = simulate(only: [], () => {
      tasks.map([team.ed, team.olga], by => save_draft(by, "rates", 1, by.name).status())
    })

    expect statuses.sorted() == [200, 409]
  })
}

test "a draft's markup is checked" with scenarios {
  with_team(team => {
    unclosed = create(team.ed, "rates", "One\n[quote]Two")
    expect unclosed.text_at("message") == "line 2: this mark is never closed"
    expect create(team.ed, "rates", "[include a]\n\n".repeat(11)).status() == 400
    expect create(team.ed, "help", "[include a]", kind: "shared_text").status() == 400
    expect create(team.ed, "rates", "[include a]\n\n".repeat(10)).status() == 201
    expect save_draft(team.olga, "rates", 1, "[/quote]").text_at("error") == "bad_markup"
  })
}

test "the public reads only what its owner or a publisher has published" with scenarios {
  with_team(team => {
    _ = create(team.ed, "rates", "# Rates\nOne")
    expect anonymous().get("/pages/rates").status() == 404
    expect publish(team.ed, "rates", 1).status() == 403
    expect publish(team.olga, "rates", 1).status() == 204
    expect publish(team.olga, "rates", 1).text_at("error") == "no_draft"

    _ = save_draft(team.ed, "rates", 1, "Two")
    expect publish(team.pat, "rates", 1).text_at("error") == "stale"
    expect public_text("rates") == "# Rates\nOne"
    expect anonymous().get("/pages/rates").text_at("title") == "Rates"
    expect publish(team.pat, "rates", 2).status() == 204
    expect public_text("rates") == "Two"
  })
}

test "shared text appears in its pages, and stays while one includes it" with scenarios {
  with_team(team => {
    _ = create(team.ed, "rates", "Rates\n\n[include help]\n\n[include help]")
    expect publish(team.olga, "rates", 1).text_at("error") == "bad_include"
    team.add("help", "Call us.", kind: "shared_text")
    expect publish(team.olga, "rates", 1).status() == 204
    expect public_text("rates") == "Rates\n\nCall us.\n\nCall us."
    expect anonymous().get("/pages/help").status() == 404

    expect team.pat.delete("/documents/help").text_at("error") == "included"
    expect team.pat.delete("/documents/rates").status() == 204
    expect team.pat.delete("/documents/help").status() == 204
    expect anonymous().get("/pages/rates").status() == 404
  })
}

test "a document's keeps and wordings go with it to its new owner" with scenarios {
  with_team(team => {
    team.add("a", "{rose}\n\nApply for Child Benefit at gov.uk/child-benefit today.")
    rename = team.propose(plain_benefit)
    team.choose(rename, "a", 0, "keep")

    // A wording needn't keep an address that isn't a link's target.
    path = wording_path(rename, "a", team.mention_id(rename, "a", 1))
    expect give(team.olga, path, "Apply online.").status() == 204

    expect team.pat.put("/documents/a/owner", `{"owner":"omar"}`).status() == 204
    expect team.outcomes(rename, "a") == ["kept", "reworded"]
    expect team.ed.get("{rename}/documents?owner=OMAR").text_at("documents.0.slug") == "a"
    expect team.ed.get("{rename}/documents?owner=olga").int_at("documents.size") == 0
    expect refusal(team.olga.delete(path)) == "403 not_owner"
    expect team.omar.delete(path).status() == 204
    expect team.outcomes(rename, "a") == ["kept", "replaced"]
  })
}
