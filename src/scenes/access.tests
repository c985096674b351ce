// Who may call each route.
import json
import server/access_test { Customer }
import server/request_search
import server/scenarios { anonymous }
import ../main { with_server }
import ./proposals { benefit }
import ./team {
  call_off, create, enter, give, hire, in_two_days, publish, revise, save_draft, schedule,
  settle_class, Team, with_team, wording_path,
}

test "only an admin grants roles, and taking one away ends access" with scenarios {
  with_team(team => {
    expect team.pat.put("/members/olga/role", `{"role":"admin"}`).status() == 403
    expect team.ada.put("/members/ada/role", `{"role":"owner"}`).status() == 409
    expect team.ada.put("/members/nobody/role", `{"role":"owner"}`).status() == 404
    expect team.ada.put("/members/olga/role", `{"role":"visitor"}`).status() == 204
    expect team.olga.get("/documents").status() == 403
  })
}

test "logging out ends just that member's session" with scenarios {
  with_team(team => {
    expect team.olga.post("/logout", "").status() == 204
    expect team.olga.get("/documents").status() == 401
    expect team.omar.get("/documents").status() == 200
  })
}

// Hires someone for each role, and takes a rename through every route. The next two tests find the
// routes by themselves, and copy these requests.
fn set_up_office(name: Str) -> Customer {
  ada = enter("/login", "ada")
  (pat, ed) = (hire(ada, "{name}pat", "publisher"), hire(ada, "{name}ed", "editor"))
  (owner_name, spare_name) = ("{name}olga", "{name}spare")
  (olga, spare) = (hire(ada, owner_name, "owner"), hire(ada, spare_name, "publisher"))
  team = Team { ada, pat, ed, olga, omar: spare }

  slug = "{name}-rates"
  _ = create(ed, slug, "Get {name} Pay, or any {name} pay.", owner: owner_name)
  _ = pat.put("/documents/{slug}/owner", json.object().put("owner", owner_name).finish())
  _ = publish(olga, slug, 1)
  _ = save_draft(olga, slug, 1, "A draft by {name} about {name} Pay")
  var names = benefit.protecting(["{name} Pay Act"])
  names.old_name.full = "{name} Pay"
  rename = team.propose(names)
  for choice in ["replace", "replace_name_only", "keep"] {
    _ = settle_class(olga, rename, choice, "other_spelling")
  }

  choices = json.object()
    .put(team.mention_id(rename, slug, 0), "replace")
    .put(team.mention_id(rename, slug, 1), "keep")
  _ = olga.post(
    "{rename}/documents/{slug}/decisions",
    json.object().object("choices", choices).finish(),
  )
  wording = wording_path(rename, slug, team.mention_id(rename, slug, 0))
  _ = give(olga, wording, "We pay {name}.")
  _ = olga.delete(wording)
  _ = give(olga, wording, "We write to {name}.")
  _ = revise(ed, rename, names, 1)
  _ = schedule(pat, rename, in_two_days, revision: 2)
  _ = call_off(pat, rename)
  _ = anonymous().get("/search?q=pay")

  visitor = enter("/join", "{name}vic")
  Customer {
    people: [ada, pat, ed, olga],
    refused: [
      (visitor, "/documents/*"),
      (visitor, "/renames/*"),
      (
        olga,
        "POST PUT DELETE /renames/* except /renames/:id/decisions /renames/:id/documents/:slug/decisions /renames/:id/documents/:slug/wordings/*",
      ),
      (olga, "POST /documents"),
      (ed, "/renames/:id/schedule"),
      (ed, "/documents/:slug/owner"),
      (ed, "DELETE /documents/:slug"),
      (pat, "/members/*"),
    ],
  }
}

// There's one site, so all of the staff share everything, and published pages are for anyone.
test "each route refuses those whose role is too low" with scenarios {
  set_time_limit(5m)
  access_test.run(with_server, set_up_office, [
    :shared("/*"),
    :shared_reply("GET /pages/:slug"),
    :shared_reply("GET /search"),
  ])
}

test "no sequence of requests breaks a rule" (seed: request_search.Seed) with scenarios {
  set_time_limit(5m)
  request_search.run(with_server, seed, set_up_office)
}
