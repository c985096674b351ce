// The public learns nothing of a draft, a decision or a waiting rename (rule 5).
import server/scenarios { anonymous }
import server/two_worlds
import ../main { with_server }
import ./proposals { benefit, proposal }
import ./team {
  create, decide, enter, give, in_two_days, propose, publish, revise, save_draft, schedule,
  settle_class, Team, wording_path,
}

type Secret =
  | new_page
  | later_draft
  | shared_draft
  | proposed_rename
  | decision
  | wording
  | waiting_rename

// Making up requests for a path of three parameters goes over the test runner's limit on a message.
const sent_by_hand = [
  "PUT /renames/:id/documents/:slug/wordings/:mention",
  "DELETE /renames/:id/documents/:slug/wordings/:mention",
]

// The scene is played with the secret and without it, and the public tries every route in both.
test "no reply to the public shows a draft, a decision, a wording or a waiting rename"
    with scenarios {
  set_time_limit(5m)
  secret = each(Secret.all)
  two_worlds.run(with_server, worlds => {
    ada = enter("/login", "ada")
    for (slug, kind, text) in [
      ("help", "shared_text", "Ask about Child Benefit."),
      ("rates", "page", "# Child Benefit\nGet Old Fund.\n\n[include help]"),
      ("contact", "page", "Call about Child Benefit."),
    ] {
      _ = create(ada, slug, text, owner: "ada", kind: kind)
      expect publish(ada, slug, 1).status() == 204
    }

    team = Team.of_one(ada)
    _ = schedule(ada, team.propose(proposal("Old Fund", "Fresh Gift")))
    rename = team.propose()
    mention = team.mention_id(rename, "contact", 0)
    if secret is not :waiting_rename { _ = schedule(ada, rename, in_two_days) }
    outsiders = [anonymous(), enter("/join", "vic")]
    _ = worlds.secretly(owner: ada, outsiders: outsiders, () => match secret {
      :new_page => create(ada, "plans", "# Plans\nCut Child Benefit.", owner: "ada")
      :later_draft => save_draft(ada, "contact", 1, "# Child Benefit plans")
      :shared_draft => save_draft(ada, "help", 1, "Plans")
      :proposed_rename => propose(ada, proposal("Fresh Gift", "Plans"))
      :decision => decide(ada, rename, "contact", mention, "keep")
      :wording => give(ada, wording_path(rename, "contact", mention), "Call about our plans.")
      :waiting_rename => schedule(ada, rename, in_two_days)
    })

    // It can't make up these requests by itself.
    for outsider in outsiders {
      _ = decide(outsider, rename, "contact", mention, "replace")
      _ = settle_class(outsider, rename, "replace")
      for slug in ["contact", "plans", "help"] {
        _ = give(outsider, wording_path(rename, slug, mention), "Call us.")
        _ = outsider.delete(wording_path(rename, slug, mention))
      }

      _ = revise(outsider, rename, benefit, 1)
      _ = outsider.put("/members/vic/role", `{"role":"owner"}`)
    }

    queries = ["child+benefit", "cb&skip=1", "early+years+support", "eys", "fresh+gift", "plans"]
    worlds.also_get(queries.map(query => "/search?q={query}"))
    worlds.also_get(["plans", "help", "rates", "contact"].map(slug => "/pages/{slug}"))
  }, except: sent_by_hand)
}
