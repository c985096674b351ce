// Listing and classifying mentions, protected names (rule 2) and repairs.
import server/scenarios { day, wait }
import ./proposals { benefit, credit, proposal }
import ./team { decide, public_text, with_team }

test "mentions are classified, and only their owner settles the doubtful ones" with scenarios {
  with_team(team => {
    team.add("rates", "Make a Child Benefit claim at the Child Benefit Office. Child Benefit Act")
    team.add("other", "Nothing to see")
    rename = team.propose()
    expect team.ed.get("{rename}/documents").json_at("documents")
      == `[{"slug":"rates","owner":"olga","replaced":1,"reworded":0,"kept":1,"unsettled":1}]`
    expect team.ed.get("{rename}/documents?owner=omar").int_at("documents.size") == 0

    found = team.ed.get("{rename}/documents/rates")
    expect found.text_at("mentions.0.text") == "a Child Benefit"
    expect found.text_at("mentions.0.replacement") == "an Early Years Support"
    expect found.text_at("mentions.1.class") == "maybe_longer_name"
    (doubtful, protected) = (found.text_at("mentions.1.id"), found.text_at("mentions.2.id"))
    for other in [team.omar, team.ed, team.pat, team.ada] {
      expect decide(other, rename, "rates", doubtful, "keep").status() == 403
    }

    expect decide(team.olga, rename, "rates", protected, "replace").status() == 409
    expect decide(team.olga, rename, "rates", doubtful, "keep").status() == 204
    expect team.unsettled(rename) == 0
    expect team.ed.delete(rename).status() == 204
  })
}

test "a mention is listed with its whole paragraph, in the public text or a draft" with scenarios {
  long =
    "[quote]Yes[/quote], get  any\nchild benefit. {"It helps. ".repeat(9)}[history]CB[/history]"
  with_team(team => {
    team.add("rates", "# About CB\n{long}\n- Child Benefit\n")
    rename = team.propose()
    found = team.olga.get("{rename}/documents/rates")
    expect List.filled_by(4, at => found.text_at("mentions.{at}.paragraph"))
      == ["About CB", long, long, "Child Benefit"]

    team.rename("Old Fund", "Fresh Gift")
    _ = team.redraft("rates", "Hello.\n- Get Old Fund.")
    expect team.olga.get("/documents/rates/check").text_at("problems.0.mention.paragraph")
      == "Get Old Fund."
  })
}

test "a verb that's spelled like a protected name's plural doesn't hide a mention" with scenarios {
  with_team(team => {
    team.add("verb", "Child Benefit acts as a top-up.")
    team.add("laws", "See the Child Benefit Acts. See the Child Benefit act.")
    rename = team.propose()
    expect team.classes(rename, "verb") == ["maybe_longer_name"]
    expect team.classes(rename, "laws") == ["protected_name", "protected_name"]
    team.approve_and_start(rename, "verb")
    expect public_text("verb")
      == "Early Years Support (formerly called Child Benefit) acts as a top-up."
  })
}

test "a mention's possessive is repaired" with scenarios {
  (old_name, new_name, text, expected) = each(
    ("Tax Credits", "Universal Credit", "Tax Credits’ rates", "Universal Credit’s rates"),
    ("Child Benefit", "Family Payments", "Child Benefit's rates", "Family Payments' rates"),
    ("Work Bonus", "Child Benefit", "Work Bonus' rates", "Child Benefit's rates"),
  )

  with_team(team => {
    team.add("rates", "Ask about {text}.")
    rename = team.propose(proposal(old_name, new_name))
    found = team.olga.get("{rename}/documents/rates")
    expect found.text_at("mentions.0.class") == "current"
    expect "{found.text_at("mentions.0.text")} rates" == text
    expect "{found.text_at("mentions.0.replacement")} rates" == expected
    team.start_now(rename)
    wait(day)
    expect public_text("rates") == "Ask about {expected}."
  })
}

test "a closing quotation mark isn't a possessive" with scenarios {
  with_team(team => {
    team.add("rates", "Ask about 'Tax Credits' today.")
    team.approve_and_start(team.propose(credit), "rates")
    wait(day)
    expect public_text("rates") == "Ask about 'Universal Credit' today."
  })
}
