// Addresses, links and their titles (rule 9).
import server/scenarios
import ./proposals { benefit, plain_benefit }
import ./team { public_text, settle_class, settled, with_team }
import ./texts { support_explained }

test "a link's target is neither settled nor changed" with scenarios {
  link = "See [the rates](/child-benefit/rates)."
  with_team(team => {
    team.add("apply", "Apply for Child Benefit. {link}")
    team.add("see", link)
    rename = team.propose()
    expect team.classes(rename, "apply") == ["current"]
    expect team.classes(rename, "see") == []
    team.start_now(rename)
    expect public_text("apply")
      == "Apply for Early Years Support (formerly called Child Benefit). {link}"
    expect public_text("see") == link
    team.add("later", link)
    expect public_text("later") == link
  })
}

test "an address is neither settled nor changed, and passes the check of a later draft"
    with scenarios {
  addresses = [
    "Apply at gov.uk/child-benefit today.",
    "WWW.GOV.UK/CHILD-BENEFIT",
    "https://example.org/café/child-benefit",
    "See https://example.org/wiki/Tax_(UK)?CB now.",
    "See /child-benefit/rates now.",
    "[1]: /child-benefit",
    "Open child-benefit.pdf now.",
    "Write to child-benefit@example.org now.",
    "Write to help@CB.org today.",
  ]

  with_team(team => {
    for at, text in addresses { team.add("p{at}", "Claim Child Benefit.\n\n{text}") }
    team.add("both", "Claim Child Benefit at gov.uk/child-benefit today.")
    rename = team.propose()
    expect team.classes(rename, "both") == ["current"]
    for at, text in addresses {
      expect (text, team.classes(rename, "p{at}")) == (text, ["current"])
    }

    expect settle_class(team.olga, rename, "replace", "joined").body == settled(0, [])
    team.start_now(rename)
    expect public_text("both") == "Claim {support_explained} at gov.uk/child-benefit today."
    for at, text in addresses {
      expect public_text("p{at}") == "Claim {support_explained}.\n\n{text}"
      expect team.rewrite("p{at}", "Hello.\n\n{text}").status() == 204
    }
  })
}

test "a link's title neither exposes a protected name, nor hides a doubt or an article"
    with scenarios {
  act = `See the [Child Benefit](/cb "About this benefit") Act for details.`
  scheme = "Under the [Scottish](/s 'Scotland') Child Benefit scheme."
  office = `Call the [Child Benefit](/cb "About") Office.`
  claiming = `[Make a](/claim "Claim form") Child Benefit claim.`
  with_team(team => {
    team.add("abroad", [act, scheme, office, claiming].join("\n\n"))
    rename = team.propose(benefit.protecting(["Child Benefit Act", "Scottish Child Benefit"]))
    expect team.classes(rename, "abroad")
      == ["protected_name", "protected_name", "maybe_longer_name", "current"]
    listed = team.olga.get("{rename}/documents/abroad")
    expect listed.text_at("mentions.3.text") == `a](/claim "Claim form") Child Benefit`
    expect listed.text_at("mentions.3.replacement")
      == `an](/claim "Claim form") Early Years Support`

    team.choose(rename, "abroad", 2, "keep")
    team.start_now(rename)
    repaired = `[Make an](/claim "Claim form") ` + "{support_explained} claim."
    expect public_text("abroad") == [act, scheme, office, repaired].join("\n\n")
  })
}

test "a repair reaches past a link's title that has a repair of its own" with scenarios {
  with_team(team => {
    team.add("a", `[Make a](/claim "Make a Child Benefit claim") Child Benefit claim.`)
    rename = team.propose(plain_benefit)
    expect team.classes(rename, "a") == ["in_quotation_marks", "current"]
    team.approve_and_start(rename, "a")
    expect public_text("a")
      == `[Make an](/claim "Make an Early Years Support claim") ` + "{support_explained} claim."
  })
}
