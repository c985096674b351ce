// Which paragraphs a choice or a wording reaches, and which edits end it (rule 11).
import server/scenarios
import ./proposals { benefit, plain_benefit }
import ./team { decide, public_text, publish, revise, save_draft, with_team }
import ./texts { apply_explained, rose, support_explained }

const england = "## England\n\n### How to claim\n\nApply for Child Benefit online."
const scotland = "## Scotland\n\n### How to claim\n\nApply for Child Benefit online."

// Decisions are saved under these ids, so they mustn't change.
test "a heading, a paragraph and an item have the ids that were saved for them" with scenarios {
  with_team(team => {
    team.add("help", "# Help\n\n## Child Benefit\n\nClaim Child Benefit.\n\n- Child Benefit")
    rename = team.propose(plain_benefit)
    expect List.filled_by(3, at => team.mention_id(rename, "help", at))
      == ["hc08acef9a33f854f0b21-0", "p817403eccac8b4c01ecd-1", "ic08acef9a33f854f0b21-0"]
  })
}

test "a decision lasts until its paragraph or the new name changes" with scenarios {
  with_team(team => {
    team.add("rates", "Any child benefit.\n\nOne")
    rename = team.propose()
    mention = team.mention_id(rename, "rates", 0)
    _ = decide(team.olga, rename, "rates", mention, "replace")
    _ = save_draft(team.olga, "rates", 1, "Any child benefit.\n\nTwo")
    _ = publish(team.olga, "rates", 2)
    expect team.unsettled(rename) == 0

    _ = revise(team.ed, rename, benefit.renaming_to("First Years Support"), 1)
    expect team.unsettled(rename) == 1
    expect decide(team.olga, rename, "rates", mention, "replace").status() == 409
    expect team.pat.delete("/documents/rates").status() == 204
  })
}

test "a wording doesn't reach a section that's added under another higher heading" with scenarios {
  with_team(team => {
    team.add("help", "# Help\n\n{england}")
    rename = team.propose()
    expect team.word(rename, "help", 0, "Ask your English council.").status() == 204
    expect team.rewrite("help", "# Help\n\n{england}\n\n{scotland}").status() == 204
    team.start_now(rename)
    expect public_text("help")
      == "# Help\n\n## England\n\n### How to claim\n\nAsk your English council.\n\n## Scotland\n\n### How to claim\n\n{apply_explained}"
  })
}

test "a wording lapses when a higher heading is edited" with scenarios {
  with_team(team => {
    team.add("help", "# Help\n\n{england}")
    rename = team.propose()
    expect team.word(rename, "help", 0, "Ask your English council.").status() == 204
    wales = "# Help\n\n{england.replace("England", "Wales")}"
    expect team.rewrite("help", wales).status() == 204
    expect team.classes(rename, "help") == ["kept_before"]
    expect team.preview(rename, "help") == wales
  })
}

test "approving one section's mention doesn't overrule the keep of another's" with scenarios {
  with_team(team => {
    team.add("abroad", "{england}\n\n{scotland}")
    rename = team.propose()
    expect team.mention_id(rename, "abroad", 0) != team.mention_id(rename, "abroad", 1)
    team.choose(rename, "abroad", 1, "keep")
    team.choose(rename, "abroad", 0, "replace")
    team.start_now(rename)
    expect public_text("abroad")
      == "## England\n\n### How to claim\n\n{apply_explained}\n\n{scotland}"
  })
}

test "a heading's wording doesn't reach a paragraph or an item with its words" with scenarios {
  with_team(team => {
    team.add("help", "# Child Benefit\n\nChild Benefit\n\n- Child Benefit")
    rename = team.propose()
    expect team.word(rename, "help", 0, "Help for families").status() == 204
    team.start_now(rename)
    expect public_text("help")
      == "# Help for families\n\n{support_explained}\n\n- Early Years Support"
  })
}

test "a keep outlasts its own rename's change to a higher heading" with scenarios {
  with_team(team => {
    team.add("abroad", "# Child Benefit\n\n## Rates\n\n{rose}\n\nAsk uss.")
    rename = team.propose()
    team.choose(rename, "abroad", 1, "keep")
    team.start_now(rename)
    current = team.olga.get("/documents/abroad").text_at("text")
    expect current == "# Early Years Support\n\n## Rates\n\n{rose}\n\nAsk uss."
    expect team.rewrite("abroad", current.replace("uss", "us")).status() == 204
  })
}
