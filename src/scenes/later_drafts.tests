// A later draft can't bring the old name back (rule 6).
import json
import server/scenarios { day, wait }
import ./proposals { plain_benefit }
import ./team {
  create, decide, enter, public_text, publish, refusal, save_draft, schedule, with_team,
}

test "a later draft can't bring the old name back, even one that was saved earlier" with scenarios {
  with_team(team => {
    _ = create(team.ed, "rates", "Make a Child Benefit claim. [quote]Child Benefit[/quote]")
    team.start_now(team.propose())
    wait(each(0s, 31 * day))
    pat = enter("/login", "pat")
    expect publish(pat, "rates", 1).text_at("error") == "old_wording"
    checked = pat.get("/documents/rates/check")
    expect checked.int_at("problems.size") == 1
    suggestion = checked.text_at("suggestion")
    expect suggestion == "Make an Early Years Support claim. [quote]Child Benefit[/quote]"
    _ = save_draft(pat, "rates", 1, suggestion)
    expect publish(pat, "rates", 2).status() == 204
  })
}

test "publishing the text from before a rename doesn't undo it" with scenarios {
  with_team(team => {
    team.add("rates", "Get Child Benefit.")
    team.start_now(team.propose())
    _ = save_draft(team.olga, "rates", 1, "Get Child Benefit.")
    expect publish(team.olga, "rates", 2).text_at("error") == "old_wording"
    expect public_text("rates") == "Get Early Years Support (formerly called Child Benefit)."
  })
}

test "an owner can keep a mention in a later draft, and isn't asked about it again" with scenarios {
  with_team(team => {
    team.add("rates", "Get Child Benefit, like any child benefit.")
    rename = team.propose()
    team.choose(rename, "rates", 1, "keep")
    team.start_now(rename)
    expect team.unsettled(rename) == 0

    text = team.olga.get("/documents/rates").text_at("text")
    _ = save_draft(team.olga, "rates", 1, "{text}\n\nIreland has Child Benefit.")
    checked = team.olga.get("/documents/rates/check")
    expect checked.int_at("problems.size") == 1
    _ = decide(team.olga, rename, "rates", checked.text_at("problems.0.mention.id"), "keep")
    expect publish(team.olga, "rates", 2).status() == 204
    expect public_text("rates").count("formerly called") == 1
  })
}

test "a name with emphasis inside it is renamed, and can't come back in a later draft"
    with scenarios {
  with_team(team => {
    team.add("rates", "Get Child **Benefit**.")
    rename = team.propose()
    expect schedule(team.pat, rename).status() == 409
    team.approve_and_start(rename, "rates")
    expect public_text("rates") == "Get **Early Years Support** (formerly called Child Benefit)."

    _ = save_draft(team.olga, "rates", 1, "Get *Child* Benefit.")
    expect publish(team.olga, "rates", 2).text_at("error") == "old_wording"
    _ = save_draft(team.olga, "rates", 2, "Get Early **Years Support**.")
    expect publish(team.olga, "rates", 3).status() == 204
    expect public_text("rates") == "Get Early **Years Support** (formerly called Child Benefit)."
  })
}

test "taking the marks off a passage puts its mentions in question" with scenarios {
  with_team(team => {
    team.add("rates", "[history]Get Child Benefit.[/history]")
    team.start_now(team.propose())
    _ = save_draft(team.olga, "rates", 1, "Get Child Benefit.")
    expect publish(team.olga, "rates", 2).text_at("error") == "old_wording"
  })
}

test "the check of a draft has its revision, its problems and any suggestion, as JSON"
    with scenarios {
  with_team(team => {
    team.add("a", "Hello.")
    rename = team.propose(plain_benefit)
    team.start_now(rename)
    expect refusal(team.olga.get("/documents/a/check")) == "409 no_draft"
    _ = team.redraft("a", "Hello again.")
    expect team.olga.get("/documents/a/check").body == `{"revision":2,"problems":[]}`

    _ = team.redraft("a", `Make a Child Benefit claim on form "A\1".`)
    checked = json.parse(team.olga.get("/documents/a/check").body)
    expect checked.at("revision").int() == 3
    problems = checked.at("problems").items()
    expect problems.map(it => "/renames/{it.at("rename").text()}") == [rename]
    expect problems.map(it => it.at("mention").at("class").text()) == ["current"]
    expect checked.at("suggestion").text() == `Make an Early Years Support claim on form "A\1".`
  })
}
