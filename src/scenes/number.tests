// A rename from a plural name to a singular one, or the other way (rule 8).
import server/scenarios
import ./proposals { credit, proposal }
import ./team { create, public_text, publish, save_draft, schedule, with_team }

test "a change of number holds up a rename until the sentence is reworded" with scenarios {
  with_team(team => {
    team.add("rates", "Tax Credits are paid monthly.")
    rename = team.propose(credit)
    expect team.classes(rename, "rates") == ["unclear_number"]
    expect team.unsettled(rename) == 1
    refused = schedule(team.pat, rename)
    expect refused.status() == 409 and refused.text_at("error") == "unsettled"

    _ = save_draft(team.olga, "rates", 1, "Payments of Tax Credits are monthly.")
    expect publish(team.olga, "rates", 2).status() == 204
    team.start_now(rename)
  })
}

test "a change of number is doubted in headings too, and other classes come first" with scenarios {
  with_team(team => {
    team.add("what", "# What are Tax Credits?\n\nThese Tax Credits stop in April.")
    team.add("past", "[quote]Tax Credits are late.[/quote] In 2019 Tax Credits were cut.")
    rename = team.propose(credit)
    expect team.classes(rename, "what") == ["unclear_number", "unclear_number"]
    expect team.classes(rename, "past") == ["quotation", "maybe_history"]
  })
}

test "a change of number is made in safe places, and where the owner says so" with scenarios {
  with_team(team => {
    team.add(
      "apply",
      "# Tax Credits\n\nApply for Tax Credits. Make a Tax Credits claim.\n\n- Tax Credits",
    )
    team.add("get", "You can get Tax Credits.")
    rename = team.propose(credit)
    expect team.classes(rename, "apply") == ["current", "current", "current", "current"]
    expect team.classes(rename, "get") == ["unclear_number"]
    team.choose(rename, "get", 0, "replace")
    team.start_now(rename)

    explained = "Universal Credit (formerly called Tax Credits)"
    expect public_text("apply")
      == "# Universal Credit\n\nApply for {explained}. Make a Universal Credit claim.\n\n- Universal Credit"
    expect public_text("get") == "You can get {explained}."
  })
}

test "a plural new name is doubted too, unless the editors call it singular" with scenarios {
  with_team(team => {
    team.add("rates", "Child Benefit is paid weekly.")
    expect team.classes(team.propose(proposal("Child Benefit", "Family Payments")), "rates")
      == ["unclear_number"]

    var singular = proposal("Child Benefit", "Aid for Kids")
    singular.new_name.plural = false
    rename = team.propose(singular)
    expect team.classes(rename, "rates") == ["current"]
    team.start_now(rename)
    expect public_text("rates") == "Aid for Kids (formerly called Child Benefit) is paid weekly."
  })
}

test "the check of a later draft suggests no change of number" with scenarios {
  with_team(team => {
    team.start_now(team.propose(credit))
    _ = create(team.ed, "tax", "Tax Credits are taxed.")
    refused = publish(team.olga, "tax", 1)
    expect refused.status() == 409 and refused.text_at("error") == "old_wording"

    checked = team.olga.get("/documents/tax/check")
    expect not checked.contains("suggestion")
    expect checked.int_at("problems.size") == 1
    expect checked.text_at("problems.0.mention.class") == "unclear_number"
  })
}
