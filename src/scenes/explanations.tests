// Each changed page explains the old name once (rule 3).
import server/scenarios { day, wait }
import ./proposals { proposal }
import ./team { decide, in_two_days, public_text, publish, save_draft, schedule, with_team }

test "a changed page is explained once during the transition, even with shared text"
    with scenarios {
  with_team(team => {
    team.add("help", "Ask about Child Benefit.", kind: "shared_text")
    team.add("own-first", "Get Child Benefit.\n\n[include help]")
    team.add("shared-twice", "[include help]\n\n[include help]")
    team.add("unchanged", "[history]Child Benefit[/history]")
    team.start_at(team.propose(), in_two_days)
    expect public_text("own-first") == "Get Child Benefit.\n\nAsk about Child Benefit."

    wait(2 * day)
    explained = "Early Years Support (formerly called Child Benefit)."
    expect public_text("own-first") == "Get {explained}\n\nAsk about Early Years Support."
    expect public_text("shared-twice") == "Ask about {explained}\n\nAsk about Early Years Support."
    expect public_text("unchanged") == "[history]Child Benefit[/history]"
    wait(29 * day)
    expect public_text("own-first").contains(explained)
    wait(day)
    expect public_text("own-first") == "Get Early Years Support.\n\nAsk about Early Years Support."
  })
}

test "shared text that ends in half an include doesn't break its page" with scenarios {
  with_team(team => {
    team.add("help", "Type [include", kind: "shared_text")
    team.add("rates", "[include help] \n\nGet Child Benefit.")
    team.start_now(team.propose())
    expect public_text("rates").count("formerly called") == 1
  })
}

test "an explanation that an author wrote has to be reworded first" with scenarios {
  with_team(team => {
    team.add("rates", "Early Years Support (formerly called Child Benefit)")
    rename = team.propose()
    mention = team.mention_id(rename, "rates", 0)
    expect decide(team.olga, rename, "rates", mention, "keep").status() == 409
    expect schedule(team.pat, rename).text_at("error") == "unsettled"
    _ = save_draft(team.olga, "rates", 1, "Early Years Support")
    _ = publish(team.olga, "rates", 2)
    team.start_now(rename)
    expect public_text("rates") == "Early Years Support (formerly called Child Benefit)"
  })
}

test "a marked explanation is the page's only one, even in shared text" with scenarios {
  own = each(
    "Get Early Years Support, [history]formerly called Child Benefit[/history].",
    "Get Early Years Support, formerly called [history]Child Benefit[/history].",
  )

  (past, apply) =
    ("[history]It was called Child Benefit then.[/history]", "Apply for Child Benefit.")
  with_team(team => {
    team.add("own", "{own}\n\n{apply}")
    team.add("help", own, kind: "shared_text")
    team.add("shared", "[include help]\n\n{apply}")
    team.add("past", "{past}\n\n{apply}")
    team.start_now(team.propose())
    expect public_text("own") == "{own}\n\nApply for Early Years Support."
    expect public_text("shared") == "{own}\n\nApply for Early Years Support."
    expect public_text("past")
      == "{past}\n\nApply for Early Years Support (formerly called Child Benefit)."
  })
}

test "an explanation isn't put inside another program's longer name" with scenarios {
  with_team(team => {
    team.add("care", "Get Carer Aid.")
    team.rename("Carer Aid", "Family Pay for care")
    team.start_now(team.propose(proposal("Child Benefit", "Family Pay")))
    expect public_text("care") == "Get Family Pay for care."
  })
}

test "each page explains just its own programs, when one's name is inside another's"
    with scenarios {
  longer = each("Family Pay for care", "extra Family Pay")
  var changes = [("Child Benefit", "Family Pay"), ("Carer Aid", longer)]
  if each(false, true) { changes.reverse() }
  is_first_over = each(false, true)
  with_team(team => {
    team.add("child", "Get Child Benefit.")
    team.add("care", "Get Carer Aid.")
    team.add("both", "Get Carer Aid.\n\nGet Child Benefit.")
    for at, (old_name, new_name) in changes {
      team.start_now(team.propose(proposal(old_name, new_name)))
      wait(if at == 0 and is_first_over { day } else { 1h })
    }

    reads = Map.of(changes, ((old_name, new_name)) => {
      is_over = is_first_over and old_name == changes[0].0
      (old_name, "Get {new_name}{if is_over { "" } else { " (formerly called {old_name})" }}.")
    })

    expect public_text("child") == reads["Child Benefit"]
    expect public_text("care") == reads["Carer Aid"]
    expect public_text("both") == "{reads["Carer Aid"]}\n\n{reads["Child Benefit"]}"
  })
}
