// Drafting a rename, and renames that follow or overlap each other.
import server/scenarios { anonymous, day, kill, start, wait }
import ./proposals { benefit, Proposal, proposal }
import ./team {
  call_off, create, in_two_days, propose, public_text, publish, revise, save_draft, schedule,
  with_team,
}

test "editors draft, revise and delete a rename" with scenarios {
  with_team(team => {
    expect propose(team.olga, benefit).status() == 403
    for mistaken in [
      benefit.renaming_to("child benefit"),
      benefit.abbreviating("CB", "[quote]"),
      Proposal { ..benefit, transition_days: 0 },
    ] {
      expect propose(team.ed, mistaken).status() == 400
    }

    rename = team.propose()
    longer = Proposal { ..benefit, transition_days: 90 }
    expect revise(team.ed, rename, longer, none).status() == 400
    expect revise(team.ed, rename, longer, 1).int_at("revision") == 2
    expect revise(team.ed, rename, benefit, 1).text_at("error") == "stale"
    expect team.olga.get(rename).int_at("transition_days") == 90
    expect anonymous().get(rename).status() == 401
    expect team.olga.get("/renames").int_at("renames.size") == 1
    expect team.ed.delete(rename).status() == 204
    expect team.ed.get(rename).status() == 404
  })
}

test "a name's plural is true or false, and is saved with it" with scenarios {
  with_team(team => {
    var given = benefit
    given.new_name.plural = true

    // No Proposal can hold this.
    worded =
      `{"old_name":{"full":"Red Pay"},"new_name":{"full":"Aid","plural":"yes"},"transition_days":1}`
    expect team.ed.post("/renames", worded).status() == 400
    rename = team.propose(given)
    kill()
    start([])
    expect team.olga.get(rename).json_at("new_name.plural") == "true"
  })
}

test "a program can be renamed again, even back to its first name" with scenarios {
  with_team(team => {
    team.add("rates", "Get Red Pay.")
    team.rename("Red Pay", "Green Pay")
    team.rename("Green Pay", "Blue Pay")
    expect public_text("rates") == "Get Blue Pay."
    _ = save_draft(team.olga, "rates", 1, "Claim Red Pay.")
    expect team.olga.get("/documents/rates/check").text_at("suggestion") == "Claim Blue Pay."

    team.rename("Blue Pay", "Red Pay")
    expect public_text("rates") == "Get Red Pay."
    expect publish(team.olga, "rates", 2).status() == 204
  })
}

test "another program's new name is doubted, and isn't renamed in its transition" with scenarios {
  with_team(team => {
    team.add("care", "Get Carer Aid today. Get Family Pay today.")
    team.start_now(team.propose(proposal("Carer Aid", "Family Pay for care")))
    wait(1h)
    names = proposal("Family Pay", "Home Pay")
    rename = team.propose(names)
    expect team.classes(rename, "care") == ["maybe_longer_name", "current"]
    team.choose(rename, "care", 0, "keep")
    refused = schedule(team.pat, rename)
    expect refused.status() == 409 and refused.text_at("error") == "overlap"
    team.start_at(rename, in_two_days)
    expect call_off(team.pat, rename).status() == 204

    _ = revise(team.ed, rename, names.protecting(["Family Pay for care"]), 1)
    team.start_now(rename, revision: 2)
    expect public_text("care")
      == "Get Family Pay for care (formerly called Carer Aid) today. Get Home Pay (formerly called Family Pay) today."
  })
}

test "no route changes an earlier rename's new name unasked" with scenarios {
  longer = each("Family Pay for care", "extra Family Pay", "FP for care")
  (is_over, is_listed) = (each(false, true), each(false, true))
  shorter = proposal("Family Pay", "Early Years Support", days: 30)
    .abbreviating("FP", "EYS")
    .protecting([if is_listed { longer } else { "Other" }])
  with_team(team => {
    team.add("care", "Get Carer Aid.\n\nGet Family Pay.")
    team.start_now(team.propose(proposal("Carer Aid", longer)))
    wait(if is_over { day } else { 1h })
    rename = team.propose(shorter)
    expect team.preview(rename, "care", stage: "complete")
      == "Get {longer}.\n\nGet Early Years Support."

    if not is_listed {
      overlaps = not is_over and longer.contains("Family Pay")
      expect schedule(team.pat, rename).text_at("error")
        == if overlaps { "overlap" } else { "unsettled" }
      team.choose(rename, "care", 0, "keep")
    }

    // A new text is checked in the same way, both before the start and after it.
    team.start_at(rename, Clock.now() + day)
    for slug in ["waiting", "started"] {
      _ = create(team.ed, slug, "Claim **{longer}**. [quote]Family Pay[/quote]")
      checked = team.olga.get("/documents/{slug}/check")
      expect not checked.contains("suggestion")
      expect checked.contains("maybe_longer_name") == not is_listed
      expect publish(team.olga, slug, 1).status() == if is_listed { 204 } else { 409 }
      wait(day)
    }

    expect public_text("care")
      == "Get {longer}.\n\nGet Early Years Support (formerly called Family Pay)."
  })
}
