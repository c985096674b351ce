// Giving and withdrawing a wording, and what one has to keep (rule 12).
import server/scenarios { day, kill, start, wait }
import ./proposals { credit, proposal }
import ./team {
  call_off, decide, found_slugs, give, id_in, in_two_days, public_text, publish, refusal, schedule,
  with_team, wording_path,
}
import ./texts { credit_explained, credit_notice, paid, paid_wording }

test "an owner's wording takes its paragraph's place at the start" with scenarios {
  first = "Tax Credits help with living costs. They are not taxed."
  (text, wording) = (
    "{first}\n\nApply for Tax Credits online.",
    "Universal Credit helps with living costs. It is not taxed.",
  )
  after = "{wording}\n\nApply for Universal Credit online."
  during = "{credit_explained}{after.trim_prefix("Universal Credit")}"
  with_team(team => {
    team.add("costs", text)
    rename = team.propose(credit)
    path = wording_path(rename, "costs", team.mention_id(rename, "costs", 0))
    expect give(team.olga, path, "A first try").status() == 204
    expect give(team.olga, path, wording).status() == 204
    expect refusal(give(team.ada, path, wording)) == "403 not_owner"
    found = team.ed.get("{rename}/documents/costs")
    expect found.text_at("mentions.0.paragraph") == first
    expect found.text_at("mentions.0.wording") == wording
    expect team.ed.get("{rename}/documents").json_at("documents")
      == `[{"slug":"costs","owner":"olga","replaced":1,"reworded":1,"kept":0,"unsettled":0}]`
    expect team.ed.get("{rename}/preview/costs").text_at("text") == during

    team.start_at(rename, in_two_days)
    kill()
    start([])
    expect public_text("costs") == text and found_slugs("helps") == []
    wait(2 * day)
    expect public_text("costs") == during
    expect refusal(give(team.olga, path, wording)) == "409 started"
    wait(day)
    expect public_text("costs") == after
  })
}

test "a heading's wording stays a heading" with scenarios {
  with_team(team => {
    team.add("what", "# What Tax Credits are\n\nAsk us.")
    rename = team.propose(credit)
    expect team.olga.get("{rename}/documents/what").text_at("mentions.0.paragraph")
      == "What Tax Credits are"
    for text in ["What it is\n\nRead on.", ""] {
      expect refusal(team.word(rename, "what", 0, text)) == "400 bad_markup"
    }

    expect team.word(rename, "what", 0, "What Universal Credit is").status() == 204
    team.start_now(rename)
    expect public_text("what") == "# What Universal Credit is\n\n{credit_notice}\n\nAsk us."
  })
}

test "a page that shared text's wording changes is explained and found, with neither name"
    with scenarios {
  with_team(team => {
    team.add("paid", "Tax Credits are paid weekly.", kind: "shared_text")
    team.add("payments", "# Payments\n\n[include paid]\n\n[include paid]")
    rename = team.propose(credit)
    expect team.word(rename, "paid", 0, "We pay you weekly.").status() == 204
    team.start_now(rename)
    expect public_text("payments")
      == "# Payments\n\n{credit_notice}\n\nWe pay you weekly.\n\nWe pay you weekly."
    expect found_slugs("Tax Credits") == ["payments"]
  })
}

test "a wording has to keep a protected name, a quotation and a link's target" with scenarios {
  rest = " set by the Tax Credits Act. She said [quote]Tax Credits help[/quote]. See [the rates](/rates)."
  wording = "Universal Credit is{rest}"
  with_team(team => {
    team.add("law", "Tax Credits are{rest}")
    rename = team.propose(credit)
    expect team.word(rename, "law", 0, wording).status() == 204
    for (part, altered) in [
      ("Tax Credits Act", "Universal Credit Act"),
      ("help", "helps"),
      ("/rates", "/uc-rates"),
    ] {
      expect refusal(team.word(rename, "law", 0, wording.replace(part, altered))) == "409 must_stay"
    }

    expect refusal(team.word(rename, "law", 1, wording)) == "409 not_decidable"
    expect refusal(give(team.olga, wording_path(rename, "law", "unknown"), wording))
      == "409 not_decidable"
    expect team.outcomes(rename, "law") == ["reworded", "kept", "kept"]
    team.start_now(rename)
    expect public_text("law") == "{credit_explained} is{rest}"
  })
}

test "a wording has the old name only if its owner keeps that" with scenarios {
  wording = "Universal Credit is paid weekly. Ireland has Tax Credits too."
  with_team(team => {
    team.add("abroad", "Tax Credits are paid weekly. Ireland has Tax Credits too.")
    rename = team.propose(credit)
    expect refusal(team.word(rename, "abroad", 0, wording)) == "409 old_wording"
    expect team.word(rename, "abroad", 0, wording, keeps_old_names: true).status() == 204
    team.start_now(rename)
    expect public_text("abroad")
      == "{credit_explained} is paid weekly. Ireland has Tax Credits too."
    expect team.rewrite("abroad", "{wording}\n\nAsk us.").status() == 204
  })
}

test "a wording can take an author's explanation out, but can't have one" with scenarios {
  text = "Universal Credit, formerly called Tax Credits, is paid monthly."
  with_team(team => {
    team.add("paid", text)
    rename = team.propose(credit)
    expect team.classes(rename, "paid") == ["explanation"]
    weekly = text.replace("monthly", "weekly")
    expect refusal(team.word(rename, "paid", 0, weekly, keeps_old_names: true)) == "409 old_wording"
    expect team.word(rename, "paid", 0, "Universal Credit is paid monthly.").status() == 204
    team.start_now(rename)
    expect public_text("paid") == "{credit_explained} is paid monthly."
  })
}

test "a wording can't bring back a started rename's old name, unless that's kept or restored"
    with scenarios {
  with_team(team => {
    team.add("rates", "Get Red Pay.\n\nTax Credits are paid.")
    team.rename("Red Pay", "Green Aid")
    rename = team.propose(credit)
    expect refusal(team.word(rename, "rates", 0, "Red Pay is paid.")) == "409 old_wording"
    expect refusal(team.word(rename, "rates", 0, "Formerly Red Pay.", keeps_old_names: true))
      == "409 old_wording"
    expect team.word(rename, "rates", 0, "Red Pay is paid.", keeps_old_names: true).status() == 204
    team.start_now(rename)
    expect team.rewrite("rates", "Get Green Aid now.\n\nRed Pay is paid.").status() == 204

    wait(day)
    reversal = team.propose(proposal("Green Aid", "Red Pay"))
    expect team.word(reversal, "rates", 0, "Red Pay is back.").status() == 204
  })
}

test "a wording that makes its text too long is refused as any rewrite is" with scenarios {
  with_team(team => {
    team.add("long", "Tax Credits\n\n".repeat(1_000))
    rename = team.propose(credit)
    path = wording_path(rename, "long", team.mention_id(rename, "long", 0))
    too_long = "x".repeat(each(49, 300_000))
    expect give(team.olga, path, too_long).status() == 204
    expect refusal(schedule(team.pat, rename, in_two_days)) == "409 too_long"
    expect give(team.olga, path, "x".repeat(48)).status() == 204
    team.start_at(rename, in_two_days)
    expect refusal(give(team.olga, path, too_long)) == "409 too_long"
    wait(3 * day)
    expect public_text("long") == "{"x".repeat(48)}\n\n".repeat(1_000)
  })
}

test "a scheduled rename's wording is withdrawn only if its mentions stay settled" with scenarios {
  with_team(team => {
    team.add("abroad", paid)
    rename = team.propose(credit)
    path = team.word_first(rename, "abroad", paid_wording)
    team.start_at(rename, in_two_days)
    expect refusal(team.ada.delete(path)) == "403 not_owner"
    expect refusal(team.olga.delete(path)) == "409 unsettled"
    expect team.preview(rename, "abroad", stage: "complete") == paid_wording

    team.choose(rename, "abroad", 0, "keep")
    expect team.olga.delete(path).status() == 404
    wait(2 * day)
    expect public_text("abroad") == paid
    expect refusal(team.olga.delete(path)) == "409 started"
  })
}

test "withdrawing a wording brings back an earlier keep, which hasn't lapsed" with scenarios {
  with_team(team => {
    team.add("abroad", "{paid}\n\nAsk about Tax Credits.")
    rename = team.propose(credit)
    team.choose(rename, "abroad", 0, "keep")
    path = team.word_first(rename, "abroad", paid_wording)
    team.start_at(rename, in_two_days)
    expect team.preview(rename, "abroad", stage: "complete")
      == "{paid_wording}\n\nAsk about Universal Credit."
    expect team.olga.delete(path).status() == 204
    expect team.outcomes(rename, "abroad") == ["kept", "replaced"]
    wait(3 * day)
    expect public_text("abroad") == "{paid}\n\nAsk about Universal Credit."
  })
}

test "a choice withdraws just its own paragraph's wording, and the other choices apply again"
    with scenarios {
  with_team(team => {
    team.add("abroad", "{paid} Tax Credits help. Tax Credits stop.\n\nTax Credits are taxed.")
    rename = team.propose(credit)
    team.choose(rename, "abroad", 1, "keep")
    _ = team.word_first(rename, "abroad", paid_wording)
    team.choose(rename, "abroad", 3, "keep")
    team.start_at(rename, in_two_days)
    first = team.mention_id(rename, "abroad", 0)
    expect refusal(decide(team.olga, rename, "abroad", first, "replace")) == "409 unsettled"
    expect team.outcomes(rename, "abroad") == ["reworded", "reworded", "reworded", "kept"]

    expect call_off(team.pat, rename).status() == 204
    team.choose(rename, "abroad", 0, "replace")
    expect team.outcomes(rename, "abroad") == ["replaced", "kept", "unsettled", "kept"]
  })
}

test "after the start, a draft can't undo a wording by the keep that it replaced" with scenarios {
  with_team(team => {
    team.add("abroad", paid)
    rename = team.propose(credit)
    team.choose(rename, "abroad", 0, "keep")
    _ = team.word_first(rename, "abroad", paid_wording)
    team.start_now(rename)
    other = "Ireland has Tax Credits."
    revision = team.redraft("abroad", "{paid}\n\n{other}")
    expect team.olga.get("/documents/abroad/check").int_at("problems.size") == 2
    expect decide(team.olga, rename, "abroad", id_in(other, credit), "keep").status() == 204
    expect refusal(publish(team.olga, "abroad", revision)) == "409 old_wording"
    expect decide(team.olga, rename, "abroad", id_in(paid, credit), "keep").status() == 204
    expect publish(team.olga, "abroad", revision).status() == 204
  })
}

test "a wording that changes nothing keeps its old names, whatever was chosen before"
    with scenarios {
  with_team(team => {
    team.add("abroad", paid)
    rename = team.propose(credit)
    team.choose(rename, "abroad", 0, "replace")
    expect team.word(rename, "abroad", 0, paid, keeps_old_names: true).status() == 204
    team.start_now(rename)
    expect public_text("abroad") == paid
    expect team.outcomes(rename, "abroad") == ["kept"]
    expect team.rewrite("abroad", "{paid}\n\nAsk us.").status() == 204
  })
}
