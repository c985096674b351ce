// A wording never undoes a later edit, since it lapses instead (rule 11).
import tasks
import server/scenarios { day, wait }
import ./proposals { credit, proposal }
import ./team {
  create, decide, give, id_in, in_two_days, public_text, publish, refusal, revise, schedule,
  with_team, wording_path,
}
import ./texts { credit_explained, paid, paid_wording }

const find_out =
  "Find out about Tax Credits, which are paid weekly.\n\nApply for Tax Credits online."

const find_out_wording = "Find out about Universal Credit, which is paid weekly."

test "a draft that would make a wording lapse is held up until it has its own" with scenarios {
  is_published = each(true, false)
  with_team(team => {
    team.add("abroad", find_out)
    rename = team.propose(credit)
    expect team.classes(rename, "abroad") == ["current", "current"]
    _ = team.word_first(rename, "abroad", find_out_wording)
    team.start_at(rename, in_two_days)
    expect refusal(team.rewrite("abroad", find_out.replace("weekly", "monthly")))
      == "409 old_wording"
    checked = team.olga.get("/documents/abroad/check")
    expect checked.int_at("problems.size") == 2
    for at in 0..2 {
      expect checked.text_at("problems.{at}.mention.class") == "kept_before"
    }

    path = wording_path(rename, "abroad", checked.text_at("problems.0.mention.id"))
    expect give(team.olga, path, find_out_wording.replace("weekly", "monthly")).status() == 204
    _ = decide(team.olga, rename, "abroad", checked.text_at("problems.1.mention.id"), "replace")
    if is_published { expect publish(team.olga, "abroad", 2).status() == 204 }
    wait(2 * day)
    often = if is_published { "monthly" } else { "weekly" }
    expect public_text("abroad")
      == "Find out about {credit_explained}, which is paid {often}.\n\nApply for Universal Credit online."
  })
}

test "a draft that only takes off marks, or edits one of two twins, can have its own wording"
    with scenarios {
  (public, draft) = each(
    ("Tax Credits [quote]help[/quote].", "Tax Credits help."),
    ("Tax Credits help.\n\nTax Credits help.", "Tax Credits help.\n\nHello."),
  )

  wording = "We [quote]help[/quote]."
  with_team(team => {
    team.add("abroad", public)
    rename = team.propose(credit)
    path = team.word_first(rename, "abroad", wording)
    team.start_at(rename, in_two_days)
    expect refusal(team.rewrite("abroad", draft)) == "409 old_wording"
    expect give(team.olga, path, wording).status() == 204
    expect publish(team.olga, "abroad", 2).status() == 204
    expect team.preview(rename, "abroad", stage: "complete")
      == draft.replace("Tax Credits help.", wording)
  })
}

test "a wording that has lapsed is never applied, even if its words come back" with scenarios {
  edited = each(
    none,
    some(find_out.replace("weekly", "monthly")),
    some(find_out.replace("weekly", "[quote]weekly[/quote]")),
    some("# Help\n{find_out}"),
  )

  with_team(team => {
    team.add("abroad", find_out)
    rename = team.propose(credit)
    path = team.word_first(rename, "abroad", find_out_wording)
    if edited is some(draft) {
      for text in [draft[..], find_out] { expect team.rewrite("abroad", text).status() == 204 }
    } else {
      for at, names in [credit.renaming_to("Single Credit"), credit] {
        expect revise(team.ed, rename, names, at + 1).status() == 200
      }
    }

    expect team.classes(rename, "abroad") == ["kept_before", "kept_before"]
    expect team.preview(rename, "abroad", stage: "complete") == find_out
    expect team.olga.delete(path).status() == 404
  })
}

test "a wording outlasts other edits, and one for a draft waits for it to be published"
    with scenarios {
  with_team(team => {
    team.add("abroad", find_out)
    rename = team.propose(credit)
    _ = team.word_first(rename, "abroad", find_out_wording)
    draft = "{find_out.replace(" which", "\nwhich").replace("online", "now")}\n\n{paid}"
    revision = team.redraft("abroad", draft)
    expect give(team.olga, wording_path(rename, "abroad", id_in(paid, credit)), paid_wording)
        .status()
      == 204
    expect team.preview(rename, "abroad", stage: "complete")
      == "{find_out_wording}\n\nApply for Universal Credit online."
    expect publish(team.pat, "abroad", revision).status() == 204
    expect team.preview(rename, "abroad", stage: "complete")
      == "{find_out_wording}\n\nApply for Universal Credit now.\n\n{paid_wording}"
  })
}

test "a draft's wording doesn't undo a later keep of the words that it edits" with scenarios {
  draft = paid.replace("weekly", "monthly")
  is_draft_away = each(false, true)
  with_team(team => {
    team.add("abroad", paid)
    rename = team.propose(credit)
    _ = team.redraft("abroad", draft)
    expect give(team.olga, wording_path(rename, "abroad", id_in(draft, credit)), "Monthly.")
        .status()
      == 204
    if is_draft_away { _ = team.redraft("abroad", paid) }
    team.choose(rename, "abroad", 0, "keep")
    expect team.rewrite("abroad", draft).status() == 204
    expect team.preview(rename, "abroad", stage: "complete") == draft
  })
}

test "a wording lapses for good if the protected names come to refuse it" with scenarios {
  (wording, protected, lapses) = each(
    ("Get Universal Credit.", "Pay Office", true),
    ("Ask the Pay Office.", "Pay Office", false),
    ("See the Tax Credits Act.", "Other Act", true),
    ("Get Universal Credit.", "for Tax Credits", true),
  )

  text = "Apply for Tax Credits at the Pay Office.\n\nAsk about Tax Credits."
  is_draft = each(false, true)
  with_team(team => {
    expect create(team.ed, "abroad", text).status() == 201
    if not is_draft { _ = publish(team.olga, "abroad", 1) }
    rename = team.propose(credit)
    expect give(team.olga, wording_path(rename, "abroad", id_in(text, credit)), wording).status()
      == 204
    for at, names in [credit.protecting([protected]), credit] {
      expect revise(team.ed, rename, names, at + 1).status() == 200
    }

    if is_draft { _ = publish(team.olga, "abroad", 1) }
    expect team.preview(rename, "abroad", stage: "complete")
      == if lapses { copy text } else { "{wording}\n\nAsk about Universal Credit." }
  })
}

test "a wording that's given while a name is being protected is refused or lapses" with scenarios {
  text = "Apply for Tax Credits at the Pay Office."
  with_team(team => {
    team.add("abroad", text)
    rename = team.propose(credit)
    protecting_office = credit.protecting(["Pay Office"])
    path = wording_path(rename, "abroad", id_in(text, credit))
    replies = simulate(only: [], () => tasks.map_index(2, task => {
      if task == 0 {
        revise(team.ed, rename, protecting_office, 1)
      } else {
        give(team.olga, path, "Apply.")
      }
    }))

    expect replies[0].status() == 200
    expect revise(team.ed, rename, credit, 2).status() == 200
    if replies[1].status() == 204 {
      expect team.preview(rename, "abroad", stage: "complete") == text
    } else {
      expect refusal(replies[1]) == "409 must_stay"
    }
  })
}

test "a wording lapses for good if another rename changes its paragraph or retires its words"
    with scenarios {
  (text, wording, keeps_old_names, lapses) = each(
    ("Ask about Tax Credits, or Carer Aid.", "Ask us.", false, true),
    ("Ask about Tax Credits.", "Ask about Carer Aid.", false, true),
    ("Ask about Tax Credits.", "Ask about Carer Aid.", true, false),
    ("Ask about Tax Credits.", "It was called Carer Aid.", true, true),
    ("Ask about Tax Credits.\n\nGet Carer Aid.", "Ask us.", false, false),
  )

  with_team(team => {
    team.add("abroad", text)
    rename = team.propose(credit)
    team.start_at(team.propose(proposal("Carer Aid", "Carer Pay")), Clock.now() + 1h)
    expect team.word(rename, "abroad", 0, wording, keeps_old_names).status() == 204
    expect team.outcomes(rename, "abroad") == ["reworded"]
    expect team.preview(rename, "abroad", stage: "complete").starts_with(wording) == not lapses
    wait(2 * day)
    team.rename("Carer Pay", "Carer Aid")
    expect team.classes(rename, "abroad") == [if lapses { "kept_before" } else { "current" }]
    expect team.preview(rename, "abroad", stage: "complete").starts_with(wording) == not lapses
  })
}

test "a heading's wording makes no keep under it lapse" with scenarios {
  kept = "Ireland has Tax Credits."
  with_team(team => {
    team.add("abroad", "# What Tax Credits are\n{kept}\n\nAsk about Tax Credits.")
    rename = team.propose(credit)
    team.choose(rename, "abroad", 1, "keep")
    expect team.olga.delete(team.word_first(rename, "abroad", "Abroad")).status() == 204
    _ = team.word_first(rename, "abroad", "Abroad")
    expect team.outcomes(rename, "abroad") == ["reworded", "kept", "replaced"]
    team.start_now(rename)
    expect public_text("abroad") == "# Abroad\n{kept}\n\nAsk about {credit_explained}."
    expect team.rewrite("abroad", "# Abroad\n{kept}").status() == 204
  })
}

test "a wording that races with an edit and with scheduling never undoes the edit" with scenarios {
  (text, edited) = ("Ask about Tax Credits.", "Write about Tax Credits.")
  with_team(team => {
    team.add("abroad", text)
    revision = team.redraft("abroad", edited)
    rename = team.propose(credit)
    replies = simulate(only: [], () => tasks.map_index(3, task => match task {
      0 => give(team.olga, wording_path(rename, "abroad", id_in(text, credit)), "Ask us.")
      1 => publish(team.pat, "abroad", revision)
      else => schedule(team.ada, rename, in_two_days)
    }))

    expect team.preview(rename, "abroad", stage: "complete")
      == match (replies[0].status(), replies[1].status()) {
        (204, 204) => edited
        (204, 409) => "Ask us."
        (409, 204) => "Write about Universal Credit."
        else => "one of them succeeds"
      }
  })
}
