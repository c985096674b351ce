// Settling a whole class of doubts at once (rules 13 to 15).
import tasks
import server/scenarios { anonymous, kill, start, wait }
import ./proposals { benefit, credit, plain_benefit, proposal }
import ./team {
  create, decide, enter, give, id_in, public_text, publish, refusal, revise, save_draft, schedule,
  settle_class, settled, with_team, wording_path,
}
import ./texts { credit_explained, doubled, fell, rose, support_explained }

test "an owner settles one class of doubts on all of their own pages" with scenarios {
  with_team(team => {
    team.add("b", fell)
    team.add("a", "{rose}\n\nCall the Child Benefit Office.")
    _ = create(team.ed, "c", doubled, owner: "omar")
    _ = publish(team.omar, "c", 1)
    rename = team.propose(plain_benefit)
    reply = settle_class(team.olga, rename, "replace")
    expect reply.status() == 200 and reply.body == `{"settled":2,"documents":["a","b"]}`
    report = team.olga.get("{rename}/documents")
    expect report.int_at("unsettled") == 2
    expect List.filled_by(3, at => report.int_at("documents.{at}.unsettled")) == [1, 0, 1]
    expect settle_class(team.olga, rename, "replace").body == settled(0, [])
    expect settle_class(team.ada, rename, "replace").body == settled(0, [])
    expect settle_class(team.olga, rename, "keep", "maybe_longer_name").body == settled(1, ["a"])

    kill()
    start([])
    expect team.preview(rename, "a")
      == "In 2019 {support_explained} rose.\n\nCall the Child Benefit Office."
  })
}

test "replacing a class passes over a mention that has a warning too, and keeping it doesn't"
    with scenarios {
  kept =
    "From April 2027, Tax Credits are paid weekly.\n\nFrom April 2027, call the Tax Credits Office."
  with_team(team => {
    team.add("a", "{kept}\n\nFrom April 2027, you can apply for Tax Credits online.")
    rename = team.propose(credit)
    expect settle_class(team.olga, rename, "replace").body == settled(1, ["a"])
    expect team.classes(rename, "a") == ["maybe_history", "maybe_history", "maybe_history"]
    expect team.outcomes(rename, "a") == ["unsettled", "unsettled", "replaced"]
    expect refusal(schedule(team.pat, rename)) == "409 unsettled"
    expect settle_class(team.olga, rename, "keep").body == settled(2, ["a"])
    team.start_now(rename)
    expect public_text("a")
      == "{kept}\n\nFrom April 2027, you can apply for {credit_explained} online."
  })
}

// Each of these gives a mention a class, by its sentence or by the way that its name is written.
table Mask           | sentence: Str            | space: Str | ending: Str {
  in_quotation_marks | "“@”"                    | " "        | ""
  beside_new_name    | "@, now Extra Payments." | " "        | ""
  maybe_history      | "@, as in 2019."         | " "        | ""
  plural             | "@."                     | " "        | "s"
  other_spelling     | "@."                     | " *"       | "*"
}

// This knows nothing of what the warnings are. It asks what each phrase gets when nothing masks it.
test "replacing a class changes just the mentions that would otherwise have had no warning"
    with scenarios {
  mask = each(Mask.all)
  choice = each("replace", "replace_name_only")
  phrases = [
    "Ask about # today",
    "Ask about #-2",
    "Ask about # Office",
    "Ask about # for care",
    "Ask about # acts",
    "See Part A #",
    "Now # is paid",
  ]

  with_team(team => {
    team.rename("Carer Aid", "Family Pay for care")
    for at, phrase in phrases {
      masked = phrase.replace("#", "Family{mask.space}Pay{mask.ending}")
      team.add("masked-{at}", mask.sentence.replace("@", masked))
      _ = create(team.ed, "bare-{at}", phrase.replace("#", "Family Pay"), owner: "omar")
      _ = publish(team.omar, "bare-{at}", 1)
    }

    rename = team.propose(proposal("Family Pay", "Extra Payments").protecting(["Family Pay Act"]))
    bare = List.filled_by(phrases.size, at => team.classes(rename, "bare-{at}")[0])
    expect Set.of(bare).size == 5
    reply = settle_class(team.olga, rename, choice, mask.name)

    var replaced = List<Text>()
    for at, class in bare {
      // The plural isn't a part of those longer names.
      is_plain = class == "current" or (mask is :plural and at is 3 | 4)
      is_settled = team.outcomes(rename, "masked-{at}") != ["unsettled"]
      expect (phrases[at], is_settled) == (phrases[at], is_plain)
      if is_plain { replaced.push("masked-{at}") }
    }

    expect reply.body == settled(replaced.size, replaced)
    team.choose(rename, "masked-2", 0, choice)
  })
}

test "a warning's own class is replaced despite another, and a lone abbreviation's isn't"
    with scenarios {
  with_team(team => {
    team.add("a", "Now Child Benefit Office is open.\n\nNow Child Benefit-2 is paid.")
    team.add("b", "Now CB is paid.\n\nAsk about CB.")
    rename = team.propose(benefit.renaming_to("Early Years Payments"))
    expect settle_class(team.olga, rename, "replace", "maybe_longer_name").body == settled(1, ["a"])
    expect settle_class(team.olga, rename, "replace", "joined").body == settled(1, ["a"])
    expect settle_class(team.olga, rename, "replace", "lone_abbreviation").body == settled(1, ["b"])
    expect team.outcomes(rename, "b") == ["unsettled", "replaced"]
  })
}

test "replacing a class passes over a mention whose choice would reach a twin's warning"
    with scenarios {
  with_team(team => {
    team.add("a", "In 2019, Part [quote]A[/quote] Child Benefit\n\nIn 2019, Part A Child Benefit")
    expect settle_class(team.olga, team.propose(plain_benefit), "replace").body == settled(0, [])
  })
}

test "a class is settled once in shared text, however often that's included" with scenarios {
  with_team(team => {
    team.add("rates", rose, kind: "shared_text")
    team.add("a", "# Rates\n\n[include rates]\n\n[include rates]")
    team.add("b", "[include rates]\n\n{fell}")
    rename = team.propose(plain_benefit)
    expect settle_class(team.olga, rename, "replace").body == settled(2, ["b", "rates"])
    team.start_now(rename)
    expect public_text("a")
      == "# Rates\n\nIn 2019 {support_explained} rose.\n\nIn 2019 Early Years Support rose."
  })
}

test "settling a class leaves another owner's shared text to them" with scenarios {
  with_team(team => {
    _ = create(team.ed, "rates", rose, owner: "omar", kind: "shared_text")
    _ = publish(team.omar, "rates", 1)
    team.add("a", "[include rates]\n\n{fell}")
    rename = team.propose(plain_benefit)
    expect settle_class(team.olga, rename, each("replace", "keep")).body == settled(1, ["a"])
    expect team.outcomes(rename, "rates") == ["unsettled"]
    expect refusal(schedule(team.pat, rename)) == "409 unsettled"
    expect settle_class(team.omar, rename, "keep").body == settled(1, ["rates"])
    team.start_now(rename)
  })
}

test "settling a class leaves earlier choices and wordings alone" with scenarios {
  with_team(team => {
    team.add("a", "{rose}\n\n{fell}\n\n{doubled}")
    rename = team.propose(plain_benefit)
    team.choose(rename, "a", 0, "keep")
    expect team.word(rename, "a", 1, "In 2020 it fell.").status() == 204
    expect settle_class(team.olga, rename, "replace").body == settled(1, ["a"])
    expect team.preview(rename, "a")
      == "{rose}\n\nIn 2020 it fell.\n\nIn 2021 {support_explained} doubled."

    // The reworded mention wasn't given a choice to fall back on.
    _ = team.olga.delete(wording_path(rename, "a", team.mention_id(rename, "a", 1)))
    expect team.outcomes(rename, "a") == ["kept", "unsettled", "replaced"]
  })
}

test "a keep that was given to a whole class lapses as any other does" with scenarios {
  text = "{rose}\n\nApply for Child Benefit online."
  with_team(team => {
    team.add("a", text)
    rename = team.propose(plain_benefit)
    expect settle_class(team.olga, rename, "keep").body == settled(1, ["a"])
    expect team.rewrite("a", text.replace("rose", "fell")).status() == 204
    expect team.classes(rename, "a") == ["maybe_history", "kept_before"]
    expect team.outcomes(rename, "a") == ["unsettled", "unsettled"]
    expect settle_class(team.olga, rename, "replace", "kept_before").body == settled(1, ["a"])
    expect team.outcomes(rename, "a") == ["unsettled", "replaced"]
  })
}

test "a class can have just its names replaced, and each choice can then be changed"
    with scenarios {
  with_team(team => {
    team.add("a", "In 2019 a Child Benefit claim took weeks.")
    rename = team.propose(plain_benefit)
    expect settle_class(team.olga, rename, "replace_name_only").body == settled(1, ["a"])
    expect team.preview(rename, "a") == "In 2019 a {support_explained} claim took weeks."
    team.choose(rename, "a", 0, "keep")
    expect team.outcomes(rename, "a") == ["kept"]
  })
}

test "settling a class sets no rule for drafts, and counts each identical paragraph"
    with scenarios {
  with_team(team => {
    team.add("a", "{rose}\n\n{rose}")
    revision = team.redraft("a", "{rose}\n\n{rose}\n\n{fell}")
    _ = create(team.ed, "b", doubled)
    rename = team.propose(plain_benefit)
    expect settle_class(team.olga, rename, "replace").body == settled(2, ["a"])
    expect publish(team.olga, "a", revision).status() == 204
    expect publish(team.olga, "b", 1).status() == 204
    expect team.unsettled(rename) == 2
  })
}

test "an identical paragraph of another class shares the choice, and is counted if it's settled"
    with scenarios {
  with_team(team => {
    team.add("a", "Tax Credits\n\n- Tax Credits\n\n[quote]Tax Credits[/quote]")
    team.add("b", "Get > Tax Credits.\n\nGet\n> Tax Credits.")
    rename = team.propose(credit)
    expect team.classes(rename, "a") == ["unclear_number", "current", "quotation"]
    expect team.classes(rename, "b") == ["unclear_number", "in_quotation_marks"]
    reply = settle_class(team.olga, rename, "replace", "unclear_number")
    expect reply.body == settled(3, ["a", "b"]) and team.unsettled(rename) == 0
    expect team.outcomes(rename, "a") == ["replaced", "replaced", "kept"]
  })
}

// The draft edits `rose`, or one of two copies of it. So keeping that would overrule its answer.
test "keeping a class passes over a mention whose keep would overrule the draft's answer"
    with scenarios {
  edited = "In 2019 Child Benefit grew."
  (copies, is_worded) = (each("", "\n\n{rose}"), each(false, true))
  with_team(team => {
    team.add("a", "{rose}\n\n{fell}{copies}")
    revision = team.redraft("a", "{edited}\n\n{fell}{copies}")
    rename = team.propose(plain_benefit)
    reply = if is_worded {
      give(team.olga, wording_path(rename, "a", id_in(edited, plain_benefit)), "In 2019 it grew.")
    } else {
      decide(team.olga, rename, "a", id_in(edited, plain_benefit), "replace")
    }

    expect reply.status() == 204
    expect settle_class(team.olga, rename, "keep").body == settled(1, ["a"])
    expect settle_class(team.olga, rename, "keep").body == settled(0, [])
    expect team.outcomes(rename, "a")[..2] == ["unsettled", "kept"]
    expect publish(team.olga, "a", revision).status() == 204
    expect team.outcomes(rename, "a")[..2]
      == [if is_worded { "reworded" } else { "replaced" }, "kept"]
  })
}

test "a draft's answer holds up no choice for a class that wouldn't overrule it" with scenarios {
  (earlier, later, outcome) = each(("keep", "keep", "kept"), ("replace", "replace", "replaced"))
  with_team(team => {
    team.add("a", rose)
    revision = team.redraft("a", fell)
    rename = team.propose(plain_benefit)
    expect decide(team.olga, rename, "a", id_in(fell, plain_benefit), earlier).status() == 204
    expect settle_class(team.olga, rename, later).body == settled(1, ["a"])
    expect publish(team.olga, "a", revision).status() == 204
    expect team.outcomes(rename, "a") == [outcome]
  })
}

test "settling a class doesn't withdraw a draft's wording of the same paragraph" with scenarios {
  text = "{rose} Get Carer Pay."
  (choice, expected) = each(("replace", settled(1, ["a"])), ("keep", settled(0, [])))
  with_team(team => {
    team.add("a", text.replace("Carer Pay", "Carer Aid"))
    revision = team.redraft("a", text)
    rename = team.propose(plain_benefit)
    expect give(team.olga, wording_path(rename, "a", id_in(text, plain_benefit)), "They rose.")
        .status()
      == 204

    // This gives the public text the draft's paragraph, without its wording.
    team.rename("Carer Aid", "Carer Pay")
    expect settle_class(team.olga, rename, choice).body == expected
    expect publish(team.olga, "a", revision).status() == 204
    expect team.outcomes(rename, "a") == ["reworded"]
  })
}

test "an approval of words that were edited doesn't undo a later keep of a class" with scenarios {
  with_team(team => {
    team.add("a", rose)
    rename = team.propose(plain_benefit)
    expect settle_class(team.olga, rename, "replace").body == settled(1, ["a"])
    expect team.rewrite("a", fell).status() == 204
    expect settle_class(team.olga, rename, "keep").body == settled(1, ["a"])
    expect team.rewrite("a", rose).status() == 204
    expect team.outcomes(rename, "a") == ["unsettled"]
  })
}

test "only staff settle a class, and only a doubtful one before the start" with scenarios {
  with_team(team => {
    rename = team.propose(plain_benefit)
    for class in ["quotation", "history", "protected_name", "current", "explanation"] {
      expect refusal(settle_class(team.olga, rename, "replace", class)) == "409 not_decidable"
    }

    expect settle_class(team.olga, rename, "replace", "year").status() == 400
    expect settle_class(team.olga, rename, "maybe").status() == 400
    expect settle_class(team.olga, "/renames/missing", "replace").status() == 404
    expect settle_class(enter("/join", "vic"), rename, "replace").status() == 403
    expect settle_class(anonymous(), rename, "replace").status() == 401
    team.start_at(rename, Clock.now() + 1h)
    expect settle_class(team.olga, rename, "replace").body == settled(0, [])
    wait(1h)
    expect refusal(settle_class(team.olga, rename, "replace")) == "409 started"
  })
}

test "a class is settled on 2,000 pages" with scenarios {
  set_time_limit(5m)
  slugs = List.filled_by(2_000, at => "p{at}").sorted()
  with_team(team => {
    for slug in slugs { team.add(slug, "In 2019 a Child Benefit claim took weeks.") }
    rename = team.propose(plain_benefit)
    expect settle_class(team.olga, rename, "replace").body == settled(2_000, slugs)
    team.start_now(rename)
    for slug in slugs {
      expect public_text(slug) == "In 2019 an {support_explained} claim took weeks."
    }
  })
}

test "whatever fails, a class is settled everywhere or nowhere" with scenarios {
  with_team(team => {
    for slug in ["a", "b"] { team.add(slug, rose) }
    rename = team.propose(plain_benefit)
    olga = team.olga.with_header("idempotency-key", "k")
    reply = simulate(() => settle_class(olga, rename, "keep"))
    expect team.unsettled(rename) is 0 | 2
    if reply.end is :status(200) { expect team.unsettled(rename) == 0 }

    // An owner who got no reply tries again, and gets the same one even after the start.
    expect settle_class(olga, rename, "keep").body == settled(2, ["a", "b"])
    team.start_now(rename)
    expect settle_class(olga, rename, "keep").body == settled(2, ["a", "b"])
  })
}

type Rival =
  | choice
  | wording
  | same_class
  | edit_published
  | draft_saved
  | new_owner
  | name_protected
  | other_renamed

// How a race ends if the class is kept first, and if its rival goes first. Each has the number that
// was settled, and the outcomes of page a's mentions. Its draft has an approval, so a paragraph is
// passed over once the draft lacks it.
table endings(rival: Rival) -> (Str, Str) {
  :choice         => ("3 replaced kept", "2 replaced kept")
  :wording        => ("3 reworded kept", "2 reworded kept")
  :same_class     => ("3 kept kept", "0 replaced replaced")
  :edit_published => ("3 kept kept replaced unsettled", "4 kept kept replaced kept")
  :draft_saved    => ("3 kept kept", "1 unsettled unsettled")
  :new_owner      => ("3 kept kept", "1 unsettled unsettled")
  :name_protected => ("3 kept kept", "2 kept kept")
  :other_renamed  => ("3 unsettled kept", "2 unsettled kept")
}

test "settling a class in a race ends as if one request came after the other" with scenarios {
  rival = each(Rival.all)
  text = "{rose} Get Carer Aid.\n\n{fell}"
  protected = plain_benefit.protecting(["Child Benefit fell"])
  with_team(team => {
    team.add("a", text)
    team.add("b", rose)
    revision = team.redraft("a", "{text}\n\n{doubled}\n\n{rose}")
    (rename, other) =
      (team.propose(plain_benefit), team.propose(proposal("Carer Aid", "Carer Pay")))
    expect decide(team.olga, rename, "a", id_in(doubled, plain_benefit), "replace").status() == 204
    replies = simulate(only: [], () => tasks.map_index(2, task => {
      if task == 0 { return settle_class(team.olga, rename, "keep") }
      match rival {
        :choice => decide(team.olga, rename, "a", id_in(text, plain_benefit), "replace")
        :wording =>
          give(team.olga, wording_path(rename, "a", id_in(text, plain_benefit)), "It rose.")
        :same_class => settle_class(team.olga, rename, "replace")
        :edit_published => publish(team.pat, "a", revision)
        :draft_saved => save_draft(team.ed, "a", revision, doubled)
        :new_owner => team.pat.put("/documents/a/owner", `{"owner":"omar"}`)
        :name_protected => revise(team.ed, rename, protected, 1)
        :other_renamed => schedule(team.pat, other)
      }
    }))

    ending = "{replies[0].int_at("settled")} {team.outcomes(rename, "a").join(" ")}"
    if rival is :other_renamed and replies[1].status() != 200 {
      expect refusal(replies[1]) == "409 site_changed" and ending == "3 kept kept"
    } else {
      expect replies[1].status() < 300
      expect ending == endings(rival).0 or ending == endings(rival).1
    }
  })
}
