// A mention that was kept is never replaced unasked, even once the keep has lapsed (rule 10).
import random
import server/scenarios { day, kill, start, wait }
import ../main { with_server }
import ../samples { pick }
import ./proposals { benefit, proposal }
import ./team {
  call_off, create, decide, enter, id_in, in_two_days, public_text, publish, revise, schedule, Team,
  with_team,
}
import ./texts { apply_explained }

const ireland = "Ireland has Child Benefit too.\n\nApply for Child Benefit online."

test "once an edit makes a keep lapse, each plain mention waits for its owner" with scenarios {
  with_team(team => {
    team.add("abroad", ireland)
    rename = team.propose()
    team.choose(rename, "abroad", 0, "keep")
    expect team.rewrite("abroad", ireland.replace("too", "as well")).status() == 204
    expect team.classes(rename, "abroad") == ["kept_before", "kept_before"]
    refused = schedule(team.pat, rename)
    expect refused.status() == 409 and refused.text_at("error") == "unsettled"

    team.choose(rename, "abroad", 0, "keep")
    kill()
    start([])
    expect team.classes(rename, "abroad") == ["current", "kept_before"]
    expect team.unsettled(rename) == 1
    expect team.preview(rename, "abroad").count("Child Benefit") == 2
    team.choose(rename, "abroad", 1, "replace")
    team.start_now(rename)
    expect public_text("abroad") == "Ireland has Child Benefit as well.\n\n{apply_explained}"
  })
}

test "a keep lapses when the new name is corrected, and other pages aren't doubted" with scenarios {
  with_team(team => {
    team.add("abroad", ireland)
    team.add("other", ireland)
    rename = team.propose(benefit.renaming_to("Early Years Suport"))
    team.choose(rename, "abroad", 0, "keep")
    expect revise(team.ed, rename, benefit, 1).status() == 200
    expect team.classes(rename, "abroad") == ["kept_before", "kept_before"]
    expect team.classes(rename, "other") == ["current", "current"]
  })
}

test "a keep lapses when another rename changes its paragraph" with scenarios {
  with_team(team => {
    team.add("abroad", "Ireland has Child Benefit too. Ask about Carer Aid.")
    rename = team.propose()
    team.choose(rename, "abroad", 0, "keep")
    team.start_at(team.propose(proposal("Carer Aid", "Carer Pay")), in_two_days)
    expect team.classes(rename, "abroad") == ["current"]
    wait(2 * day)
    expect team.classes(rename, "abroad") == ["kept_before"]
    expect schedule(team.pat, rename).text_at("error") == "unsettled"
  })
}

test "a draft that would make a keep lapse is held up, and changes nothing" with scenarios {
  with_team(team => {
    team.add("abroad", ireland)
    rename = team.propose()
    team.choose(rename, "abroad", 0, "keep")
    team.start_at(rename, in_two_days)
    refused = team.rewrite("abroad", ireland.replace("too", "as well"))
    expect refused.status() == 409 and refused.text_at("error") == "old_wording"
    checked = team.olga.get("/documents/abroad/check")
    expect checked.int_at("problems.size") == 2
    for at in 0..2 {
      expect checked.text_at("problems.{at}.mention.class") == "kept_before"
    }

    // Nor does it once it's partly settled.
    if each(false, true) {
      _ = decide(team.olga, rename, "abroad", checked.text_at("problems.0.mention.id"), "keep")
      kill()
      start([])
      expect team.olga.get("/documents/abroad/check").int_at("problems.size") == 1
    }

    expect team.classes(rename, "abroad") == ["current", "current"]
    wait(2 * day)
    expect public_text("abroad") == "Ireland has Child Benefit too.\n\n{apply_explained}"
  })
}

test "a keep that identical paragraphs share lapses when just one is edited" with scenarios {
  twice = "Ireland has Child Benefit too.\n\nIreland has Child Benefit too."
  with_team(team => {
    team.add("abroad", twice)
    rename = team.propose()
    team.choose(rename, "abroad", 0, "keep")
    _ = team.rewrite("abroad", "{twice} So does Wales.")
    expect team.classes(rename, "abroad") == ["current", "kept_before"]
  })
}

test "a keep outlasts a time in which its mention is marked" with scenarios {
  with_team(team => {
    team.add("abroad", ireland)
    rename = team.propose()
    team.choose(rename, "abroad", 0, "keep")
    _ = team.rewrite(
      "abroad",
      ireland.replace("Child Benefit too", "[quote]Child Benefit[/quote] too"),
    )
    team.choose(rename, "abroad", 1, "replace")
    _ = team.rewrite("abroad", ireland)
    team.start_now(rename)
    expect public_text("abroad") == "Ireland has Child Benefit too.\n\n{apply_explained}"
  })
}

test "a keep doesn't lapse with another paragraph, a protected name or a change of mind"
    with scenarios {
  with_team(team => {
    team.add("abroad", ireland)
    rename = team.propose()
    team.choose(rename, "abroad", 0, "keep")
    _ = team.rewrite("abroad", ireland.replace("online", "by post"))
    _ = revise(team.ed, rename, benefit.protecting(["Child Benefit Office"]), 1)
    expect team.classes(rename, "abroad") == ["current", "current"]

    team.choose(rename, "abroad", 0, "replace")
    _ = team.rewrite("abroad", ireland.replace("too", "as well"))
    _ = revise(team.ed, rename, benefit.abbreviating("CB", "ES"), 2)
    expect team.classes(rename, "abroad") == ["current", "current"]
  })
}

test "a document that's made again starts with no lapsed keep" with scenarios {
  with_team(team => {
    team.add("abroad", ireland)
    rename = team.propose()
    team.choose(rename, "abroad", 0, "keep")
    _ = team.rewrite("abroad", "Get Child Benefit.")
    expect team.pat.delete("/documents/abroad").status() == 204
    team.add("abroad", ireland)
    expect team.classes(rename, "abroad") == ["current", "current"]
  })
}

type Lapse = edited | name_corrected | other_renamed

test "a keep that has lapsed is remembered until the start, even if its words come back"
    with scenarios {
  text = ireland.replace("too", "too, like Carer Aid")
  with_team(team => {
    team.add("abroad", text)
    rename = team.propose()
    team.choose(rename, "abroad", 0, "keep")
    match each(Lapse.all) {
      :edited => for draft in [ireland, text[..]] { _ = team.rewrite("abroad", draft) }
      :name_corrected => for at, names in [benefit.abbreviating("CB", "ES"), benefit] {
        _ = revise(team.ed, rename, names, at + 1)
      }
      :other_renamed => {
        team.rename("Carer Aid", "Carer Pay")
        team.rename("Carer Pay", "Carer Aid")
      }
    }

    expect team.classes(rename, "abroad") == ["current", "kept_before"]
    team.choose(rename, "abroad", 1, "replace")
    revision = team.ed.get(rename).int_at("revision")
    team.start_at(rename, Clock.now() + 1h, revision)
    wait(1h)
    expect team.rewrite("abroad", "Get Child Benefit.").status() == 409
    expect team.olga.get("/documents/abroad/check").text_at("problems.0.mention.class") == "current"
  })
}

// One page's words, and for each country whether its owner's last choice was to keep its mention.
data Abroad { heading: Int = 0, endings: [Int; 2] = [0, 0], is_kept: [Bool; 2] = [false, false] }

const countries = ["Ireland", "Wales"]

fn Abroad.text(self, other_program: Str) -> Text {
  var text = "# {["Abroad", "Elsewhere"][@heading]}"
  for at, country in countries {
    ending = ["too", "as well", "and also {other_program}"][@endings[at]]
    text.add("\n\n{country} has Child Benefit {ending}.")
  }

  text
}

fn Abroad.words(self, at: Int) -> (Int, Int) { (@heading, @endings[at]) }

fn Abroad.expect_kept_in(self, page: Str) {
  for at, country in countries {
    if @is_kept[at] { expect page.contains("{country} has Child Benefit") }
  }
}

// This knows nothing of how keeps lapse. It follows each mention through all that rewords it.
test "whatever the staff do, a mention isn't replaced if its owner last chose to keep it" (
  seed: u64,
) with scenarios {
  set_time_limit(5m)
  with_server(() => {
    ada = enter("/login", "ada")
    team = Team.of_one(ada)
    var rng = random.new(seed), public = Abroad {}, draft = Abroad {}
    var new_name = "Early Pay", other_program = "Carer Aid", revision = 1
    _ = create(ada, "abroad", public.text(other_program), owner: "ada")
    _ = publish(ada, "abroad", 1)
    rename = team.propose(proposal("Child Benefit", new_name))
    other = team.propose(proposal("Carer Aid", "Carer Pay"))
    for _ in 0..60 {
      at = rng.below(2)
      match rng.below(16) {
        0..=3 => {
          if rng.below(4) == 0 { draft.heading = at } else { draft.endings[at] = rng.below(3) }

          // A draft that goes back to the public words goes back to their approval too.
          for it in 0..2 {
            if draft.words(it) == public.words(it) and not public.is_kept[it] {
              draft.is_kept[it] = false
            }
          }
        }
        4..=6 => if team.rewrite("abroad", draft.text(other_program)).status() == 204 {
          public = copy draft
        }
        7..=11 => {
          is_public = rng.below(2) == 0 or draft.words(at) == public.words(at)
          choice = pick(edit rng, ["keep", "replace"])
          _ = team.redraft("abroad", draft.text(other_program))
          text = (if is_public { public } else { draft }).text(other_program)
          id = id_in(text, proposal("Child Benefit", new_name), at)
          expect decide(ada, rename, "abroad", id, choice).status() == 204
          draft.is_kept[at] = choice == "keep"
          if is_public { public.is_kept[at] = choice == "keep" }
        }
        12 => {
          name = ["Early Pay", "Erly Pay"][at]
          if revise(ada, rename, proposal("Child Benefit", name), revision).status() == 200 {
            new_name = name
            revision += 1
          }
        }
        13 => if schedule(ada, other).status() == 200 { other_program = "Carer Pay" }
        14 => _ = schedule(ada, rename, Clock.now() + day, revision)
        else => if at == 0 {
          _ = call_off(ada, rename)
        } else {
          kill()
          start([])
        }
      }

      public.expect_kept_in(team.preview(rename, "abroad"))
    }

    for at in 0..2 {
      if ada.get("{rename}/documents/abroad").text_at("mentions.{at}.outcome") == "unsettled" {
        team.choose(rename, "abroad", at, "keep")
      }
    }

    _ = schedule(ada, rename, Clock.now() + day, revision)
    wait(day)
    expect ada.get(rename).text_at("stage") == "transition"
    public.expect_kept_in(public_text("abroad"))
  })
}
