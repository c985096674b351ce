// Previewing, scheduling and calling off a rename.
import tasks
import time
import server/scenarios { anonymous, day, kill, start, wait }
import ./proposals { benefit, plain_benefit }
import ./team {
  call_off, in_two_days, public_text, publish, revise, save_draft, schedule, with_team,
}
import ./texts { rose, support_explained }

test "a preview shows what the public will read at each stage" with scenarios {
  with_team(team => {
    team.add("help", "Ask about Child Benefit.", kind: "shared_text")
    team.add("rates", "# Child Benefit\n[include help]")
    rename = team.propose()
    during = team.preview(rename, "rates")
    after = team.preview(rename, "rates", stage: "complete")
    expect after == "# Early Years Support\nAsk about Early Years Support."
    expect public_text("rates") == "# Child Benefit\nAsk about Child Benefit."

    team.start_at(rename, in_two_days)
    expect team.preview(rename, "rates") == during
    wait(2 * day)
    expect public_text("rates") == during
    expect team.olga.get("{rename}/preview/rates").text_at("error") == "started"
    wait(30 * day)
    expect public_text("rates") == after
  })
}

test "a preview leaves an unsettled mention alone, and is only of a page" with scenarios {
  with_team(team => {
    team.add("help", "Ask about Child Benefit.", kind: "shared_text")
    team.add("a", "{rose}\n\n[include help]")
    rename = team.propose(plain_benefit)
    expect team.preview(rename, "a") == "{rose}\n\nAsk about {support_explained}."
    expect team.olga.get("{rename}/preview/help").status() == 404
  })
}

test "a publisher schedules a settled rename, and it starts on time after an outage"
    with scenarios {
  with_team(team => {
    team.add("rates", "# A Child Benefit Claim")
    rename = team.propose()
    expect schedule(team.pat, rename, in_two_days).text_at("error") == "unsettled"
    team.choose(rename, "rates", 0, "replace")
    expect schedule(team.ed, rename, in_two_days).status() == 403
    expect schedule(team.pat, rename, revision: 2).text_at("error") == "stale"
    for year in ["2026", "9999"] {
      starts = time.parse("{year}-03-03T09:00:00Z") else panic("it's a time")
      expect schedule(team.pat, rename, starts).text_at("error") == "bad_start"
    }

    expect schedule(team.pat, rename, in_two_days).text_at("stage") == "scheduled"
    expect revise(team.ed, rename, benefit, 1).text_at("error") == "scheduled"
    wait(day)
    expect public_text("rates") == "# A Child Benefit Claim"

    kill()
    wait(day)
    start([])
    expect anonymous().get("/pages/rates").text_at("title") == "An Early Years Support Claim"
    expect team.olga.get("/documents/rates").text_at("text") == "# An Early Years Support Claim"
    expect call_off(team.pat, rename).text_at("error") == "not_waiting"
  })
}

test "a rename that's called off changes nothing, and only one waits at a time" with scenarios {
  with_team(team => {
    team.add("rates", "Get Child Benefit.")
    (first, second) = (team.propose(), team.propose())
    team.start_at(first, in_two_days)
    expect schedule(team.pat, second).text_at("error") == "another_waiting"
    expect call_off(team.pat, first).status() == 204
    wait(3 * day)
    expect public_text("rates") == "Get Child Benefit."
    expect schedule(team.pat, second).text_at("stage") == "transition"
    wait(day)
    expect schedule(team.pat, first).text_at("error") == "overlap"
  })
}

test "a mention that's kept after a rename was called off stays when it's scheduled again"
    with scenarios {
  with_team(team => {
    team.add("rates", "Get Child Benefit.")
    rename = team.propose()
    team.start_at(rename, in_two_days)
    expect call_off(team.pat, rename).status() == 204
    team.choose(rename, "rates", 0, "keep")
    team.start_now(rename)
    expect public_text("rates") == "Get Child Benefit."
  })
}

test "a waiting rename keeps up with new drafts and decisions" with scenarios {
  with_team(team => {
    team.add("rates", "Get Child Benefit.")
    team.add("kept", "Use Child Benefit.")
    rename = team.propose()
    team.start_at(rename, in_two_days)
    team.choose(rename, "kept", 0, "keep")
    _ = save_draft(team.olga, "rates", 1, "Get child benefit.")
    expect publish(team.olga, "rates", 2).text_at("error") == "old_wording"
    _ = save_draft(team.olga, "rates", 2, "Claim Child Benefit.")
    expect publish(team.olga, "rates", 3).status() == 204
    expect public_text("rates") == "Claim Child Benefit."

    wait(32 * day)
    expect public_text("rates") == "Claim Early Years Support."
    expect public_text("kept") == "Use Child Benefit."
  })
}

test "a waiting rename keeps up with a page that's deleted and made again" with scenarios {
  with_team(team => {
    team.add("a", "Claim Child Benefit.")
    team.start_at(team.propose(plain_benefit), in_two_days)
    expect team.pat.delete("/documents/a").status() == 204
    team.add("a", "Ask about Child Benefit.")
    expect public_text("a") == "Ask about Child Benefit."
    wait(2 * day)
    expect public_text("a") == "Ask about {support_explained}."
  })
}

test "a text that would grow past the limit stops the rename" with scenarios {
  with_team(team => {
    team.add("long", "{"x".repeat(49_986)} Child Benefit")
    expect schedule(team.pat, team.propose()).text_at("error") == "too_long"
  })
}

// `only: []` injects no faults, and just varies the order of the server's tasks.
test "a page that's published while a rename is being scheduled isn't missed" with scenarios {
  with_team(team => {
    team.add("rates", "Get Child Benefit.")
    _ = save_draft(team.olga, "rates", 1, "Claim Child Benefit.")
    rename = team.propose()
    replies = simulate(only: [], () => tasks.map_index(2, task => {
      if task == 0 {
        schedule(team.pat, rename, in_two_days)
      } else {
        publish(team.olga, "rates", 2)
      }
    }))

    expect replies[1].status() == 204
    if replies[0].status() != 200 {
      expect replies[0].text_at("error") == "site_changed"
      team.start_at(rename, in_two_days)
    }

    wait(32 * day)
    expect public_text("rates") == "Claim Early Years Support."
  })
}

test "whatever fails, a rename reaches all of its pages or none" with scenarios {
  with_team(team => {
    for slug in ["one", "two"] { team.add(slug, "Get Child Benefit.") }
    rename = team.propose()
    publisher = team.pat.with_header("idempotency-key", "k")
    reply = simulate(() => schedule(publisher, rename))
    expect public_text("one") == public_text("two")
    if reply.end is :status(200) { expect public_text("one").contains("formerly called") }

    // A publisher who got no reply tries again.
    expect schedule(publisher, rename).status() == 200
    expect public_text("two") == "Get Early Years Support (formerly called Child Benefit)."
  })
}

test "a rename that has started isn't undone when the clock is set back" with scenarios {
  with_team(team => {
    team.add("rates", "Get Child Benefit.")
    rename = team.propose()
    expect simulate(replay: "jump_back(date, 1)", () => schedule(team.pat, rename)).status() == 200
    expect public_text("rates") == "Get Early Years Support (formerly called Child Benefit)."
    expect call_off(team.pat, rename).text_at("error") == "not_waiting"
  })
}
