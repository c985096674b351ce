// The old name still finds the renamed pages (rule 7).
import server/scenarios { anonymous, day, wait }
import ./proposals { benefit, plain_benefit, proposal }
import ./team {
  create, found_slugs, has_notice, in_two_days, public_text, publish, save_draft, schedule,
  slugs_in, with_team,
}

test "the old name still finds the renamed pages, and the new one is secret until then"
    with scenarios {
  with_team(team => {
    team.add("help", "Ask about Child Benefit.", kind: "shared_text")
    team.add("contact", "Weekly hours\n\n[include help]")
    team.add("rates", "# Child Benefit rates")
    team.add("roads", "# Road rates")
    _ = create(team.ed, "unpublished", "Child Benefit")
    team.start_at(team.propose(), in_two_days)
    expect found_slugs("child benefit") == ["rates", "contact"]
    expect found_slugs("early years support") == []
    expect not anonymous().get("/search?q=child+benefit").contains("Early")

    for delay in [2 * day, 30 * day] {
      wait(delay)
      for query in ["child benefit", "CB", "EYS", "early years support"] {
        expect found_slugs(query) == ["rates", "contact"]
      }

      expect found_slugs("weekly Child Benefit") == ["contact"]
      told = anonymous().get("/search?q=cb")
      expect told.text_at("renamed.0.new_name") == "Early Years Support"
    }

    expect found_slugs("[quote]") == []
    expect anonymous().get("/search?q=cb&skip=1").text_at("pages.0.slug") == "contact"
    expect anonymous().get("/search?q=cb&skip=9").int_at("pages.size") == 0
    expect anonymous().get("/search?q=%21").status() == 400
  })
}

test "a search lists 50 pages at a time, and has at most 30 words" with scenarios {
  slugs = List.filled_by(60, at => "p{(at + 1).zero_pad(2)}")
  with_team(team => {
    for slug in slugs { team.add(slug, "Claim Child Benefit.") }
    team.add("z", "# Child Benefit")
    team.start_now(team.propose(plain_benefit))
    for (skip, expected) in [("", ["z"] + slugs[..49]), ("&skip=50", copy slugs[49..])] {
      found = anonymous().get("/search?q=child+benefit{skip}")
      expect found.int_at("total") == 61 and found.int_at("renamed.size") == 1
      expect slugs_in(found) == expected
    }

    expect anonymous().get("/search?q={"claim+".repeat(30)}").status() == 200
    expect anonymous().get("/search?q={"claim+".repeat(31)}").status() == 400
  })
}

test "the old name with its article finds a page whose article was repaired" with scenarios {
  with_team(team => {
    team.add("rates", "Claim the Family Grant.")
    var names = proposal("Family Grant", "Early Pay")
    names.old_name.takes_the = true
    team.start_now(team.propose(names))
    expect found_slugs("the Family Grant") == ["rates"]
  })
}

test "whatever a page said before a rename, a search for those words still finds it"
    with scenarios {
  (old_name, new_name) = each(("Family Grant", "Early Pay"), ("Early Pay", "Family Grant"))
  var names = proposal(old_name, new_name)
  names.old_name.takes_the = each(false, true)
  names.new_name.takes_the = each(false, true)
  leads = ["", "The ", "A ", "An ", "Claim ", "Claim the ", "Make a ", "Make an ", "Claim your "]
  texts = leads.flat_map(lead => ["{lead}{old_name}", "{lead}{old_name} for two"])
  with_team(team => {
    for at, text in texts { team.add("p{at}", text) }
    team.start_now(team.propose(names))
    for at, text in texts {
      expect (text, found_slugs(text).has("p{at}")) == (text, true)
    }

    // Any other article is a word like the rest.
    expect found_slugs("an your {old_name}") == []
  })
}

test "the old name's possessive finds a page whose possessive was repaired" with scenarios {
  with_team(team => {
    team.add("rates", "Ask about Child Benefit's rates.")
    team.rename("Child Benefit", "Family Payments")
    expect found_slugs("Child Benefit's rates") == ["rates"]
    expect found_slugs("Child Benefit rates s") == []
  })
}

const income = proposal("Income Support", "Universal Credit")

test "an abbreviation that spells a word doesn't bury the renamed page" with scenarios {
  with_team(team => {
    team.add("claim", "# Claiming\n\nApply for Income Support online.")
    for number in 1..=60 {
      team.add("form-{number}", "# What is form {number}?\n\nA form.")
    }

    expect schedule(team.pat, team.propose(income.abbreviating("IS", "UC"))).status() == 200
    for query in ["Income Support", "income support", "IS"] {
      expect found_slugs(query) == ["claim"] and has_notice(query)
    }

    for query in ["Universal Credit", "uc online", "is online"] {
      expect found_slugs(query) == ["claim"] and not has_notice(query)
    }

    expect found_slugs("what is form 7") == ["form-7"] and not has_notice("what is form 7")
    expect found_slugs("when is my bin collected") == []
    expect not has_notice("when is my bin collected")
    expect anonymous().get("/search?q=is").int_at("total") == 61 and has_notice("is")
  })
}

test "a new abbreviation that spells a word doesn't find pages with that word" with scenarios {
  with_team(team => {
    team.add("note", "Get a fit note.")
    rename = team.propose(benefit.abbreviating("CB", "FIT"))
    team.start_now(rename)
    expect found_slugs("Child Benefit") == []
  })
}

// The ways that a page or a query may write an abbreviation.
table Casing | has_capitals: Bool | is_same_word: Bool {
  official   | true               | true
  upper      | true               | true
  lower      | false              | true
  first_only | false              | true
  plural     | true               | false
  in_a_word  | false              | false
  scattered  | false              | false
}

fn Casing.of(self, short: Str) -> Text {
  match self {
    :official => short
    :upper => short.upper_ascii()
    :lower => short.lower_ascii()
    :first_only => "{short[..1]}{short[1..].lower_ascii()}"
    :plural => "{short}s"
    :in_a_word => "TH{short} {short}é 1{short}"
    :scattered => "{short[..1]} and {short[1..]}"
  }
}

// Each page writes one of the abbreviations in one way, as a quotation so that it isn't renamed.
test "a search lists just the pages that have a name, or an abbreviation with its capitals"
    with scenarios {
  shorts = each(["IS", "FIT"], ["DfE", "E-Aid"])
  place = each("# Help\n\nAsk about @.", "# Ask about @", "[include @]")
  pages = shorts.flat_map(short => Casing.all.map(casing => (short, casing)))
  with_team(team => {
    for at, (short, casing) in pages {
      written = "[quote]{casing.of(short)}[/quote]"
      is_shared = place.contains("include")
      if is_shared {
        team.add("s{at}", "Ask about {written}.", kind: "shared_text")
      }

      team.add("p{at}", place.replace("@", if is_shared { "s{at}" } else { written }))
    }

    team.add("renamed", "Ask about Income Support.")
    rename = team.propose(income.abbreviating(shorts[0], shorts[1]))
    team.start_now(rename)

    var programs: List<Text> = ["renamed"]
    for at, (_, casing) in pages {
      if casing.has_capitals { programs.push("p{at}") }
    }

    for query in ["Income Support", "universal credit"] {
      expect found_slugs(query).sorted() == programs.sorted()
    }

    for (short, typed) in pages.filter(it => it.1.is_same_word or it.1 is :plural) {
      query = typed.of(short)
      var expected = copy programs
      for at, (other, casing) in pages {
        // The plain words of a query needn't stand together.
        has_words = casing.is_same_word or (casing is :scattered | :in_a_word and short.has('-'))
        if other == short and has_words and not typed.has_capitals { expected.push_unique("p{at}") }
      }

      for it in [copy query, "ask {query}"] {
        expect (it, found_slugs(it).sorted()) == (it, expected.sorted())
        expect (it, has_notice(it))
          == (it, short == shorts[0] and (typed.has_capitals or it == query))
      }
    }
  })
}

test "a title comes first only if it has the abbreviation with its capitals" with scenarios {
  with_team(team => {
    team.add("a", "# What it is\n\nAsk about Income Support.")
    team.add("b", "# About UC")
    expect schedule(team.pat, team.propose(income.abbreviating("IS", "UC"))).status() == 200
    expect found_slugs("Income Support") == ["b", "a"]
  })
}

test "a program's first name finds its third" with scenarios {
  with_team(team => {
    team.add("rates", "Get Red Pay.")
    team.rename("Red Pay", "Green Aid")
    team.rename("Green Aid", "Blue Grant")
    expect found_slugs("red pay") == ["rates"]
    expect anonymous().get("/search?q=red+pay").int_at("renamed.size") == 2
  })
}

test "the old name finds a page that had it only as a plural, even after a later draft"
    with scenarios {
  with_team(team => {
    team.add("rates", "Get two Child Benefits.")
    team.approve_and_start(team.propose(), "rates")
    query = each("child benefit", "child benefits", "CBs")
    expect found_slugs(query) == ["rates"]
    _ = save_draft(team.olga, "rates", 1, "Claim two Early Years Supports.")
    expect publish(team.olga, "rates", 2).status() == 204
    expect found_slugs(query) == ["rates"]
  })
}

test "the old name finds a page whose new name was partly renamed again" with scenarios {
  with_team(team => {
    team.add("help", "Get Red Pay.", kind: "shared_text")
    team.add("rates", "[include help]")
    team.add("other", "Get Blue Aid.")
    team.rename("Red Pay", "Green Bonus")
    team.approve_and_start(team.propose(proposal("Bonus", "Aid")), "help")
    wait(day)
    expect public_text("rates") == "Get Green Aid."
    expect found_slugs("red pay") == ["rates"]
    expect found_slugs("red pay weekly") == []

    _ = save_draft(team.olga, "help", 1, "Claim Green Aid.")
    expect publish(team.olga, "help", 2).status() == 204
    expect found_slugs("red pay") == ["rates"]
  })
}

type NamePart = whole | first_word | last_word

test "each name that a page has had finds it, however it's renamed and republished" with scenarios {
  parts = [NamePart.whole, each(NamePart.all), each(NamePart.all)]
  with_team(team => {
    team.add("rates", "Get Red Pay.")
    team.add("other", "Get Tea.")
    var history: List<Text> = ["Red Pay"]
    for at, part in parts {
      name = copy history[at]
      (first, last) = name.cut(' ')
      fresh = ["Green Bonus", "Blue Aid", "Gold Gift"][at]
      (old_name, new_name) = match part {
        :whole => (name[..], fresh)
        :first_word => (first, fresh.cut(' ').0)
        :last_word => (last else "", fresh.cut(' ').1 else "")
      }

      rename = team.propose(proposal(old_name, new_name))
      team.approve_and_start(rename, "rates")
      wait(day)
      history.push(name.replace(old_name, new_name))
      _ = save_draft(team.olga, "rates", at + 1, public_text("rates"))
      expect publish(team.olga, "rates", at + 2).status() == 204
      for earlier in history {
        expect (earlier, found_slugs(earlier)) == (earlier, ["rates"])
      }
    }
  })
}
