import ./choices { Choice, Choices }
import ./mentions { Target }
import ./names { Name }
import ./reviews
import ./samples {
  benefit_names, Format, formattings, marked_passages, plain_names, Stretch, text_of,
}
import ./surveys

fn shown(page: Str, names: Names = benefit_names(), changed_page: Bool = true) -> Text {
  explained(page, [Transition { names, changed_page }])
}

const sentence = "Early Years Support (EYS) was formerly called Child Benefit."

test "the first use in a paragraph is explained, and no other" {
  expect shown("# Early Years Support\nGet **Early Years Support**. Early Years Support is paid.")
    == "# Early Years Support\nGet **Early Years Support** (formerly called Child Benefit). Early Years Support is paid."
  expect shown("Early Years Support (EYS) is paid.")
    == "Early Years Support (EYS, formerly called Child Benefit) is paid."
}

test "an unsuitable use is passed over" {
  unsuitable = each(
    "[quote]Early Years Support[/quote]",
    "[history]Early Years Support[/history]",
    "“Early Years Support”",
    "(see Early Years Support)",
    "[Early Years Support](/support)",
    "Early Years Support's rates",
    "Early Years Support-related",
    "Early Years Support (weekly)",
    "the Early Years Support Office",
    "any early years support",
  )

  expect shown("{unsuitable}, or Early Years Support.")
    == "{unsuitable}, or Early Years Support (formerly called Child Benefit)."
}

test "emphasis doesn't make a longer name or a possessive a suitable place" {
  page = each("Ask the **Early Years Support** Office.", "**Early Years Support**'s rates")
  expect shown(page) == "{sentence}\n\n{page}"
}

test "a later draft is explained once, however its new name is emphasized" {
  format = each(Format.all.filter(it => not it.is_link()))
  for page in formattings("Get Early Years Support now", format) {
    expect (page, shown(page, changed_page: false).replace(format.opening, ""))
      == (page, "Get Early Years Support (formerly called Child Benefit) now")
  }
}

test "no formatting makes an unsuitable place suitable" {
  unsuitable = each(
    "Get Welsh NAME now",
    "Ask the NAME Office",
    "See NAME|'s rates",
    "Any NAME|-|related post",
    "He said '|our NAME is late|'",
    "Get NAME (|weekly|)",
  ).replace("NAME", "Early\u{a0}Years\u{a0}Support")

  for page in formattings(unsuitable, each(Format.all)) {
    expect shown(page) == "{sentence}\n\n{page}"
  }
}

test "a page with no suitable place gets a sentence under its title" {
  expect shown("# Early Years Support\nApply.") == "# Early Years Support\n\n{sentence}\n\nApply."
  expect shown("# EYS\n\nApply.") == "# EYS\n\n{sentence}\n\nApply."
  expect shown("Get EYS.") == "{sentence}\n\nGet EYS."
  expect shown("# EYS [quote]a\nb[/quote]") == "{sentence}\n\n# EYS [quote]a\nb[/quote]"
}

test "a page that wasn't changed is explained only if it uses the new name" {
  using = each("Get EYS.", "Get two EYSs.", "Get two Early Years Supports.")
  expect shown(using, changed_page: false) == "{sentence}\n\n{using}"
  page = each("Hello", "[quote]Early Years Support[/quote]", "any early years support")
  expect shown(page, changed_page: false) == page
}

test "a link's target isn't a use of the new name" {
  page = "See [the rates]({each("/EYS", "/a_(b)/EYSs", "</Early Years Support>")})."
  expect shown(page, changed_page: false) == page
}

test "nor is any other address, unless the name is one" {
  page = each("See gov.uk/EYS now.", "Open EYS.pdf", "Write to EYS@example.org")
  expect shown(page, changed_page: false) == page
  expect shown("Use GOV.UK Login.", plain_names("Verify", "GOV.UK Login"), changed_page: false)
    == "Use GOV.UK Login (formerly called Verify)."
}

test "names keep their the" {
  names = Names {
    old_name: Name { full: "Child Grant", takes_the: true },
    new_name: Name { full: "Family Grant", takes_the: true },
  }

  expect shown("Get the Family Grant.", names)
    == "Get the Family Grant (formerly called the Child Grant)."
  expect shown("", names) == "The Family Grant was formerly called the Child Grant.\n\n"
}

test "an explanation doesn't split a protected name, or an old name that was kept" {
  names = Names { ..plain_names("Aid for all", "Aid"), protected_names: ["Aid for trade"] }
  expect shown("Aid for trade, Aid for all, Aid.", names)
    == "Aid for trade, Aid for all, Aid (formerly called Aid for all)."
  expect shown("Aid for trades, Aid.", names)
    == "Aid for trades, Aid (formerly called Aid for all)."
}

test "a verb after the new name doesn't hide a use of it" {
  names = Names { ..benefit_names(), protected_names: ["Early Years Support Act"] }
  (verb, laws) = ("Early Years Support acts as a top-up.", "See the Early Years Support Acts.")
  expect shown(verb, names, changed_page: false) == "{sentence}\n\n{verb}"
  expect shown(laws, names, changed_page: false) == laws
}

test "each of two transitions is explained" {
  transitions = [plain_names("Old Pay", "New Pay"), plain_names("Old Aid", "New Aid")].map(
    names => Transition { names, changed_page: true }
  )
  expect explained("New Aid or New Pay", transitions)
    == "New Aid (formerly called Old Aid) or New Pay (formerly called Old Pay)"
}

test "any changed page is explained once, outside its marked passages" (stretches: List<Stretch>) {
  page = text_of(stretches)
  expect shown(page).count("formerly called Child Benefit") == 1
  expect marked_passages(shown(page)) == marked_passages(page)
}

test "an old name that's the new name's plural isn't a use of the new name" {
  names = plain_names("Tax Credits", "Tax Credit")
  expect shown("Get Tax Credits.", names, changed_page: false) == "Get Tax Credits."
}

// Publishing a draft forgets which renames changed the page.
test "a renamed text is still explained once if it's published again" (
  stretches: List<Stretch>,
  choice: Choice,
) {
  (text, target) = (text_of(stretches), Target(benefit_names()))
  choices = Map.of(surveys.decidable_ids(text, target), id => (id, choice))
  renamed = reviews.review(text, target, choices).rewritten()
  if renamed == text { return }
  expect shown(renamed, changed_page: false).count("formerly called Child Benefit") == 1
}

// Each of these would have to be reworded if it weren't marked.
test "however an author's explanation is marked, the service adds none" {
  explaining = each(
    "Early Years Support (|formerly called Child Benefit|)",
    "Get **early years support**|, previously CB|.",
    "Early Years Support used to be known as the “|Child Benefit|”",
    "Previously Child *Benefit*|, it's now Early Years Support",
  )

  unmarked = reviews.review(explaining.replace("|", ""), Target(benefit_names()), Choices())
  expect unmarked.findings.map(it => it.class) == [:explanation]

  mark = each("quote", "history")
  pieces = explaining.replace(" ", "| ").split('|').map(piece => copy piece)
  old_name = pieces.find_where(piece => piece.contains("Benefit") or piece.contains("CB")) else -1
  for start in 0..=old_name {
    for end in old_name + 1..=pieces.size {
      marked = "[{mark}]{pieces[start..end].join("")}[/{mark}]"
      own = "{pieces[..start].join("")}{marked}{pieces[end..].join("")}"
      for page in ["{own}\n\nGet Early Years Support.", "# EYS\n{own}\n\n{own}"] {
        expect shown(page) == page
      }
    }
  }
}

test "a link's title doesn't hide a marked explanation, and may have one" {
  page = each(
    `[Early Years Support](/a "New. Try it") was called [history]Child Benefit[/history].`,
    `Early Years Support, [formerly called](/a "Why") [history]Child Benefit[/history].`,
    `[Early Years Support](/a "[history]Formerly Child Benefit[/history]")`,
  )

  expect shown(page) == page
}

test "a marked passage that doesn't explain this rename leaves the page its explanation" {
  passage = each(
    "[history]Early Years Support replaced Child Benefit[/history]",
    "[history]EYS was formerly called Child Benefit[/history]",
    "[history]It's Early Years Support. It was called Child Benefit[/history]",
    "[history]Early Years Support\n\nFormerly Child Benefit[/history]",
    "[history]Early Years Support law was called the Child Benefit Act[/history]",
    "[history]Early Years Support was called Child Benefit for twins[/history]",
    "[history]Early Years Support for twins was called Child Benefit[/history]",
    "[history]It was called Child Benefit, says [this](</Early Years Support>)[/history]",
  )

  known_names: List<Text> = ["Child Benefit for twins", "Early Years Support for twins"]
  transition = Transition { names: benefit_names(), changed_page: true, known_names }
  expect explained("{passage}\n\nGet Early Years Support.", [transition])
    == "{passage}\n\nGet Early Years Support (formerly called Child Benefit)."
}

test "a marked explanation needs both names, when one is inside the other" {
  (old_name, new_name) = each(("Red Pay", "Red Pay Extra"), ("Red Pay Extra", "Red Pay"))
  names = plain_names(old_name, new_name)
  one = "[history]It was called Red Pay Extra.[/history]"
  expect shown(one, names) == "{new_name} was formerly called {old_name}.\n\n{one}"
  both = "[history]{new_name} was called {old_name}.[/history]"
  expect shown(both, names) == both
}

test "a marked explanation counts only for its own rename" {
  transitions = [plain_names("Old Pay", "New Pay"), plain_names("Old Aid", "New Aid")].map(
    names => Transition { names, changed_page: true }
  )
  expect explained("New Aid or New Pay, [history]formerly Old Pay[/history]", transitions)
    == "New Aid (formerly called Old Aid) or New Pay, [history]formerly Old Pay[/history]"
}
