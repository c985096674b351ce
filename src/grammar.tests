import ./names { Name }
import ./readings { Readings }
import ./samples { benefit_names, Format, formattings, plain_names }

// Repairs the text's first mention. It adds " ?" if the repair isn't sure.
fn repaired(text: Str, names: Names = benefit_names()) -> Text {
  tokens = markup.parse(text).tokens
  readings = Readings(tokens)
  mention = mentions.find(tokens, mentions.old_forms(names))[0]
  reading = readings.of(mention.start)
  Repair { full, is_sure, .. } =
    repair(reading.tokens, reading.places, mention, tokens.map(_ => false), names)
  var after = "", done = 0
  for change in full {
    after.add("{source_of(tokens[done..change.start])}{tokens[change.start].gap}{change.text}")
    done = change.end
  }

  after + source_of(tokens[done..]) + if is_sure { "" } else { " ?" }
}

fn source_of(tokens: [Token]) -> Text { tokens.map(token => "{token.gap}{token.text}").join("") }

test "a and an follow the new name" {
  expect repaired("Make a Child Benefit claim") == "Make an Early Years Support claim"
  expect repaired("A\nChild Benefit claim") == "An\nEarly Years Support claim"
  expect repaired("a **CB** claim") == "an **EYS** claim"
  expect repaired("# A CHILD BENEFIT") == "# AN EARLY YEARS SUPPORT"
  expect repaired("An Energy Grant claim", plain_names("Energy Grant", "Universal Credit"))
    == "A Universal Credit claim"
}

test "an article is repaired across the end of emphasis" {
  expect repaired("**Make a** Child Benefit claim") == "**Make an** Early Years Support claim"
}

test "emphasis that begins or ends inside a mention covers the whole new name" {
  names = plain_names("Top-up Pay", "Extra Aid")
  expect repaired("a Top-**up Pay claim**", names) == "an **Extra Aid claim**"
  expect repaired("_Get Top_-up Pay now", names) == "_Get Extra Aid_ now"
  expect repaired("Get Top-*up* Pay", names) == "Get Extra Aid"
}

test "editors can overrule the guess at an article" {
  new_name = Name {
    full: "Herb Grant",
    article: :an,
    abbreviation: "HUG",
    abbreviation_article: :a,
  }

  names = Names { ..benefit_names(), new_name }
  expect repaired("a Child Benefit claim", names) == "an Herb Grant claim"
  expect repaired("a CB claim", names) == "a HUG claim"
}

test "an A that may not be an article is doubted or left alone" {
  expect repaired("See Part A Child Benefit") == "See Part An Early Years Support ?"
  expect repaired("See [a] Child Benefit") == "See [an] Early Years Support ?"
  expect repaired("n/a Child Benefit") == "n/a Early Years Support"
  expect repaired("Option a\n\nChild Benefit") == "Option a\n\nEarly Years Support"
}

test "capitals follow the place of the mention" {
  names = plain_names("child benefit", "help for families")
  expect repaired("Get child benefit", names) == "Get help for families"
  expect repaired("Yes. Child benefit is", names) == "Yes. Help for families is"
  expect repaired("# Get Child Benefit", names) == "# Get Help for Families"
  expect repaired("CHILD BENEFIT", names) == "HELP FOR FAMILIES"
  expect repaired("Child Benefit is", plain_names("Child Benefit", "myFamily")) == "myFamily is"
  expect repaired("any child benefit") == "any Early Years Support"
}

test "the is dropped if the new name takes none" {
  old_name = Name { full: "Family Grant", takes_the: true }
  names = Names { old_name, new_name: Name { full: "family pay" } }
  expect repaired("Apply for the Family Grant.", names) == "Apply for family pay."
  expect repaired("The *Family Grant* (FG) is", names) == "*Family pay* (FG) is"
  expect repaired("Send the Family Grant form", names) == "Send family pay form ?"
}

test "the is added if the new name takes it" {
  new_name = Name { full: "Family Grant", takes_the: true }
  names = Names { old_name: Name { full: "Child Benefit" }, new_name }
  expect repaired("Claim **Child Benefit**.", names) == "Claim the **Family Grant**."
  expect repaired("Child Benefit is paid", names) == "The Family Grant is paid"
  expect repaired("your Child Benefit is", names) == "your Family Grant is"
  expect repaired("Ann's Child Benefit is", names) == "Ann's Family Grant is"
  expect repaired("# Child Benefit rates", names) == "# Family Grant rates"
  expect repaired("for Child Benefit claims", names) == "for the Family Grant claims ?"
  expect repaired("pay (Child Benefit)", names) == "pay (the Family Grant) ?"
}

fn unformatted(text: Str, format: Format) -> Text {
  opened = if format.closing.is_empty() { copy text } else { text.replace(format.closing, "") }
  opened.replace(format.opening, "")
}

test "formatting leaves a repair's words as they'd be without it, or else puts it in doubt" {
  var names = plain_names("Child Benefit", "Early Pay")
  names.old_name.takes_the = each(false, true)
  names.new_name.takes_the = each(false, true)
  lead = each("Make a ", "A ", "Claim the ", "The ", "Claim your ", "Apply for ", "Get Ann|'s ", "")
  sentence = "{lead}Child\u{a0}Benefit|."
  expected = repaired(sentence.replace("|", ""), names)
  format = each(Format.all)
  for text in formattings(sentence, format) {
    after = repaired(text, names)
    if not after.ends_with(" ?") {
      expect (text, unformatted(after, format)) == (text, expected)
    }
  }
}

test "plurals and final stops are kept" {
  expect repaired("two Child Benefits", plain_names("Child Benefit", "Subsidy")) == "two Subsidies"
  expect repaired("Get C.B.", plain_names("C.B.", "EYS")) == "Get EYS."
  expect repaired("Get C.B. now", plain_names("C.B.", "EYS")) == "Get EYS now"
  expect repaired("Get Child Benefit.", plain_names("Child Benefit", "E.Y.S.")) == "Get E.Y.S."
}
