import ./names { Name, Names }
import ./samples { benefit_names, marked_passages, plain_names, Stretch, text_of }

fn undecided(text: Str) -> Review { review(text, Target(benefit_names()), Choices()) }

// Rewrites a text whose owner has made the same choice for every mention, even a locked one.
fn rewrite_all(text: Str, choice: Choice, names: Names = benefit_names()) -> Text {
  choices = Map.of(review(text, Target(names), Choices()).findings, it => (it.id, choice))
  review(text, Target(names), choices).rewritten()
}

test "plain mentions are replaced, and doubtful ones wait" {
  found = undecided("A Child Benefit (CB) claim.\n\nThe Child Benefit Office [quote]a CB[/quote]\n")
  expect found.rewritten()
    == "An Early Years Support (EYS) claim.\n\nThe Child Benefit Office [quote]a CB[/quote]\n"
  expect found.findings.map(it => it.outcome()) == [:replaced, :replaced, :unsettled, :kept]
}

test "the owner's choice settles an unclear article" {
  text = "Part A Child Benefit"
  expect undecided(text).findings[0].mention.class is :unclear_article
  expect rewrite_all(text, :replace) == "Part An Early Years Support"
  expect rewrite_all(text, :replace_name_only) == "Part A Early Years Support"
  expect rewrite_all(text, :keep) == text
}

test "an article isn't repaired inside a marked passage, a protected name or another mention" {
  expect rewrite_all("[quote]a[/quote] CB", :replace) == "[quote]a[/quote] EYS"
  expect rewrite_all("Schedule A CB", :replace) == "Schedule A EYS"
  expect rewrite_all("Plan A Plan A", :replace, plain_names("Plan A", "Aid")) == "Aid Aid"
}

test "a mention keeps its id until its block, its heading or the names change" {
  id = undecided("# One\nGet CB\n\nMore").findings[0].id
  expect undecided("Intro\n\n# One\nGet\nCB\n\nOther").findings[0].id == id
  expect undecided(each("# Two\nGet CB", "# One\nGet CB now")).findings[0].id != id
  names = Names { ..benefit_names(), new_name: Name { full: "Aid", abbreviation: "AD" } }
  expect review("# One\nGet CB", Target(names), Choices()).findings[0].id != id
}

test "a mention's id changes with a name's number, and is otherwise as it was saved" {
  saved = "92339d582c2e9123123d-1"
  var names = benefit_names()
  names.new_name.plural = each(none, false)
  expect review("# One\nGet CB", Target(names), Choices()).findings[0].id == saved
  names.new_name.plural = true
  expect review("# One\nGet CB", Target(names), Choices()).findings[0].id != saved
}

// Counts a name that may have any spaces and marks between its words, but no break of a paragraph.
fn occurrences(text: Str, name: Str) -> Int {
  var plain = text.replace("\n\n", " | ").replace("\n#", " | ").lower_ascii()
  for mark in ["[quote]", "[/quote]", "[history]", "[/history]"] { plain = plain.replace(mark, "") }
  "  {plain.words().list().join("  ")}  ".count(" {name.replace(" ", "  ")} ")
}

test "no choice changes a marked passage or a protected name" (
  stretches: List<Stretch>,
  choice: Choice,
  had_the: Bool,
  takes_the: Bool,
) {
  var names = benefit_names()
  names.old_name.takes_the = had_the
  names.new_name.takes_the = takes_the
  text = text_of(stretches)
  after = rewrite_all(text, choice, names)
  _ = markup.parse(after)
  expect marked_passages(after) == marked_passages(text)
  for name in ["child benefit act", "scottish child benefit", "schedule a"] {
    expect occurrences(after, name) == occurrences(text, name)
  }
}

test "once every mention is replaced, only locked ones are left" (stretches: List<Stretch>) {
  after = rewrite_all(text_of(stretches), :replace)
  expect undecided(after).findings.all(it => it.mention.class.handling is :never_changed)
}
