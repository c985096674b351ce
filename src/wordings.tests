import ./choices { Choice }
import ./ledgers { Tracked }
import ./names { Names }
import ./reviews
import ./samples {
  benefit_names, Format, formattings, marked_passages, plain_names, Stretch, text_of,
}

fn credit_target() -> Target {
  names = plain_names("Tax Credits", "Universal Credit")
  Target(Names { ..names, protected_names: ["Tax Credits Act", "Schedule A"] })
}

// Tries a wording for the paragraph of a text's first mention.
fn refusal_of(source: Str, text: Str, keeps_old_names: Bool = false) -> Refusal? {
  target = credit_target()
  paragraph = paragraph_of(surveys.ids_in(source, target.names)[0])
  layout(source, target).refusal(Wording { paragraph, text, keeps_old_names }, target)
}

test "a paragraph can't be reworded if it has no open mention, or a passage crosses it" {
  source = each(
    "The Tax Credits Act.",
    "[quote]Tax Credits[/quote]",
    "Tax Credits [quote]a\n\nb[/quote]",
    "Tax Credits [quote]\n\nb[/quote]",
    "Tax Credits [quote]a\n\n[/quote]",
    "[quote]a\n\nb[/quote] Tax Credits",
    "[quote]a\n\n[/quote] Tax Credits",
    "[quote]\n\na[/quote] Tax Credits",
    "# Tax Credits [history]\na[/history]",
    "- Tax Credits [history]a\n- b[/history]",
  )

  expect refusal_of(source, each("Hello", "")) == :not_decidable
  expect refusal_of("[quote]a\n\nb[/quote]\n\nTax Credits\n\n[quote]c[/quote]", "Hello") is none
}

test "a wording has to stay one paragraph of the same kind" {
  for source in ["Tax Credits", "# Tax Credits", "- Tax Credits \nare paid", "- \nTax Credits"] {
    for text in [
      "",
      " \n\u{a0}",
      "a\n\nb",
      "a\n# b",
      "a\n- b",
      "a\n- ",
      "a\n#",
      "[quote]a",
      "[quote] [/quote]",
      "a[/history]",
      "[include b]",
      "a [include",
    ] {
      expect (source, text, refusal_of(source, text)) == (source, text, :bad_markup)
    }

    expect refusal_of(source, each("a", " a\n", "#1 - a", "**a**")) is none
  }

  expect refusal_of("Tax Credits", "a\nb") is none and refusal_of("- Tax Credits", "a\nb") is none
  for text in ["a\nb", "\na"] { expect refusal_of("# Tax Credits", text) == :bad_markup }
  for text in ["# a", "- a", "* a"] { expect refusal_of("Tax Credits", text) == :bad_markup }
}

test "each fixed part has to stay byte for byte, as often as before, but may move" {
  (part, altered) = each(
    ("[quote]a b[/quote]", "[quote]a  b[/quote]"),
    ("[quote]a[/quote]", "[history]a[/history]"),
    ("[history]a [quote]b[/quote][/history]", "[history]a b[/history]"),
    ("Tax Credits Act", "Tax Credits act"),
    ("Tax Credits Act", "Tax Credits Acts"),
    ("Tax Credits Acts", "Tax Credits Act"),
    ("Tax Credits\nAct", "Tax Credits Act"),
    ("Schedule A", "Schedule AB"),
    ("[a](/rates)", "[a](/rates/2)"),
    ("[a](/rates)", "[a] (/rates)"),
    ("[a](/rates)", "[a](/rates"),
    ("[a](/a_(b))", "[a](/a_(b)"),
    ("[a](/rates \"b\")", "[a](/rates2 \"b\")"),
    ("[a](https://example.org/a)", "[a](https://example.org/A)"),
    ("[a](<b c>)", "[a](<b d>)"),
  )

  source = "Tax Credits, {part} and {part}."
  expect refusal_of(source, "{part}, so {part}") is none
  expect refusal_of(source, "{part}, {part}, {part}, [history]a[/history] [b](/c)") is none
  expect refusal_of(source, "See {part}") == :must_stay
  expect refusal_of(source, "{part}, {altered}") == :must_stay
}

test "a protected name has to stay however it's formatted" {
  for name in formattings("Tax Credits Act", each(Format.all)) {
    expect (name, refusal_of("Tax Credits, {name}", "See {name}.")) == (name, none)
    expect (name, refusal_of("Tax Credits, {name}", "See {name.replace("Tax", "Old")}."))
      == (name, :must_stay)
  }
}

test "a link's words and title may change, and a passage may be put inside another" {
  link = each("[b](/a)", "[b](/a \"c\")", "[b](/a) \"c\"", "[b](/a 'c')", "[b](/a (c))")
  expect refusal_of("[Tax Credits](/a)", link) is none
  expect refusal_of("[Tax Credits](/a \"Tax Credits\")", link) is none
  expect refusal_of("Tax Credits [sic]( or so )", "Hello") is none
  expect refusal_of("Tax Credits [quote]a[/quote]", "[history]b [quote]a[/quote][/history]") is none
}

test "a wording has to suit each of the paragraphs that share it" {
  marked = "Tax Credits help\n\nTax Credits [quote]help[/quote]"
  expect refusal_of(marked, "We help") == :must_stay
  expect refusal_of(marked, "We [quote]help[/quote]") is none
  expect refusal_of("- Tax Credits\n\nTax Credits", "- a") is none
  expect refusal_of("Tax Credits\n\n[quote]a\n\nTax Credits\n\nb[/quote]", "a") == :not_decidable
  expect refusal_of("Tax Credits help\n# a\nTax Credits [quote]help[/quote]", "We help") is none
}

test "an old name has to be marked, protected or kept, and an explanation has to be marked" {
  for text in ["Get Tax Credits", "Get tax *credits*", "“Tax Credits”"] {
    expect refusal_of("Tax Credits", text) == :old_wording
    expect refusal_of("Tax Credits", text, keeps_old_names: true) is none
    expect refusal_of("Tax Credits, Schedule A", text) == :must_stay
  }

  expect refusal_of("Tax Credits", "Formerly Tax Credits", keeps_old_names: true) == :old_wording
  for text in ["Formerly [history]Tax Credits[/history]", "Tax Credits Act", "[a](/tax-credits)"] {
    expect refusal_of("Tax Credits", text) is none
  }
}

// A wording for the paragraph of a text's first mention, as it's saved.
fn written(source: Str, text: Str) -> List<Wording> {
  target = credit_target()
  paragraph = paragraph_of(surveys.ids_in(source, target.names)[0])
  layout(source, target).fit([Wording { paragraph, text }], target).standing
}

fn reviewed(source: Str, given: [Wording]) -> reviews.Review {
  from source

  reviews.review(source, credit_target(), Map(), Tracked { wordings: given })
}

test "a wording takes the place of each paragraph that shares it, with no repairs" {
  source = "- Ask about Tax Credits\r\n*  Ask about\n Tax Credits \n\nFor Tax Credits\n# a\nAsk about Tax Credits"
  found = reviewed(source, written(source, "an  universal credit's"))
  expect found.rewritten()
    == "- an  universal credit's\r\n*  an  universal credit's \n\nFor Universal Credit\n# a\nAsk about Universal Credit"
  expect found.findings.map(it => it.outcome()) == [:reworded, :reworded, :replaced, :replaced]
}

test "a wording that's the same as its paragraph changes nothing" {
  source = "Tax Credits are paid."
  paragraph = written(source, "a")[0].paragraph
  found = reviewed(source, [Wording { paragraph, text: source, keeps_old_names: true }])
  expect found.count(:reworded) == 1 and not found.changes_text()
}

test "a wording outlasts an edit only if it would undo none of it" {
  first = "Tax Credits [quote]help[/quote] a lot, and help"
  given = written("{first}\n\n{first}", "We [quote]help[/quote] [history]a lot[/history]")
  (edited, stands) = each(
    (first.replace(" a ", "\n a  "), true),
    ("- {first}", false),
    (first.replace("a lot", "[history]a lot[/history]"), true),
    (first.replace("and", "[history]and[/history]"), false),
    (first.replace("quote", "history"), false),
    ("Tax Credits help a lot, and help", false),
    ("Tax Credits help a lot, and [quote]help[/quote]", false),
    (first.replace("lot", "bit"), false),
    ("# Other\n{first}", false),
    ("Gone", false),
  )

  source = "{first}\n\n{edited}\n\nAsk about Tax Credits."
  found = reviewed(source, given)
  expect found.rewritten().count("We ") == if stands { 2 } else { 0 }
  expect found.findings.last()?.class == if stands { :current } else { :kept_before }
}

// A wording is made of the same scraps as the text, and may have the whole paragraph after them.
test "no wording that stands loses a marked passage or a protected name" (
  stretches: List<Stretch>,
  extra: List<Stretch>,
  has_paragraph: Bool,
) {
  (source, target) = (text_of(stretches), Target(benefit_names()))
  found = reviews.review(source, target, Map())
  given = found.findings.map(finding => {
    paragraph = paragraphs.around(paragraphs.of(source), found.script.tokens[finding.mention.start])
    text = "{text_of(extra)}, {if has_paragraph { paragraph.text_in(source) } else { "" }}"
    Wording { paragraph: paragraph_of(finding.id), text, keeps_old_names: true }
  })

  choices = Map.of(found.findings, it => (it.id, Choice.replace))
  after = reviews.review(source, target, choices, Tracked { wordings: given }).rewritten()
  _ = markup.parse(after)
  expect paragraphs.of(after).map(it => it.kind) == paragraphs.of(source).map(it => it.kind)
  for passage in marked_passages(source) {
    expect after.count("[{passage}[/") >= source.count("[{passage}[/")
  }

  for name in ["Child Benefit Act ", "Scottish Child Benefit ", "Schedule A "] {
    expect after.count(name.trim()) >= source.count(name)
  }
}
