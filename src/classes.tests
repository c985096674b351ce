import ./names { Name, Names }
import ./reviews
import ./samples { benefit_names, Format, formattings, plain_names }

fn classes(text: Str, target: Target = Target(benefit_names())) -> List<Class> {
  reviews.review(text, target, Map()).findings.map(it => it.class)
}

test "a name is found across spaces and wrapped lines, but only as whole words" {
  expect classes("Child\u{a0}Benefit and Child\n  Benefit (CB)") == [:current, :current, :current]
  expect classes(each("Grandchild Benefit", "Child\n\nBenefit", "CBT", "cb", "www.a.org/CB")) == []
}

test "mentions in marked passages are told apart" {
  expect classes("[quote]Child Benefit[/quote] or [history]CB[/history] or Child Benefit")
    == [:quotation, :history, :current]
  expect classes("Child [quote]Benefit[/quote]") == [:quotation]
}

test "a name inside a protected name is protected, however that's written" {
  text = each(
    "the Child Benefit Act",
    "the CHILD BENEFIT\nACT",
    "Scottish Child Benefit",
    "the Child Benefit [history]Act[/history]",
  )

  expect classes(text) == [:protected_name]
}

test "a new name that contains the old one is protected, and one inside it protects nothing" {
  longer = Target(plain_names("Child Benefit", "Child Benefit Plus"))
  expect classes("Child Benefit Plus. Child Benefit", longer) == [:protected_name, :current]
  shorter = Target(plain_names("Child Benefit Plus", "Child Benefit"))
  expect classes("Child Benefit Plus. Child Benefit", shorter) == [:current]
}

test "a name that a later rename restored is no longer old" {
  restored = Target(benefit_names(), later_names: [Name { full: "Child Benefit" }])
  expect classes(each("Child Benefit", "two Child Benefits"), restored) == [:protected_name]
  expect classes("two CBs", restored) == [:plural]
}

test "a restored abbreviation doesn't protect a full name that has it inside" {
  names = Names { ..benefit_names(), old_name: Name { full: "NHS Pay", abbreviation: "NHS" } }
  target = Target(names, later_names: [Name { full: "Health Service", abbreviation: "NHS" }])
  expect classes("Get NHS Pay", target) == [:current]
}

test "an abbreviation that stays the same isn't a mention" {
  names = Names { ..benefit_names(), new_name: Name { full: "Care Bonus", abbreviation: "CB" } }
  expect classes("Child Benefit (CB)", Target(names)) == [:current]
}

test "plain mentions are current" {
  text = each(
    "Claim Child Benefit today.",
    "# About Child Benefit",
    "# CHILD BENEFIT",
    "It's Child Benefit's aim, and parents' Child Benefit",
    "It began in 1977. Child Benefit is paid monthly.",
    "He said \"no\" to **Child Benefit** and _Child Benefit_.",
  )

  expect classes(text).all(class => class is :current) and not classes(text).is_empty()
}

test "each kind of doubt is recognized" {
  expect classes(
    each("\"I get Child Benefit\"", "“Child Benefit”", "‘It’s Child Benefit’", "> Child Benefit")
  ) == [:in_quotation_marks]
  expect classes(
    each("Child Benefit began in 1977.", "We used to post Child Benefit, e.g. by giro")
  ) == [:maybe_history]
  expect classes(each("form CB-2", "@CB", "see help/child-benefit", "a_CB", "CB_2")) == [:joined]
  expect classes(
    each("the Child Benefit Office", "Welsh Child Benefit", "Child Benefit Claims Office")
  ) == [:maybe_longer_name]
  expect classes(each("two Child Benefits", "two CBs")) == [:plural]
  expect classes(
    each("any child benefit", "Child benefit", "a Child-Benefit form", "Child *Benefit*")
  ) == [:other_spelling]
  expect classes("a CB radio") == [:lone_abbreviation]
  expect classes("Carers Grant", Target(plain_names("Carer’s Grant", "Care Pay")))
    == [:other_spelling]
}

test "what only looks like an address keeps its mentions" {
  expect classes(each("Claim Child Benefit/Tax Credits.", "Claim Child Benefit.It is quick."))
    == [:joined]
  expect classes("Claim Child Benefit, or CB/ESA.") == [:current, :joined]
  expect classes("Make a child-benefit claim.") == [:other_spelling]
  expect classes("Claim Child Benefit. Read about [CB](https://example.org/cb).")
    == [:current, :current]
}

test "a slash or a stop beside a name doesn't make an address of it" {
  text = each(
    "**Child Benefit**/ESA",
    "ESA/Child Benefit",
    "(ESA)/Child Benefit",
    "[ESA](/esa)/[Child Benefit](/cb)",
    "ESA / Child Benefit",
    "Child Benefit...and more",
    "Child Benefit.I think",
    "Child Benefit @ £25",
    "Child Benefit:https://example.org",
    "[Child Benefit](gov.uk/cb)",
    "[gov.uk](/a)/Child Benefit",
    "see gov.uk. Child Benefit",
    `\*Child Benefit\*`,
  )

  expect classes(text).size == 1
}

test "a block quotation may start straight after the line that introduces it" {
  expect classes("She wrote:\n> My Child Benefit is late.") == [:in_quotation_marks]
}

test "a mention is in a block quotation just if a line of its block has opened one" {
  above = each("", "She wrote:\n", "She wrote:\r\n", "Hello\n\n", "# Letters\n", "- She wrote:\n")
  (line, is_quoted) = each(
    ("> My", true),
    ("  >My", true),
    ("> Sir,\n> my", true),
    ("> Sir,\nmy", true),
    ("> Sir,\n\nMy", false),
    ("If 2 > 1, my", false),
  )

  expect classes("{above}{line} Child Benefit is late.")
    == [if is_quoted { Class.in_quotation_marks } else { Class.current }]
}

test "an explanation that an author wrote is recognized" {
  text = each(
    "Early Years Support (formerly called Child Benefit)",
    "Early Years Support, previously CB",
    "It used to be known as the “Child Benefit”.",
    "It was called child benefit.",
  )

  expect classes(text) == [:explanation]
}

test "a sentence that has both names is doubted" {
  expect classes("Child Benefit will become Early Years Support.") == [:beside_new_name]
  expect classes("Get Child Benefit. Early Years Support is new.") == [:current]
  longer = Target(plain_names("Child Benefit", "Child Benefit Plus"))
  expect classes("Child Benefit Plus or Child Benefit", longer)
    == [:protected_name, :beside_new_name]
  shorter = Target(plain_names("Child Benefit Plus", "Child Benefit"))
  expect classes("Child Benefit Plus or Child Benefit", shorter) == [:beside_new_name]
}

test "emphasis or a link around a mention doesn't hide a doubt" {
  expect classes(each("Get Welsh **Child Benefit**.", "the [Child Benefit](/cb) Office"))
    == [:maybe_longer_name]
  expect classes("He said '*Child Benefit* is late'.") == [:in_quotation_marks]
}

test "a link's words may be a mention, but its target isn't one" {
  expect classes("Get [Child Benefit](CB).") == [:current]
  expect classes("See [this](/a)(CB), [that](<CB or Child Benefit.") == [:current, :current]
  expect classes("See [1]( Child Benefit is paid ), or [this]( /CB \"rates\").") == [:current]
}

// The name's space doesn't break, so the formatting goes around it, and never between its words.
test "formatting around any of a sentence's words leaves its mention's class alone" {
  sentence = each(
    "You can get NAME|. Rates vary|.",
    "It began in 1977|. NAME is paid|.",
    "See the parents|' NAME rates",
    "Get Welsh NAME now",
    "Ask the NAME Office today",
    "Ask NAME Claims today",
    "Any NAME|-|related post",
    "Any post|-|NAME rates",
    "He said '|our NAME is late|'|.",
    "He said \"|our NAME is late|\"|.",
    "We used to post NAME",
    "It was known as the NAME",
    "NAME is now Early\u{a0}Years\u{a0}Support",
  ).replace("NAME", "Child\u{a0}Benefit")

  expected = classes(sentence.replace("|", ""))
  expect expected.size == 1
  for text in formattings(sentence, each(Format.all)) {
    // An invisible character at the end of a word is a part of its spelling.
    if text.contains("Benefit\u{200b}") { continue }
    expect (text, classes(text)) == (text, expected)
  }
}

test "no emphasis hides an author's explanation, or the new name beside the old" {
  (sentence, class) = each(
    ("It was formerly called Child Benefit", Class.explanation),
    ("Child Benefit is now Early Years Support", Class.beside_new_name),
  )

  for text in formattings(sentence, each(Format.all.filter(it => not it.is_link()))) {
    expect (text, classes(text)) == (text, [class])
  }
}
