import ./choices { Choice, Choices }
import ./ledgers { Tracked }
import ./mention_ids
import ./names { Name, Names }
import ./samples {
  benefit_names, Format, formattings, marked_passages, plain_names, Scrap, Stretch, text_of, Title,
}
import ./surveys
import ./wordings { Wording }

fn undecided(text: Str) -> Review { review(text, Target(benefit_names()), Choices()) }

// Rewrites a text whose owner has made the same choice for every mention, even a locked one.
fn rewrite_all(text: Str, choice: Choice, names: Names = benefit_names()) -> Text {
  choices = Map.of(review(text, Target(names), Choices()).findings, it => (it.id, choice))
  review(text, Target(names), choices).rewritten()
}

test "plain mentions are replaced, and doubtful ones wait" {
  found = undecided("A Child Benefit (CB) claim.\n\nThe Child Benefit Office [quote]a CB[/quote]\n")
  expect found.rewritten()
    == "An Early Years Support (EYS) claim.\n\nThe Child Benefit Office [quote]a CB[/quote]\n"
  expect found.findings.map(it => it.outcome()) == [:replaced, :replaced, :unsettled, :kept]
}

test "the owner's choice settles an unclear article" {
  text = "Part A Child Benefit"
  expect undecided(text).findings[0].class is :unclear_article
  expect rewrite_all(text, :replace) == "Part An Early Years Support"
  expect rewrite_all(text, :replace_name_only) == "Part A Early Years Support"
  expect rewrite_all(text, :keep) == text
}

fn credit_names() -> Names {
  Names {
    old_name: Name { full: "Tax Credits", abbreviation: "TC" },
    new_name: Name { full: "Income Support", abbreviation: "IS" },
  }
}

fn classes_in(text: Str, names: Names = credit_names()) -> List<Class> {
  review(text, Target(names), Choices()).findings.map(it => it.class)
}

test "an abbreviation has its name's number" {
  expect classes_in("Ask about Tax Credits. TC are paid. Ask about TC.")
    == [:current, :unclear_number, :current]
}

test "punctuation or a break keeps a mention out of a safe place" {
  text = each(
    "Apply for **Tax Credits**",
    "- Tax Credits.",
    "1. Tax Credits",
    "- Tax Credits\nare paid",
    "# Sign in\nTax Credits",
  )

  expect classes_in(text) == [:unclear_number]
  expect classes_in("Apply for\nTax Credits") == [:current]
}

test "an unclear article comes before an unclear number" {
  var names = credit_names()
  names.new_name.takes_the = true
  expect classes_in("Tax Credits forms are here.", names) == [:unclear_article]
  expect classes_in("Tax Credits are paid.", names) == [:unclear_number]
}

test "the owner's choice settles an unclear number" {
  text = "You can get Tax Credits."
  expect rewrite_all(text, each(:replace, :replace_name_only), credit_names())
    == "You can get Income Support."
  expect rewrite_all(text, :keep, credit_names()) == text
}

// Each name with what follows its apostrophe in the possessive.
fn owners() -> List<(Name, Text)> {
  [
    (Name { full: "Tax Credits" }, ""),
    (Name { full: "Family Payments" }, ""),
    (Name { full: "Child Benefit" }, "s"),
    (Name { full: "Work Bonus" }, "s"),
    (Name { full: "Aid for Kids", plural: false }, "s"),
    (Name { full: "Young Children", plural: true }, "s"),
  ]
}

test "a replaced name takes its own possessive, in any style and past any formatting" {
  ((old_name, _), (new_name, ending)) = (each(owners()), each(owners()))
  if old_name == new_name { return }
  names = Names { old_name, new_name }
  apostrophe = each("'", "’")
  written = if old_name.full.ends_with("s") { each("", "s") } else { "s" }
  for shape in ["@", "**@**", "_@_", "[@](/rates)"] {
    (was, now) = (shape.replace("@", old_name.full), shape.replace("@", new_name.full))
    for rest in [" rates.", ".", ""] {
      text = "Ask about {was}{apostrophe}{written}{rest}"
      expect rewrite_all(text, :replace, names) == "Ask about {now}{apostrophe}{ending}{rest}"
      expect rewrite_all(text, :replace_name_only, names) == text.replace(was, now)
      expect rewrite_all(text, :keep, names) == text
    }
  }
}

test "a possessive follows the form that's written, its capitals and its article" {
  names = Names {
    old_name: Name { full: "Tax Credit", abbreviation: "TCS" },
    new_name: Name { full: "Extra Payments", abbreviation: "EPS" },
  }

  expect rewrite_all("TCS' aim, TCS's aim", :replace, names) == "EPS's aim, EPS's aim"
  expect rewrite_all("a Tax Credit's aim", :replace, names) == "an Extra Payments' aim"
  expect rewrite_all("TAX CREDIT'S AIM", :replace, names) == "EXTRA PAYMENTS' AIM"
  expect rewrite_all("TAX CREDITS' AIM", :replace, credit_names()) == "INCOME SUPPORT'S AIM"
  expect rewrite_all("“Tax Credit's aim”", :replace, names) == "“Extra Payments' aim”"
  expect rewrite_all("two Child Benefits' or two CBs' aims", :replace)
    == "two Early Years Supports' or two EYSs' aims"
}

test "an apostrophe stays as it is if it may not be a possessive, or mayn't be changed" {
  names = Names { ..credit_names(), protected_names: ["S Plan"] }
  text = each(
    "‘Tax Credits’ rates",
    "'**Tax Credits**' rates",
    "“Tax Credits' rates”",
    "> Tax Credits' rates",
    "Tax Credits'll stop",
    "Tax Credits 'rates'",
    "Tax Credits[quote]' rates[/quote]",
  )

  expect rewrite_all(text, :replace, names) == text.replace("Tax Credits", "Income Support")
  plural = Names { ..names, old_name: Name { full: "Tax Aid" }, new_name: names.old_name }
  other = each("Tax Aid' rates", "Tax Aid'[history]s[/history] rates", "Tax Aid's Plan")
  expect rewrite_all(other, :replace, plural) == other.replace("Tax Aid", "Tax Credits")
}

test "an article isn't repaired inside a marked passage, a protected name or another mention" {
  expect rewrite_all("[quote]a[/quote] CB", :replace) == "[quote]a[/quote] EYS"
  expect rewrite_all("Schedule A CB", :replace) == "Schedule A EYS"
  expect rewrite_all("Plan A Plan A", :replace, plain_names("Plan A", "Aid")) == "Aid Aid"
}

test "emphasis inside a protected name doesn't expose it" {
  text = each("Get Scottish **Child Benefit**.", "the _Child Benefit_ Act", "*Child Benefit* *Act*")
  expect rewrite_all(text, :replace) == text
  expect rewrite_all("*Child Benefit*\n\n*Act*", :replace) == "*Early Years Support*\n\n*Act*"
}

test "a link or an invisible character inside a protected name doesn't expose it" {
  text = each("the [Child Benefit](/cb) Act", "Scottish \u{200b}Child Benefit")
  expect undecided(text).rewritten() == text
}

test "a protected name's plural is protected" {
  names = Names { ..benefit_names(), protected_names: ["Child Benefit helpline"] }
  text = "Call one of the Child Benefit helplines."
  expect review(text, Target(names), Choices()).rewritten() == text
}

test "the plural of a new name that contains the old one isn't the old name" {
  expect classes_in("Get two Red Pay Extras.", plain_names("Red Pay", "Red Pay Extra"))
    == [:protected_name]
}

test "no choice changes a protected name, however it's spelled or formatted" {
  names = Names {
    ..plain_names("Carer's Grant", "Carer's Grant top up"),
    protected_names: ["Carer's Grant Act", "Welsh Carer's Grant", "Carer's Grant (Wales) office"],
  }

  name = each(names.protected_names.map(it => copy it) + [copy names.new_name.full])
  spelling = each(
    copy name,
    "{name}s",
    name.upper_ascii(),
    name.replace("'", ""),
    name.replace(" ", "-"),
    name.replace("Carer's Grant", "Carer's-Grant"),
  )

  for text in formattings("See {spelling} now", each(Format.all)) {
    expect rewrite_all(text, :replace, names) == text
  }
}

test "a longer name is protected unless it's a plural that has lost its last word's capital" {
  (given, written) = (each("Support", "SUPPORT", "support"), each("Support", "SUPPORT", "support"))
  (ending, link) = (each("", "s"), each(" ", " for "))
  longer = "Red Pay{link}{given}"
  names = each(
    Names { ..plain_names("Red Pay", "Aid"), protected_names: [copy longer] },
    plain_names("Red Pay", longer),
  )

  may_be_verb = ending == "s" and written == "support" and given != "support"
  for text in formattings("See Red\u{a0}Pay{link}{written}{ending} now", each(Format.all)) {
    class = if may_be_verb { Class.maybe_longer_name } else { Class.protected_name }
    expect (text, classes_in(text, names)) == (text, [class])
    expect (text, rewrite_all(text, :replace, names) != text) == (text, may_be_verb)
  }
}

test "a plural that's listed too is protected whatever its capitals" {
  names = Names { ..benefit_names(), protected_names: ["Child Benefit Act", "Child Benefit Acts"] }
  expect classes_in("Child Benefit acts", names) == [:protected_name]
}

test "the old name is found and replaced however it's emphasized, and the signs still pair up" {
  names = plain_names("Working Tax Credit", "Early Pay")
  format = each(Format.all.filter(it => not it.is_link()))
  for text in formattings("Make a Working Tax Credit claim|.", format) {
    expect (text, classes_in(text, names).size) == (text, 1)
    after = rewrite_all(text, :replace, names)
    expect (text, after.replace(format.opening, "")) == (text, "Make an Early Pay claim.")
    if not format.closing.is_empty() { expect after.count(format.opening) % 2 == 0 }
  }
}

test "no choice changes where a link leads, and its target changes nothing else" {
  var names = benefit_names()
  (names.old_name.takes_the, names.new_name.takes_the) = each((false, true), (true, false))
  name = each("child-benefit", "CB", "CBs")
  target = each(
    "@",
    "/a/@/b",
    "?q=@",
    "/a_(b)/@",
    "www.a.org/(b)@",
    " /@ ",
    "</on Child Benefit @>",
  ).replace("@", name)
  for text in ["See [a](/) now", "[Make a](/) CB claim", "Get [the](/) [Child Benefit](/) now"] {
    linked = text.replace("/", target)
    expect rewrite_all(linked, :replace, names)
      == rewrite_all(text, :replace, names).replace("/", target)
    expect (linked, classes_in(linked, names)) == (linked, classes_in(text, names))
  }
}

// An address has a sign that it is one, and between those two parts it has pieces of any kind.
table Frame | opening: Str           | closing: Str {
  secure    | "https://example.org/" | ""
  shouted   | "HTTP://EXAMPLE/"      | ""
  www       | "WWW.GOV.UK/"          | ""
  bare      | "gov.uk/x"             | ""
  query     | "gov.uk/?f[0]="        | ""
  host      | ""                     | ".example.org"
  absolute  | "/"                    | ""
  relative  | "../"                  | ""
  windows   | `C:\`                  | ""
  file      | ""                     | ".pdf"
  old_file  | ""                     | "(1).DOC"
  mailbox   | ""                     | "@example.org"
  domain    | "help@"                | ".Org"
}

table Segment | source: Str {
  name        | "child-benefit"
  capitals    | "Child-Benefit"
  underscored | "Child_Benefit"
  short       | "CB"
  possessive  | "CBs'x"
  article     | "a"
  the         | "the"
  accent      | "café"
  bracketed   | "Tax_(UK)"
  years       | "24–25"
}

table Joint | source: Str {
  slash     | "/"
  hyphen    | "-"
  low_line  | "_"
  query     | "?"
  equals    | "="
  hash      | "#"
  ampersand | "&"
  comma     | ","
  colon     | ":"
  plus      | "+"
}

test "no choice changes an address, and it has no mention" (
  frame: Frame,
  first: Segment,
  rest: List<(Joint, Segment)>,
  had_the: Bool,
) {
  var names = benefit_names()
  (names.old_name.takes_the, names.new_name.takes_the) = (had_the, not had_the)
  middle = rest.map(((joint, segment)) => joint.source + segment.source).join("")
  address = "{frame.opening}{first.source}{middle}{frame.closing}"
  for shape in ["@", "(@)", "<@>", "\"@\".", "**@**,", "- @", "|CB|@| CB", "CB—@", "[CB](/a) @"] {
    text = "{shape} Child Benefit".replace("@", address)
    expect (text, classes_in(text, names).size) == (text, shape.count("CB") + 1)
    expect (text, rewrite_all(text, :replace, names).contains(address)) == (text, true)
  }
}

test "a name that's spelled like an address is still renamed, but not inside a longer one" {
  old_name = each("GOV.UK Verify", "Benefits.gov", "C.B.", "Ph.D. Aid")
  names = plain_names(old_name, "Early Pay")
  text = each("Use @ now", "(@)", "**@**'s form", "[@](/a)")
  expect rewrite_all(text.replace("@", old_name), :replace, names) == text.replace("@", "Early Pay")
  expect classes_in("See www.{old_name}/help", names) == []
}

test "an article that's added doesn't come between a link's address and its title" {
  var names = benefit_names()
  names.new_name.takes_the = true
  for address in ["/cb", "/cb_(old)"] {
    expect rewrite_all("See [rates]({address} \"Child Benefit\").", :replace, names)
      == "See [rates]({address} \"the Early Years Support\")."
  }
}

// The classes of the mentions outside the titles, and the text once all of those are replaced.
fn outside_titles(text: Str, title: Str, names: Names) -> (List<Class>, Text) {
  outside = review(text, Target(names), Choices()).findings.filter(it => {
    offset = markup.reparse(text).tokens[it.mention.start].start
    title.is_empty() or not any at in 0..=offset {
      text.bytes[at..].starts_with(title) and offset < at + title.size
    }
  })

  var choices = Map.of(surveys.ids_in(text, names), id => (id, Choice.keep))
  for it in outside { choices[it.id] = :replace }
  (outside.map(it => it.class), review(text, Target(names), choices).rewritten())
}

// A link, and the words that lead up to it.
data Linked { before: List<Scrap>, words: List<Scrap>, address: Address, is_possessive: Bool }

table Address | source: Str {
  path        | "/cb"
  whole       | "https://example.org/a"
  bracketed   | "/a_(b)."
  angled      | "<a b>"
}

fn Linked.text(self, title: Str) -> Text {
  (before, words) = (@before.map(it => it.source).join(" "), @words.map(it => it.source).join(" "))
  "{before} [{words}]({@address.source}{title}){if @is_possessive { "'s" } else { "" }} "
}

test "the words in and around a link get the same class and repairs with a title as without one" (
  links: List<Linked>,
  rest: List<Scrap>,
  title: Title,
  had_the: Bool,
  takes_the: Bool,
  is_plural: Bool,
) {
  var names = benefit_names()
  (names.old_name.takes_the, names.new_name.takes_the) = (had_the, takes_the)
  if is_plural { names.new_name.full = "Extra Payments" }
  ending = rest.map(it => it.source).join(" ")
  (titled, bare) =
    (links.map(it => it.text(title.source)).join(""), links.map(it => it.text("")).join(""))

  // A heading ends with its line.
  if title is :wrapped and bare.contains("#") { return }
  (classes_with, with_title) = outside_titles(titled + ending, title.source + ")", names)
  expect with_title.count(title.source + ")") == links.size
  expect (classes_with, with_title.replace(title.source + ")", ")"))
    == outside_titles(bare + ending, "", names)
}

test "a title doesn't hide an article or a possessive, whatever it has in it" {
  var names = benefit_names()
  names.new_name.full = "Extra Payments"
  title = each(Title.all).source
  text = "[Make a](/a{title}) Child Benefit claim at [Child Benefit](/a{title})'s office."
  expect outside_titles(text, title + ")", names).1
    == "[Make an](/a{title}) Extra Payments claim at [Extra Payments](/a{title})' office."
}

test "a mention inside a title is its own, and is repaired inside the title" {
  text = `[Make a](/a "Child Benefit") [Child Benefit](/b 'Make a CB claim') Act`
  expect classes_in(text, benefit_names())
    == [:in_quotation_marks, :protected_name, :in_quotation_marks]
  expect rewrite_all(text, :replace)
    == `[Make a](/a "Early Years Support") [Child Benefit](/b 'Make an EYS claim') Act`
  expect classes_in(`[this](/a "Scottish") Child Benefit`, benefit_names()) == [:current]
  expect classes_in(`[Scottish](/a "Child Benefit")`, benefit_names()) == [:in_quotation_marks]
}

test "what only looks like a title isn't looked past" {
  text = each(
    `(see [Child Benefit](/cb) "x") Act`,
    `[Child Benefit](/cb "x" y) Act`,
    "[Child Benefit](/cb \"x\n\ny\") Act",
    "[Child Benefit](/cb \"x\n- y\") Act",
    "# [Child Benefit](/cb \"x\ny\") Act",
  )

  expect classes_in(text, benefit_names()) == [:current]
}

test "a protected name may wrap from one line of a block quotation to the next" {
  (sign, end) = (each("> ", ">", "> > "), each("\n", "\r\n"))
  for name in formattings("Scottish Child\u{a0}Benefit", each(Format.all)) + ["Child Benefit Act"] {
    text =
      "{sign}{name.replace("Scottish ", "Scottish{end}{sign}").replace("t Act", "t{end}{sign}Act")}"
    expect (text, rewrite_all(text, :replace)) == (text, text)
  }

  expect classes_in(each("> Child Benefit\n>\n> Act now", "> Child Benefit > Act"), benefit_names())
    == [:in_quotation_marks]
}

test "a name that's only like a protected one is still replaced" {
  names = Names {
    ..plain_names("Tax Credits", "Top Ups"),
    protected_names: ["Tax Credit", "Tax Credits Act"],
  }

  text = each("Get Tax Credits.", "Get [Tax Credits](/act).", "Get Tax Credits. Act now.")
  expect rewrite_all(text, :replace, names) == text.replace("Tax Credits", "Top Ups")
}

test "an earlier new name is a doubt only if it's longer, and other doubts come first" {
  names = Names { ..credit_names(), old_name: Name { full: "NHS Credits", abbreviation: "NHS" } }
  target = Target(names, [Name { full: "NHS Credits" }, Name { full: "NHS Credits for carer" }])
  (text, class) = each(
    ("Ask about NHS Credits.", Class.current),
    ("Ask about NHS Credits for carers.", Class.maybe_longer_name),
    ("Get NHS Credits for carers.", Class.unclear_number),
    ("Ask about “NHS Credits for carers”.", Class.in_quotation_marks),
  )

  expect review(text, target, Choices()).findings.map(it => it.class) == [class]
}

test "a mention keeps its id until its block, its heading or the names change" {
  id = undecided("# One\nGet CB\n\nMore").findings[0].id
  expect undecided("Intro\n\n# One\nGet\nCB\n\nOther").findings[0].id == id
  expect undecided(each("# Two\nGet CB", "# One\nGet CB now")).findings[0].id != id
  names = Names { ..benefit_names(), new_name: Name { full: "Aid", abbreviation: "AD" } }
  expect review("# One\nGet CB", Target(names), Choices()).findings[0].id != id
}

test "a mention's id changes with a name's number, and is otherwise as it was saved" {
  saved = "pf54a646509a0f1eb3ab0-1"
  var names = benefit_names()
  names.new_name.plural = each(none, false)
  expect review("# One\nGet CB", Target(names), Choices()).findings[0].id == saved
  names.new_name.plural = true
  expect review("# One\nGet CB", Target(names), Choices()).findings[0].id != saved
}

// Counts a name that may have any spaces and marks between its words, but no break of a paragraph.
fn occurrences(text: Str, name: Str) -> Int {
  var plain = text.replace("\n\n", " | ").replace("\n#", " | ").lower_ascii()
  for mark in ["[quote]", "[/quote]", "[history]", "[/history]"] { plain = plain.replace(mark, "") }
  "  {plain.words().list().join("  ")}  ".count(" {name.replace(" ", "  ")} ")
}

// An asterisk that starts a line is a bullet, and so starts a block.
fn unemphasized(text: Str) -> Text { text.replace("\n * ", "\n\n").replace("*", " ") }

test "no choice changes a marked passage or a protected name" (
  stretches: List<Stretch>,
  choice: Choice,
  had_the: Bool,
  takes_the: Bool,
) {
  var names = benefit_names()
  names.old_name.takes_the = had_the
  names.new_name.takes_the = takes_the
  text = text_of(stretches)
  after = rewrite_all(text, choice, names)
  _ = markup.parse(after)
  expect marked_passages(after) == marked_passages(text)
  for name in ["child benefit act", "scottish child benefit", "schedule a"] {
    expect occurrences(after, name) == occurrences(text, name)
    expect occurrences(unemphasized(after), name) == occurrences(unemphasized(text), name)
  }
}

test "once every mention is replaced, only locked ones are left" (stretches: List<Stretch>) {
  after = rewrite_all(text_of(stretches), :replace)
  expect undecided(after).findings.all(it => it.class.handling is :never_changed)
}

// A block that has one mention, which nothing but a change of number would put in doubt.
data Block { opening: Opening, lead: Lead, ending: Ending }

table Opening | source: Str | is_label: Bool {
  paragraph   | "\n\n"      | false
  heading     | "\n## "     | true
  dash        | "\n- "      | true
  star        | "\n\n* "    | true
}

type Lead = nothing | safe_word(SafeWord) | other(OtherLead)
type SafeWord = Int where 0 <= it < 12

table OtherLead | source: Str {
  verb          | "What are "
  determiner    | "These "
  preposition   | "paid by "
  farther_off   | "for all "
  last_sentence | "Sign in. "
  punctuation   | "what it's for: "
  compound      | "our add-on "
  longer_word   | "a form "
}

table Ending | source: Str {
  nothing    | ""
  stop       | "."
  verb       | " are paid"
  safe_word  | " to apply for"
}

fn Block.text(self, name: Str) -> Text {
  words = "a an About for from in into of on to WITH without".words().list()
  lead: Text = match @lead {
    :nothing => ""
    :safe_word(at) => "{words[at]} "
    :other(other) => other.source
  }

  "{@opening.source}{lead}{name}{@ending.source}"
}

fn Block.is_safe(self) -> Bool {
  @lead is :safe_word(_) or (@opening.is_label and @lead is :nothing and @ending is :nothing)
}

test "a change of number is made unasked in the safe places, and only there" (
  blocks: List<Block>,
  was_plural: Bool,
  is_plural: Bool,
) {
  old_name = if was_plural { "Tax Credits" } else { "Tax Credit" }
  new_name = if is_plural { "Family Payments" } else { "Family Payment" }
  names = plain_names(old_name, new_name)
  text = blocks.map(block => block.text(old_name)).join("")
  var unasked = ""
  for block in blocks {
    is_plain = was_plural == is_plural or block.is_safe()
    unasked.add(block.text(if is_plain { new_name } else { old_name }))
  }

  // The only other change is that "an" becomes "a".
  expect review(text, Target(names), Choices()).rewritten() == unasked.replace("an Fam", "a Fam")
  expect rewrite_all(text, :replace, names)
    == text.replace(old_name, new_name).replace("an Fam", "a Fam")
}

// Each of these has one mention, apart from a heading that only names a country.
table Line      | source: Str            | level: Int {
  title         | "# Get Child Benefit"  | 1
  england       | "## England"           | 2
  scotland      | "## Scotland"          | 2
  subtitle      | "## Get Child Benefit" | 2
  small_england | "### England"          | 3
  how_to        | "### How to claim"     | 3
  fine_print    | "#### Fine print"      | 4
  paragraph     | "Get Child Benefit"    | 0
  item          | "- Get Child Benefit"  | 0
}

fn page_of(lines: [Line]) -> Text { lines.map(line => line.source).join("\n\n") }

// Each line that has a mention, and then the headings that a reader meets on the way up from it.
fn whereabouts(lines: [Line]) -> List<List<Line>> {
  var found = List<List<Line>>()
  for at, line in lines {
    if not line.source.contains("Benefit") { continue }
    var path: List<Line> = [line]
    for above in reverse lines[..at] {
      level = path[path.size - 1].level
      if above.level > 0 and (level == 0 or above.level < level) { path.push(above) }
    }

    found.push(path)
  }

  found
}

type Outline = List<Line> where it.size <= 20

// The decision is made on one page, which is then edited into another.
test "a choice or a wording reaches the place that it was given for, and no other" (
  given_on: Outline,
  added: Outline,
  skipped: u8,
) {
  target = Target(benefit_names())
  lines = given_on[Int(skipped) % (given_on.size + 1)..] + added + given_on
  (places, given_for) = (whereabouts(lines), whereabouts(given_on))
  for index, finding in undecided(page_of(given_on)).findings {
    expected = places.map(path => path == given_for[index])
    chosen = review(page_of(lines), target, Map.of_pairs([(copy finding.id, Choice.keep)]))
    expect chosen.findings.map(it => it.choice is not none) == expected

    wording = Wording { paragraph: mention_ids.paragraph_of(finding.id), text: "Ask us" }
    worded = review(page_of(lines), target, Choices(), Tracked { wordings: [wording] })
    expect worded.findings.map(it => it.wording is not none) == expected
  }
}
