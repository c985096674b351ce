fn keys(source: Str) -> Text { parse(source).tokens.map(token => token.key).join("|") }

fn zones(source: Str) -> List<Zone> { parse(source).tokens.map(token => token.zone) }

test "keys ignore case, curly quotes, soft hyphens and how an accent was typed" {
  expect keys("Carer’s  BENE\u{ad}FIT,\u{a0}cafe\u{301}") == "carer|'|s|benefit|,|café"
}

test "a web address is one token" {
  expect keys("[CB](https://example.org/CB?a=1). See www.example.org/CB.")
    == "[|cb|]|(|https://example.org/cb?a=1|)|.|see|www.example.org/cb|."
}

test "a link's target ends at its bracket or at a space" {
  tokens = parse("[a](/b)c [d] (e) [f](g h)").tokens
  expect tokens.filter(token => token.in_link_target()).map(token => token.key).join("") == "(/b)(g"
}

test "a marked passage may span paragraphs, and have another inside it" {
  expect zones("a [quote]b\n\nc[/quote] d") == [:prose, :quotation, :quotation, :prose]
  expect zones("[history]a [quote]b[/quote] c[/history]") == [:history, :history, :history]
}

test "headings, blank lines and bullets start blocks, and a wrapped line doesn't" {
  tokens = parse("# a b\r\nc\r\nd\r\n \r\ne\n- f\n#g").tokens
  expect tokens.filter(token => token.starts_block).map(token => token.key) == ["a", "c", "e", "f"]
  expect tokens.filter(token => token.in_heading).map(token => token.key) == ["a", "b"]
}

test "an item runs over wrapped lines, up to a blank line or a heading" {
  tokens = parse("a\n- b\nc\n\nd\n* e\n# f\ng\n- \n\nh").tokens
  expect tokens.filter(token => token.in_item).map(token => token.key) == ["b", "c", "e"]
}

test "marks that don't pair up are refused, with their line" {
  expect parse("a\n[quote]b\nc") fails Malformed { line: 2, fault: :unclosed }
  expect parse("[quote]a[/history]") fails Malformed { line: 1, fault: :unopened }
  expect parse("[qoute]a[/qoute]") fails Malformed { line: 1, fault: :unopened }
  expect parse("a [quote] [/quote] b") fails Malformed { line: 1, fault: :empty }
  expect parse("[quote]\n* \n[/quote]") fails Malformed { line: 3, fault: :empty }
}

test "an include is a paragraph of its own" {
  expect parse("# a\n[include b]\n\n[include c]\n").includes() == ["b", "c"]
  misplaced = each(
    "a [include b]",
    "a\n[include b]",
    "[include b]\na",
    "[include b] [a]",
    "- [include b]",
    "[include b[quote]",
    "[include b[/quote]",
    "[history]a\n\n[include b]\n\n[/history]",
  )

  expect parse(misplaced) fails Malformed { fault: :misplaced_include, .. }
}

table Piece | source: Str {
  word      | "é1"
  space     | " "
  line      | "\n"
  heading   | "# "
  bullet    | "- "
  open      | "[quote]"
  close     | "[/quote]"
  include   | "\n\n[include a]\n\n"
  address   | "www."
}

test "tokens add up to their source" (pieces: List<Piece>, extra: Text) {
  source = pieces.map(piece => piece.source).join("") + extra
  script = parse(source) catch _ { return }
  expect script.tokens.map(token => "{token.gap}{token.text}").join("") + script.tail == source
}
