fn texts(source: Str) -> List<Str> { of(source).map(paragraph => paragraph.text_in(source)) }

test "a paragraph is as it's written, without its prefix or the spaces around it" {
  expect texts("## a  b \r\n c\r\nd\r\n\u{a0}\r\n-  e\n f\n* - g\n#h") == [
    "a  b",
    "c\r\nd",
    "e\n f",
    "- g\n#h",
  ]
}

test "a paragraph has the marks at its ends" {
  expect texts("# [quote]a[/quote]\n[history]\nb\n[/history]\n\n[quote]c\n\n[/quote] d") == [
    "[quote]a[/quote]",
    "[history]\nb\n[/history]",
    "[quote]c",
    "[/quote] d",
  ]
}

table Piece | source: Str {
  word      | "é1"
  space     | " "
  no_break  | "\u{a0}"
  line      | "\n"
  crlf      | "\r\n"
  hash      | "#"
  heading   | "\n# "
  bullet    | "\n- "
  star      | "*"
  quotation | "[quote]a[/quote]"
  long_one  | "[quote]\na\n[/quote]"
}

test "paragraphs are the parser's blocks" (pieces: List<Piece>) {
  source = pieces.map(piece => piece.source).join("")
  (all, tokens) = (of(source), markup.parse(source).tokens)
  for at, token in tokens {
    paragraph = around(all, token)
    expect paragraph.start <= token.start and token.end() <= paragraph.end
    expect token.starts_block == (at == 0 or around(all, tokens[at - 1]) != paragraph)
    expect (token.in_heading, token.in_item)
      == (paragraph.kind is :heading, paragraph.kind is :item)
  }
}
