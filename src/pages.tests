expect expand("a\n\n[include b]\n\nc\n", [SharedText { slug: "b", text: "B" }]) == "a\n\nB\n\nc\n"

// The ends of shared text meet the page's spaces, so these include the halves of each mark.
table Fragment | source: Str {
  word         | "a"
  space        | " "
  line         | "\n"
  hash         | "#"
  dash         | "-"
  bracket      | "["
  half_include | "[include"
  half_quote   | "[quote"
  quotation    | "[quote]b[/quote]"
}

test "a page and its shared text are well formed together" (fragments: List<Fragment>) {
  shared = fragments.map(fragment => fragment.source).join("")
  _ = markup.parse(shared) catch _ { return }
  page = each("[include a]", " [include a] ", "# b\n[include a] \r\n\n[include a]\n\nc")
  expect markup.parse(expand(page, [SharedText { slug: "a", text: shared }])).includes() == []
}
