// Puts a page together for its readers.
import ./markup

// Returns the page's text with each include replaced by the shared text that it names.
pub fn expand(source: Str, shared_text: fn(Str) -> Text) -> Text {
  script = markup.reparse(source)
  var text = ""
  for token in script.tokens {
    text.add(token.gap)
    if token.included() is some(slug) { text.add(shared_text(slug)) } else { text.add(token.text) }
  }

  text + script.tail
}

expect expand("a\n\n[include b]\n\nc\n", slug => slug.upper_ascii()) == "a\n\nB\n\nc\n"
