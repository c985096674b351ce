// A text that the public may read, with what lists and searches need to know about it.
import server/store
import ./markup

// `title` is the first heading, if there is one.
pub type Edition {
  pub readonly text: Text,
  pub readonly title: Text?,
  pub readonly includes: List<Text>,
}

pub Edition is store.Row

pub fn Edition.new(text: Str) -> Edition {
  script = markup.reparse(text)
  heading = script.tokens.find_where(token => token.in_heading)
  Edition {
    text,
    title: heading.map(start => script.excerpt(start, script.block_end(start))),
    includes: script.includes(),
  }
}

expect Edition("Note\n\n# Our rates\nText\n\n## More").title == "Our rates"
expect Edition("# Our [quote]rates[/quote]").title == "Our rates"
