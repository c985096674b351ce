// A text that the public may read, with what lists and searches need to know about it.
import server/store
import ./markup { Token }

// `title` is the first heading, if there is one.
pub type Edition {
  pub readonly text: Text,
  pub readonly title: Text?,
  pub readonly includes: List<Text>,
  pub readonly words: WordSet,
  pub readonly title_words: WordSet,
}

pub Edition is store.Row

pub fn Edition.new(text: Str) -> Edition {
  claim result.text == text

  script = markup.reparse(text)
  heading = script.tokens.find_where(token => token.in_heading)
  (start, end) = if heading is some(at) { (at, script.block_end(at)) } else { (0, 0) }
  Edition {
    text,
    title: heading.map(_ => script.excerpt(start, end)),
    includes: script.includes(),
    words: WordSet(script.tokens),
    title_words: WordSet(script.tokens[start..end]),
  }
}

// About how much room it takes in the store.
pub fn Edition.stored_bytes(self) -> Int {
  @text.size + (@title?.size else 0) + @words.spaced.size + @title_words.spaced.size
}

// Words with a space on each side, which take a fraction of a Set's memory.
pub type WordSet { spaced: Text }
pub WordSet is store.Row

fn WordSet.new(tokens: [Token]) -> WordSet {
  var seen = Set<Text>(), spaced = " "
  for token in tokens {
    if not token.is_word or seen.has(token.key) { continue }
    seen.add(token.key)
    spaced.add("{token.key} ")
  }

  WordSet { spaced }
}

pub fn WordSet.has(self, word: Str) -> Bool { @spaced.contains(" {word} ") }

// The words of a name or a query, in the form that a WordSet has them. A query has no marks.
pub fn words_of(text: Str) -> List<Text> {
  unmarked = text.replace("[", " ")
  markup.reparse(unmarked).tokens.filter(token => token.is_word).map(token => token.key)
}

expect Edition("Note\n\n# Our rates\nText\n\n## More").title == "Our rates"
expect Edition("# Our [quote]rates[/quote]").title == "Our rates"
expect Edition("Our RATES").words.has("rates") and not Edition("Our RATES").words.has("rate")
