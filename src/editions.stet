// A text that the public may read, with what lists and searches need to know about it.
import unicode
import server/store
import ./markup { is_word_char, Token }

// `title` is the first heading, if there is one.
pub type Edition {
  pub readonly text: Text,
  pub readonly title: Text?,
  pub readonly includes: List<Text>,
  pub readonly words: WordSet,
  pub readonly title_words: WordSet,
}

pub Edition is store.Row

pub fn Edition.new(text: Str) -> Edition {
  claim result.text == text

  script = markup.reparse(text)
  heading = script.tokens.find_where(token => token.in_heading)
  (start, end) = if heading is some(at) { (at, script.block_end(at)) } else { (0, 0) }
  Edition {
    text,
    title: heading.map(_ => script.excerpt(start, end)),
    includes: script.includes(),
    words: WordSet(script.tokens),
    title_words: WordSet(script.tokens[start..end]),
  }
}

// About how much room it takes in the store.
pub fn Edition.stored_bytes(self) -> Int {
  @text.size + (@title?.size else 0) + @words.spaced.size + @title_words.spaced.size
}

// Words with a space on each side, which take a fraction of a Set's memory.
pub type WordSet { spaced: Text }
pub WordSet is store.Row

fn WordSet.new(tokens: [Token]) -> WordSet {
  var seen = Set<Text>(), spaced = " "
  for token in tokens {
    if not token.is_word or seen.has(token.key) { continue }
    seen.add(token.key)
    spaced.add("{token.key} ")
  }

  WordSet { spaced }
}

pub fn WordSet.has(self, word: Str) -> Bool { @spaced.contains(" {word} ") }

// The words of a name or a query, in the form that a WordSet has them.
pub fn words_of(text: Str) -> List<Text> { each_word(text, token => token.key) }

// The same words, as they're written.
pub fn written_words(text: Str) -> List<Text> { each_word(text, token => token.text) }

// A query has no marks.
fn each_word(text: Str, form: fn(Token) -> Text) -> List<Text> {
  unmarked = text.replace("[", " ")
  markup.reparse(unmarked).tokens.filter(token => token.is_word).map(form)
}

// One way of writing an abbreviation, which counts only with just these capitals.
pub data Abbreviation { words: List<Text>, written: List<Text> }

pub fn Abbreviation.new(text: Str) -> Abbreviation {
  Abbreviation { words: words_of(text), written: written_words(text) }
}

// A WordSet has no capitals, so it only says which texts are worth reading.
pub fn Abbreviation.is_in(self, text: Str, words: WordSet) -> Bool {
  if not @words.all(word => words.has(word)) { return false }
  var start = 0
  while text[start..].find_bytes(@written[0]) is some(offset) {
    start += offset
    if not ends_with_word(text[..start]) and starts_with_words(text[start..], @written) {
      return true
    }

    start += @written[0].size
  }

  false
}

fn ends_with_word(text: Str) -> Bool {
  var is_word = false
  for char in text.last_bytes(4).chars { is_word = is_word_char(char) }
  is_word
}

fn starts_with_words(text: Str, words: [Text]) -> Bool {
  var rest = text
  for word in words {
    rest = unicode.split_prefix_where(rest, char => not is_word_char(char)).1
    rest = rest.strip_prefix(word) else return false
    if rest.decode_char(0) is some((next, _)) and is_word_char(next) { return false }
  }

  true
}

expect Edition("Note\n\n# Our rates\nText\n\n## More").title == "Our rates"
expect Edition("# Our [quote]rates[/quote]").title == "Our rates"
expect Edition("Our RATES").words.has("rates") and not Edition("Our RATES").words.has("rate")
