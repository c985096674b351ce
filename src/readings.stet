// A link's title isn't a part of the sentence that the link is in. So the words outside titles are
// read as if there were none, and only a title's own words are read with all of the text.
import ./markup { Token }
import ./surroundings { Place }

// A token has the same position in each reading of its text.
pub data Reading { tokens: [Token], places: [Place] }

// The last two are empty if the text has no titles.
pub type Readings {
  pub readonly tokens: [Token],
  places: List<Place>,
  untitled: List<Token>,
  untitled_places: List<Place>,
}

pub fn Readings.new(tokens: [Token]) -> Readings {
  claim identical(result.tokens, tokens)

  untitled = if tokens.any(token => token.in_link_title()) {
    with_titles_hidden(tokens)
  } else {
    []
  }

  Readings {
    tokens,
    places: surroundings.places(tokens),
    untitled_places: surroundings.places(untitled),
    untitled,
  }
}

pub fn Readings.has_titles(self) -> Bool { not @untitled.is_empty() }

pub fn Readings.whole(self) -> Reading { Reading { tokens: @tokens, places: @places } }

pub fn Readings.without_titles(self) -> Reading {
  if @has_titles() { Reading { tokens: @untitled, places: @untitled_places } } else { @whole() }
}

// The one to use for the words that start at this token.
pub fn Readings.of(self, at: Size) -> Reading {
  if @tokens[at].in_link_title() { @whole() } else { @without_titles() }
}

// A hidden title keeps its tokens, so that the others keep their positions. But it has no words and
// no spaces, and is looked past as formatting is.
fn with_titles_hidden(tokens: [Token]) -> List<Token> {
  List.filled_by(tokens.size, at => {
    token = tokens[at]
    if token.link_part is :title {
      Token { ..token, gap: "", key: "", is_word: false, link_part: :hidden_title }
    } else if at > 0 and tokens[at - 1].link_part is :title {
      Token { ..token, gap: "" }
    } else {
      copy token
    }
  })
}
