// Names and texts that several modules' tests use.
import random
import ./names { Name, Names }

pub fn benefit_names() -> Names {
  Names {
    old_name: Name { full: "Child Benefit", abbreviation: "CB" },
    new_name: Name { full: "Early Years Support", abbreviation: "EYS" },
    protected_names: ["Child Benefit Act", "Scottish Child Benefit", "Schedule A"],
  }
}

pub fn plain_names(old_name: Str, new_name: Str) -> Names {
  Names { old_name: Name { full: old_name }, new_name: Name { full: new_name } }
}

// Texts that are made of these often have mentions next to marks, articles and protected names.
pub table Scrap | source: Str {
  name          | "Child Benefit"
  lowercase     | "child benefit"
  plural        | "Child Benefits"
  short_plural  | "CBs"
  first_word    | "Child"
  last_word     | "Benefit"
  abbreviation  | "CB"
  new_name      | "Early Years Support"
  act           | "Act"
  scottish      | "Scottish"
  schedule      | "Schedule"
  article       | "a"
  label         | "A"
  the           | "the"
  stop          | "."
  possessive    | "Child Benefit's"
  bare_plural   | "CBs'"
  bracket       | "("
  emphasis      | "*"
  paragraph     | "\n\n"
  heading       | "\n# "
}

pub type Marking = none_at_all | quoted | historical
pub data Stretch { scraps: List<Scrap>, marking: Marking }

pub fn text_of(stretches: [Stretch]) -> Text {
  var text = ""
  for stretch in stretches {
    words = stretch.scraps.map(scrap => scrap.source).join(" ")

    // The service refuses a passage that has only spaces, "#" and bullets, so none is made.
    has_token = stretch.scraps.any(scrap => scrap is not :paragraph | :heading | :emphasis)
    text.add(match stretch.marking {
      :quoted if has_token => "[quote]{words}[/quote] "
      :historical if has_token => "[history]{words}[/history] "
      else => "{words} "
    })
  }

  text
}

// Finds the marked passages of such a text by plain searching, without the service's parser.
pub fn marked_passages(text: Str) -> List<Text> {
  text.split('[')
    .filter(part => part.starts_with("quote]") or part.starts_with("history]"))
    .map(part => copy part)
}

pub table Format | opening: Str | closing: Str {
  italic         | "*"          | "*"
  bold           | "**"         | "**"
  underscored    | "_"          | "_"
  invisible      | "\u{200b}"   | ""
  link           | "["          | "](/child/act-office)"
  web_link       | "["          | "](https://example.org/a)"
  titled_link    | "["          | `](/a "Since 2019. Ask Ann's (new) Office")`
  other_title    | "["          | "](https://example.org/a 'Act')"
}

pub fn Format.is_link(self) -> Bool { @opening == "[" }

// What may follow a link's address. Some have a mention or a locked word of their own.
pub table Title | source: Str {
  plain         | ` "Claim form"`
  single        | " 'Scotland's page'"
  bracketed     | " (Act)"
  empty         | ` ""`
  spaced        | `  "About" `
  wrapped       | "\n\"About\n> this\""
  dated         | ` "Done. In 2019 it was formerly"`
  unpaired      | ` "A 2\") photo ( [or 'so"`
  with_address  | " 'See www.example.org'"
  with_new_name | ` "Early Years Support"`
  with_old_name | ` "Child Benefit"`
  with_mentions | ` "Make a Child Benefit claim, or two CBs' claims"`
  protected     | ` "Child Benefit Act"`
  marked        | ` "[quote]Yes[/quote]"`
}

// The sentence with this format around each run of its words in turn, and last around every word.
// A "|" shows where else a format may begin or end, and is left out.
pub fn formattings(sentence: Str, format: Format) -> List<Text> {
  pieces = sentence.replace(" ", "| ").split('|').map(piece => copy piece)
  var texts = List<Text>()
  for start in 0..pieces.size {
    for end in start + 1..=pieces.size {
      run = wrapped(pieces[start..end].join(""), format)
      texts.push("{pieces[..start].join("")}{run}{pieces[end..].join("")}")
    }
  }

  texts + [pieces.map(piece => wrapped(piece, format)).join("")]
}

fn wrapped(words: Str, format: Format) -> Text {
  space = if words.starts_with(" ") { " " } else { "" }
  "{space}{format.opening}{words.trim_start()}{format.closing}"
}

pub fn pick<T: Copy>(edit rng: random.Rng, choices: [T]) -> T { choices[rng.below(choices.size)] }
