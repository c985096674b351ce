// Finds where each paragraph of a text is written. A heading or an item counts as a paragraph.
//
// A parsed block only knows its tokens. This goes by lines, so it also has the marks around them.
import unicode
import ./markup { Token }

pub type Kind = plain | heading | item

// The bytes from `start` up to `end`, which have no space around them. Its "# " or "- ", if it has
// one, is among those from `opening` up to `start`.
pub data Paragraph { kind: Kind, opening: Size, start: Size, end: Size }

// Returns them in order.
pub fn of(source: Str) -> List<Paragraph> {
  var found = List<Paragraph>(), kind = Kind.plain, opening: Size? = 0, line_start = 0
  for line in source.split('\n') {
    line_end = line_start + line.size
    var rest = unindented(line)
    if not rest.is_empty() and markup.block_prefix_size(rest) is some(size) {
      kind = if rest[0] == '#' { :heading } else { :item }
      opening = line_start
      rest = unindented(rest[size..])
    }

    if not rest.is_empty() {
      start = line_end - rest.size
      if opening.take() is some(at) {
        found.push(Paragraph { kind, opening: at, start, end: start })
      }

      found[found.size - 1].end = start + unicode.trim(rest).size
    }

    line_start = line_end + 1
    if kind is :heading or unindented(line).is_empty() {
      kind = :plain
      opening = line_start
    }
  }

  found
}

fn unindented(line: Str) -> Str { unicode.split_prefix_where(line, char => char.is_space()).1 }

// The one that has this token.
pub fn around(all: [Paragraph], token: Token) -> Paragraph { all[position(all, token)] }

fn position(all: [Paragraph], token: Token) -> Int {
  all.partition_point(paragraph => paragraph.end <= token.start)
}

pub fn Paragraph.text_in(self, source: Str) -> Str { source[@start..@end] }

pub fn Paragraph.tokens_in(self, tokens: [Token]) -> [Token] {
  from tokens

  rest = tokens[tokens.partition_point(token => token.start < @start)..]
  rest[..rest.partition_point(token => token.start < @end)]
}

// One copy of each paragraph, for its mentions to share.
pub type Texts { all: List<Paragraph>, texts: List<Frozen<Text>> }

pub fn Texts.new(source: Str) -> Texts {
  all = of(source)
  Texts { texts: all.map(it => Frozen.of(copy it.text_in(source))), all }
}

pub fn Texts.around(self, token: Token) -> Frozen<Text> { @texts[position(@all, token)] }
