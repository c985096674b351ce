// Gives each mention the id that its owner's decisions are saved under. No other file knows its
// form.
//
// A decision is about particular words in a particular place. So an id is made from the two names,
// the mention's block and the headings that it's under, and the decision lasts just as long as none
// of those is edited. In "p817403eccac8b4c01ecd-1", the letter is the block's kind, the hex digits
// are a digest of those words, and the number counts the tokens before the mention in its block.
//
// Any change to how an id is made, or to how src/markup.stet cuts a text into tokens, loses saved
// decisions unless src/upgrades.stet carries them over.
import codec
import sha256
import ./english
import ./markup { Script, Token }
import ./names { Name, Names }

// The ids of the mentions that start at these tokens, which are in order.
pub fn at_tokens(script: Script, starts: [Size], names: Names) -> List<Text> {
  claim result.size == starts.size

  names_digest = digest_of(names)
  var ids = List<Text>(), sections = List<Section>(), start = 0
  while ids.size < starts.size {
    (first, end) = (script.tokens[start], script.block_end(start))
    if first.in_heading {
      enter(edit sections, first.heading_level(), script.excerpt(start, end))
    }

    if starts[ids.size] < end {
      section = sections.last()?.digest else ""
      block = digest("{names_digest} {section} {script.excerpt(start, end)}")
      while starts.get(ids.size) is some(at) and at < end {
        ids.push("{kind_letter(first)}{block}-{at - start}")
      }
    }

    start = end
  }

  ids
}

fn kind_letter(first: Token) -> Str {
  if first.in_heading { "h" } else if first.in_item { "i" } else { "p" }
}

// Whether it's a mention's or a paragraph's id that starts with a kind, as all of these do.
pub fn has_a_kind(id: Str) -> Bool { id.get(0) is some('h' | 'i' | 'p') }

// A paragraph's id is the part that its mentions' ids have in common.
pub fn paragraph_of(mention_id: Str) -> Text { mention_id.cut('-').0 }

pub fn paragraphs_of(ids: [Text]) -> Set<Text> { Set.of(ids.map(it => paragraph_of(it))) }

// The id of the mention at the same token of another paragraph.
pub fn moved_to(mention_id: Str, paragraph: Str) -> Text {
  "{paragraph}{mention_id[paragraph_of(mention_id).size..]}"
}

// How many times each id is listed, since identical paragraphs share theirs.
pub fn tally(ids: [Text]) -> Map<Text, Int> {
  claim every id: Text { (result.get(id) else 0) == ids.count(it => it == id) }

  var counts = Map<Text, Int>()
  for id in ids { counts.increment(id) }
  counts
}

// `digest` is of its heading and all of the higher ones that it's under.
data Section { level: Int, digest: Text }

// A heading ends each open section that isn't a higher one, and opens its own.
fn enter(edit sections: List<Section>, level: Int, heading: Str) {
  while sections.last() is some(last) and last.level >= level { _ = sections.pop() }
  path = digest("{sections.last()?.digest else ""} {level} {heading}")
  sections.push(Section { level, digest: path })
}

// What the names add to each id.
pub fn digest_of(names: Names) -> Text {
  digest("{identity(names.old_name)}{identity(names.new_name)}")
}

// Decisions are saved under ids that are made from this, so a saved name's must never change.
fn identity(name: Name) -> Text {
  number = if name.is_plural() == english.looks_plural(name.full) { "" } else { "[other number]" }
  "[{name.full}][{name.abbreviation else ""}][{name.takes_the}]{number}"
}

pub fn digest(text: Str) -> Text { codec.hex(sha256.sha256(text)[..10]) }

expect paragraph_of("p0a-12") == "p0a" and moved_to("p0a-12", "h1b") == "h1b-12"
