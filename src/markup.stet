// Reads a document's text as tokens, each of which knows whether it's in a marked passage.
//
//     # A heading
//
//     A paragraph, with [quote]a quotation[/quote] and [history]a historical passage[/history].
//
//     - An item of a list
//
//     [include some-shared-text]
import unicode

pub type Zone = prose | quotation | history | include

// A word, a web address, a punctuation mark or an include.
pub data Token {
  gap: Str,  // The spaces, marks, "#" and bullets between the previous token and this one.
  text: Str,
  key: Text,  // The text without differences of case or typography, for comparing.
  is_word: Bool,
  zone: Zone,
  in_heading: Bool,
  in_item: Bool,
  starts_block: Bool,  // A block is a heading, a paragraph or an item of a list.
}

// The gaps and texts of the tokens, followed by `tail`, are the whole source. No marked passage is
// empty, so a gap can have a mark in it only if a marked token is next to it.
pub data Script { tokens: List<Token>, tail: Str }

pub table Fault     | advice: Literal {
  unopened          | "this closing mark doesn't match the last one that was opened"
  unclosed          | "this mark is never closed"
  empty             | "this marked passage is empty"
  misplaced_include | "an include has to be a paragraph of its own, outside any marked passage"
}

pub data Malformed { line: Int, fault: Fault }

pub fn parse(source: Str) -> Script {
  var reader = Reader { source }
  while reader.at < source.size { reader.step() }
  if reader.open.last() is some(mark) { fail Malformed { line: mark.line, fault: :unclosed } }
  Script { tokens: take reader.tokens, tail: source[reader.gap_start..] }
}

// Parses text that was checked before it was saved.
pub fn reparse(source: Str) -> Script {
  parse(source) catch _ { panic("saved text is well formed") }
}

// Returns this text, ended so that no space after it can make its last word the start of an
// include.
pub fn sealed(text: Str) -> Text {
  if text.ends_with(include_prefix.trim_end()) { "{text}\n" } else { text }
}

pub fn Token.follows_space(self) -> Bool {
  for char in @gap.chars {
    if char.is_space() { return true }
  }

  false
}

// The slug of the shared text that this token includes.
pub fn Token.included(self) -> Str? {
  if @zone is :include { @text.trim_prefix(include_prefix).trim_suffix("]") } else { none }
}

pub fn Script.includes(self) -> List<Text> {
  @tokens.filter_map(token => token.included().map(slug => copy slug))
}

// The tokens from `start` up to `end` as one line, without marks.
pub fn Script.excerpt(self, start: Int, end: Int) -> Text {
  var text = ""
  for at in start..end {
    if at > start and @tokens[at].follows_space() { text.add(" ") }
    text.add(@tokens[at].text)
  }

  text
}

// The position after the last token of the block that this token is in.
pub fn Script.block_end(self, at: Int) -> Int {
  var end = at + 1
  while end < @tokens.size and not @tokens[end].starts_block { end += 1 }
  end
}

const include_prefix = "[include "
const passage_marks: List<(Text, Zone)> = [("quote]", :quotation), ("history]", :history)]

data OpenMark { zone: Zone, line: Int, tokens_before: Int }

type Reader {
  source: Str,
  at: Int = 0,
  gap_start: Int = 0,
  line: Int = 1,
  line_is_blank: Bool = true,
  in_heading: Bool = false,
  in_item: Bool = false,
  starts_block: Bool = true,
  open: List<OpenMark> = [],
  tokens: List<Token> = [],
}

fn Reader.step(edit self) {
  rest = @source[@at..]
  (char, size) = first_char(rest)
  if char.is_space() {
    if char == '\n' { @end_line() }
    @at += size
    return
  }

  is_first_on_line = replace(edit @line_is_blank, false)
  if is_first_on_line and block_prefix_size(rest) is some(prefix_size) {
    @in_heading = char == '#'
    @in_item = not @in_heading
    @starts_block = true
    @at += prefix_size
  } else if rest.starts_with(include_prefix) {
    @read_include(is_first_on_line)
  } else if rest.starts_with("[/") {
    @close_passage()
  } else if char == '[' and passage_mark(rest[1..]) is some((zone, name_size)) {
    @open.push(OpenMark { zone, line: @line, tokens_before: @tokens.size })
    @at += 1 + name_size
  } else if is_word_char(char) {
    @add_token(address_size(rest) else word_size(rest), is_word: true, zone: @zone())
  } else {
    @add_token(size, is_word: false, zone: @zone())
  }
}

fn Reader.zone(self) -> Zone { @open.first()?.zone else :prose }

fn Reader.end_line(edit self) {
  if @line_is_blank or @in_heading { @starts_block = true }
  if @line_is_blank { @in_item = false }
  @line += 1
  @line_is_blank = true
  @in_heading = false
}

// An unknown closing mark is refused too, since a misspelled pair would protect nothing.
fn Reader.close_passage(edit self) {
  unopened = Malformed { line: @line, fault: :unopened }
  (zone, name_size) = passage_mark(@source[@at + 2..]) else fail unopened
  mark = @open.pop() else fail unopened
  if mark.zone != zone { fail unopened }
  if mark.tokens_before == @tokens.size { fail Malformed { line: @line, fault: :empty } }
  @at += 2 + name_size
}

// An include stands alone so that no name or sentence can run from a page into its shared text.
fn Reader.read_include(edit self, is_first_on_line: Bool) {
  (line, later_lines) = @source[@at..].cut('\n')
  directive = line.trim_end()
  ends_block = (later_lines else "").cut('\n').0.is_blank()
  is_whole_line = is_first_on_line and directive.find(']') == directive.size - 1
  if not (is_whole_line and @starts_block and ends_block and @open.is_empty()) {
    fail Malformed { line: @line, fault: :misplaced_include }
  }

  @add_token(directive.size, is_word: false, zone: :include)
}

fn Reader.add_token(edit self, size: Int, is_word: Bool, zone: Zone) {
  text = @source[@at..@at + size]
  @tokens.push(Token {
    gap: @source[@gap_start..@at],
    text,
    key: key_of(text),
    is_word,
    zone,
    in_heading: @in_heading,
    in_item: @in_item,
    starts_block: @starts_block,
  })

  @at += size
  @gap_start = @at
  @starts_block = false
}

fn first_char(text: Str) -> (Char, Int) { text.decode_char(0) else panic("the text isn't empty") }

// The size of a heading's "## " or a bullet's "- ".
fn block_prefix_size(line: Str) -> Int? {
  size = if line[0] is '-' | '*' { 1 } else { line.skip(0, "#") }
  if size > 0 and line.get(size) is some(' ') { size + 1 } else { none }
}

fn passage_mark(text: Str) -> (Zone, Int)? {
  (name, zone) = try passage_marks.first_where(mark => text.starts_with(mark.0))
  (zone, name.size)
}

const address_bytes = ascii_set_where(c => c is '!'..='~' and c is not '[' | ']' | ')' | '"' | '>')

// A web address is one token, so a name inside it is never found.
fn address_size(text: Str) -> Int? {
  if not (text.starts_with("http://") or text.starts_with("https://") or text.starts_with("www.")) {
    return none
  }

  text[..text.skip(0, address_bytes)].trim_chars(ascii_set(".,;:!?")).size
}

fn word_size(text: Str) -> Int {
  unicode.split_prefix_where(text, char => is_word_char(char) or is_invisible(char)).0.size
}

fn is_word_char(char: Char) -> Bool {
  if Int(char) < 128 { return char is 'a'..='z' | 'A'..='Z' | '0'..='9' }
  unicode.is_letter(char)
    or unicode.is_digit(char)
    or unicode.category(char) is :nonspacing_mark | :spacing_mark
}

// Such as a soft hyphen, which a word processor may leave inside a word.
fn is_invisible(char: Char) -> Bool { Int(char) >= 128 and unicode.is_default_ignorable(char) }

fn key_of(text: Str) -> Text {
  if text.is_ascii() { return text.lower_ascii() }
  if text is "‘" | "’" { return "'" }
  if text is "“" | "”" { return "\"" }
  if text is "\u{2010}" | "\u{2011}" { return "-" }
  var visible = ""
  for char in text.chars {
    if not is_invisible(char) { visible.push_char(char) }
  }

  unicode.name_key(visible)
}
