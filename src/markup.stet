// Reads a document's text as tokens, each of which knows whether it's in a marked passage.
//
//     # A heading
//
//     A paragraph, with [quote]a quotation[/quote] and [history]a historical passage[/history].
//
//     - An item of a list
//
//     [include some-shared-text]
import unicode
import ./addresses
import ./passages { depth, has_no_marks, is_unmarked }
import ./splices { Splice }

pub type Zone = prose | quotation | history | include

// In "[Rates](/rates 'Our rates')", the address and its round brackets are the target, and the rest
// between those is the title. Only src/readings.stet makes a `hidden_title`.
pub type LinkPart = outside | target | title | hidden_title

// Which part of an address a token is, as src/addresses.stet finds them.
pub type AddressPart = outside | first | later

// A word, a web address, a punctuation mark or an include.
pub data Token {
  gap: Str,  // The spaces, marks, "#" and bullets between the previous token and this one.
  text: Str,
  start: Size,  // Where its text is in the source.
  key: Text,    // The text without differences of case or typography, for comparing.
  is_word: Bool,
  zone: Zone,
  in_heading: Bool,
  in_item: Bool,
  link_part: LinkPart,
  starts_block: Bool,  // A block is a heading, a paragraph or an item of a list.
  address_part: AddressPart = :outside,
}

pub fn Token.end(self) -> Int { @start + @text.size }

pub fn Token.in_link_target(self) -> Bool { @link_part is :target }

pub fn Token.in_link_title(self) -> Bool { @link_part is :title | :hidden_title }

// A sign for emphasis, or an invisible character, whose key is empty.
pub fn Token.is_emphasis(self) -> Bool { @key is "*" | "_" | "" }

// Whether it only says how the words look or where they lead, so that a reader doesn't see it.
pub fn Token.is_formatting(self) -> Bool {
  @is_emphasis() or @key is "[" | "]" or @link_part is :target | :hidden_title
}

pub fn Token.in_address(self) -> Bool { @in_link_target() or @address_part is not :outside }

pub spec fn is_marked(token: Token) -> Bool { token.zone is :quotation | :history }

// Where the gap before this token starts.
pub spec fn gap_start(tokens: [Token], at: Int) -> Int {
  if 0 < at <= tokens.size { tokens[at - 1].start + tokens[at - 1].text.size } else { 0 }
}

// The tokens are in order, and each has the source's own bytes for its gap and its text.
pub spec fn are_cut_from(tokens: [Token], source: [u8]) -> Bool {
  (every at, token in tokens {
    token.text.size > 0
      and gap_start(tokens, at) <= token.start <= source.size - token.text.size
      and token.gap == source[gap_start(tokens, at)..token.start]
      and token.text == source[token.start..token.start + token.text.size]
  })
    and every later in 0..tokens.size {
      every at in 0..later {
        tokens[at].start + tokens[at].text.size <= tokens[later].start
      }
    }
}

// A token is marked just if it's in a marked passage. No passage is empty, so one can be in a gap
// only if a marked token is next to it.
pub spec fn know_the_marks(tokens: [Token], source: [u8]) -> Bool {
  every at, token in tokens {
    if is_marked(token) {
      depth(source, token.start) > 0
    } else {
      is_unmarked(source, token.start, token.start + token.text.size)
        and (at == 0
          or is_marked(tokens[at - 1])
          or is_unmarked(source, gap_start(tokens, at), token.start))
    }
  }
}

// The gaps and texts of the tokens, followed by `tail`, are the whole source.
pub type Script {
  pub readonly source: Str,
  pub readonly tokens: List<Token>,
  pub readonly tail: Str,
}
  claim are_cut_from(@tokens, @source)
  claim gap_start(@tokens, @tokens.size) <= @source.size
    and @tail == @source.bytes[gap_start(@tokens, @tokens.size)..]
  claim know_the_marks(@tokens, @source)
  claim every at in 0..@source.size + 1 { depth(@source, at) >= 0 }

pub table Fault     | advice: Literal {
  unopened          | "this closing mark doesn't match the last one that was opened"
  unclosed          | "this mark is never closed"
  empty             | "this marked passage is empty"
  misplaced_include | "an include has to be a paragraph of its own, outside any marked passage"
}

pub data Malformed { line: Int, fault: Fault }

pub fn parse(source: Str) -> Script {
  claim if succeeds { result.source == source }

  var reader = Reader { source }
  while reader.at < source.size { reader.step() }

  if reader.open.last() is some(mark) { fail Malformed { line: mark.line, fault: :unclosed } }
  Script { source, tokens: with_addresses(take reader.tokens), tail: source[reader.gap_start..] }
}

fn with_addresses(take tokens: List<Token>) -> List<Token> {
  claim result.size == (old tokens).size and every at, token in result {
    identical(token, Token { ..(old tokens)[at], address_part: token.address_part })
  }

  for Span { start, end } in addresses.spans(tokens) {
    for at in start..end {
      tokens[at].address_part = if at == start { :first } else { :later }
    }
  }

  tokens
}

// Parses text that was checked before it was saved.
pub fn reparse(source: Str) -> Script {
  claim result.source == source

  parse(source) catch _ { panic("saved text is well formed") }
}

// Puts `text` in place of the tokens from `start` up to `end`, none of which is marked.
pub fn Script.splice(self, start: Size, end: Size, text: Str) -> Splice {
  proved require start < end <= @tokens.size
    and every at in start..end { not is_marked(@tokens[at]) }
  claim result.start == @tokens[start].start
    and result.end == gap_start(@tokens, end)
    and result.text == text
  claim result.start <= result.end <= @source.size
    and is_unmarked(@source, result.start, result.end)

  Splice { start: @tokens[start].start, end: @tokens[end - 1].end(), text }
}

pub spec fn spare_the_marks(changes: [Splice], source: [u8]) -> Bool {
  splices.are_in_order(changes, source.size)
    and every change in changes { is_unmarked(source, change.start, change.end) }
}

pub proof fn passages_survive(script: Script, changes: [Splice], passage: [u8], start: Int) {
  require spare_the_marks(changes, script.source),
    passages.is_passage(passage),
    appears_at(script.source, passage, start)
  claim appears_at(
    splices.spliced(script.source, script.source.size, changes),
    passage,
    splices.moved(changes, start),
  )

  passages.passage_is_marked(script.source, passage, start)
  prove every change in changes { change.end <= start or start + passage.size <= change.start } by {
    prove depth(script.source, change.start) == 0 and depth(script.source, start + 1) > 0
  }

  splices.the_rest_stays(script.source, script.source.size, changes, start, start + passage.size)
}

pub proof fn passages_are_contained(script: Script, changes: [Splice], passage: [u8]) {
  require spare_the_marks(changes, script.source),
    passages.is_passage(passage),
    script.source.bytes.contains(passage)
  claim splices.spliced(script.source, script.source.size, changes).contains(passage)

  spec after = splices.spliced(script.source, script.source.size, changes)
  prove every at in 0..script.source.size + 1 {
    if appears_at(script.source, passage, at) { after.contains(passage) }
  } by {
    passages_survive(script, changes, passage, at)
  }
}

pub data Span { start: Size, end: Size }

// Whether each position that's inside a passage is inside a span, which doesn't end before that
// does.
pub spec fn cover_the_marks(spans: [Span], source: [u8]) -> Bool {
  (every span in spans {
    span.start < span.end <= source.size
      and (span.end == source.size or depth(source, span.end) == 0)
  })
    and every at in 0..source.size {
      if depth(source, at) > 0 {
        any span in spans { span.start < at < span.end }
      }
    }
}

// The bytes of each marked passage that isn't inside another, with its marks.
pub fn Script.marked_spans(self) -> List<Span> {
  claim cover_the_marks(result, @source)

  source = @source.bytes
  var spans = List<Span>(), open = 0
  for at, byte in source {
    invariant open == depth(source, at)
    invariant if open > 0 {
      spans.last() is some(last) and last.start < at and last.end == source.size
    }

    // Each marked position so far is inside a span.
    invariant every done in 0..at {
      if depth(source, done) > 0 {
        any span in spans { span.start < done < span.end }
      }
    }

    if byte == '[' and passage_mark(source[at + 1..]) is not none {
      if open == 0 { spans.push(Span { start: at, end: source.size }) }
      open += 1
    } else if byte == ']' and ends_closing_mark(source, at + 1) {
      open -= 1
      if open == 0 { spans[spans.size - 1].end = at + 1 }
    }
  }

  spans
}

fn ends_closing_mark(text: [u8], end: Size) -> Bool {
  claim result
    == (passages.closing_size(text, end - 8) == 8 or passages.closing_size(text, end - 10) == 10)

  text[..end].ends_with("[/quote]") or text[..end].ends_with("[/history]")
}

// Returns this text, ended so that no space after it can make its last word the start of an
// include.
pub fn sealed(text: Str) -> Text {
  if text.ends_with(include_prefix.trim_end()) { "{text}\n" } else { text }
}

pub fn Token.follows_space(self) -> Bool {
  for char in @gap.chars {
    if char.is_space() { return true }
  }

  false
}

// How many "#" the heading that starts with this token has.
pub fn Token.heading_level(self) -> Int { (@gap.cut_last('\n').1 else @gap).count("#") }

// The slug of the shared text that this token includes.
pub fn Token.included(self) -> Str? {
  if @zone is :include { @text.trim_prefix(include_prefix).trim_suffix("]") } else { none }
}

pub fn Script.includes(self) -> List<Text> {
  @tokens.filter_map(token => token.included().map(slug => copy slug))
}

// The tokens from `start` up to `end` as one line, without marks.
pub fn Script.excerpt(self, start: Int, end: Int) -> Text {
  var text = ""
  for at in start..end {
    if at > start and @tokens[at].follows_space() { text.add(" ") }
    text.add(@tokens[at].text)
  }

  text
}

// The position after the last token of the block that this token is in.
pub fn Script.block_end(self, at: Int) -> Int {
  var end = at + 1
  while end < @tokens.size and not @tokens[end].starts_block { end += 1 }
  end
}

const include_prefix = "[include "

data OpenMark { zone: Zone, line: Int, tokens_before: Int }

type Reader {
  source: Str,
  at: Int = 0,
  gap_start: Int = 0,
  line: Int = 1,
  line_is_blank: Bool = true,
  in_heading: Bool = false,
  in_item: Bool = false,
  starts_block: Bool = true,
  link_target_end: Int = 0,
  titled_link_end: Int = 0,  // The position after the ")" of the last link that had a title.
  open: List<OpenMark> = [],
  tokens: List<Token> = [],
}
  claim 0 <= @gap_start <= @at <= @source.size and @gap_start == gap_start(@tokens, @tokens.size)
  claim are_cut_from(@tokens, @source)
  claim know_the_marks(@tokens, @source)
  claim passages.splits_no_closing_mark(@source, @at) and depth(@source, @at) == @open.size
  claim every at in 0..@at + 1 { depth(@source, at) >= 0 }
  claim every mark in @open {
    mark.zone is :quotation | :history
      and 0 <= mark.tokens_before <= @tokens.size
      and (mark.tokens_before == @tokens.size or is_marked(@tokens[@tokens.size - 1]))
  }
  claim if @open.is_empty() and @tokens.last() is some(last) and not is_marked(last) {
    is_unmarked(@source, @gap_start, @at)
  }

fn Reader.step(edit self) {
  claim @source == old @source

  rest = @source[@at..]
  (char, size) = first_char(rest)
  if char.is_space() {
    if char == '\n' { @end_line() }
    @skip(size)
    return
  }

  is_first_on_line = replace(edit @line_is_blank, false)
  if is_first_on_line and block_prefix_size(rest) is some(prefix_size) {
    @in_heading = char == '#'
    @in_item = not @in_heading
    @starts_block = true
    @skip(prefix_size)
  } else if rest.starts_with(include_prefix) {
    @read_include(is_first_on_line)
  } else if rest.starts_with("[/") {
    @close_passage()
  } else if char == '[' and passage_mark(rest[1..]) is some((zone, name_size)) {
    proof passages.pass_opening_mark(@source, @at, @at + 1 + name_size)
    @open.push(OpenMark { zone, line: @line, tokens_before: @tokens.size })
    @at += 1 + name_size
  } else if is_word_char(char) {
    @add_token(web_token_size(rest) else word_size(rest), is_word: true, zone: @zone())
  } else {
    @add_token(size, is_word: false, zone: @zone())
  }
}

fn Reader.skip(edit self, size: Int) {
  proved require 0 <= size <= @source.size - @at and has_no_marks(@source, @at, @at + size)

  @at += size
}

fn Reader.zone(self) -> Zone { @open.first()?.zone else :prose }

fn Reader.end_line(edit self) {
  if @line_is_blank or @in_heading { @starts_block = true }
  if @line_is_blank { @in_item = false }
  @line += 1
  @line_is_blank = true
  @in_heading = false
}

// An unknown closing mark is refused too, since a misspelled pair would protect nothing.
fn Reader.close_passage(edit self) {
  proved require appears_at(@source, "[/", @at)

  unopened = Malformed { line: @line, fault: :unopened }
  (zone, name_size) = passage_mark(@source[@at + 2..]) else fail unopened
  mark = copy @open.last() else fail unopened
  if mark.zone != zone { fail unopened }
  if mark.tokens_before == @tokens.size { fail Malformed { line: @line, fault: :empty } }
  proof passages.pass_closing_mark(@source, @at, @at + 2 + name_size)
  _ = @open.pop()
  @at += 2 + name_size
}

// An include stands alone so that no name or sentence can run from a page into its shared text.
fn Reader.read_include(edit self, is_first_on_line: Bool) {
  proved require appears_at(@source, "[include ", @at)

  (line, later_lines) = @source[@at..].cut('\n')
  directive = line.trim_end()
  ends_block = (later_lines else "").cut('\n').0.is_blank()
  is_whole_line = is_first_on_line and directive.find(']') == directive.size - 1
  has_mark = any at in @at..@at + directive.size { starts_mark(@source, at) }
  if has_mark or not (is_whole_line and @starts_block and ends_block and @open.is_empty()) {
    fail Malformed { line: @line, fault: :misplaced_include }
  }

  @add_token(directive.size, is_word: false, zone: :include)
}

fn Reader.add_token(edit self, size: Int, is_word: Bool, zone: Zone) {
  require size > 0
  proved require size <= @source.size - @at and has_no_marks(@source, @at, @at + size)
  proved require (zone is :quotation | :history) == (@open.size > 0)

  proof passages.pass_plain_bytes(@source, @at, @at + size)
  text = @source[@at..@at + size]
  if @starts_link_target(text) {
    (target_size, titled_size) = link_sizes(@source[@at..], @in_heading)
    @link_target_end = @at + target_size
    if titled_size is some(whole) { @titled_link_end = @at + whole }
  }

  @tokens.push(Token {
    gap: @source[@gap_start..@at],
    text,
    start: @at,
    key: key_of(text),
    is_word,
    zone,
    in_heading: @in_heading,
    in_item: @in_item,
    link_part: @link_part(),
    starts_block: @starts_block,
  })

  @at += size
  @gap_start = @at
  @starts_block = false
}

// That of the next token.
fn Reader.link_part(self) -> LinkPart {
  if @at < @link_target_end or @at + 1 == @titled_link_end { return :target }
  if @at < @titled_link_end { :title } else { :outside }
}

// Whether the next token, which has this text, is the "(" after a link's words.
fn Reader.starts_link_target(self, text: Str) -> Bool {
  text == "(" and @at == @gap_start and @at >= @link_target_end and @tokens.last()?.text == "]"
}

const angle_ends = ascii_set("<>\n")

// A target runs from its "(" to the ")" that closes it. A space inside its address ends it sooner,
// unless the address is between "<" and ">". This returns its size, and if a title follows that
// space, the size up to the ")" after the title.
fn link_sizes(text: Str, in_heading: Bool) -> (Int, Int?) {
  var size = text.skip(1, " "), open = 1
  if text.get(size) == '<' and text[size + 1..].find_in(angle_ends) is some(inner) {
    if text[size + 1 + inner] == '>' { size += inner + 2 }
  }

  for char in text[size..].chars {
    if open == 0 or char.is_space() { break }
    if char == '(' { open += 1 } else if char == ')' { open -= 1 }
    size += char.utf8_size()
  }

  if open == 0 { return (size, none) }
  if title_size(text[size..]) is some(title) and is_one_block(text[..size + title], in_heading) {
    return (size, size + title)
  }

  closing = text.skip(size, " ")
  if text.get(closing) == '"' { return (size, none) }
  if text.get(closing) == ')' { return (closing + 1, none) }

  // A bracket with a space after it, and then several words, is more likely an aside.
  (if text.starts_with("( ") { 1 } else { size }, none)
}

const spaces = ascii_set(" \t\r\n")

// A title is between quotation marks or brackets. This counts the spaces around it and the link's
// ")" too. It gives up at the next link.
fn title_size(text: [u8]) -> Int? {
  start = text.skip(0, spaces)
  closer: u8 = match try text.get(start) {
    '"' | '\'' => text[start]
    '(' => ')'
    else => return none
  }

  var at = start + 1
  while at < text.size and not text[at..].starts_with("](") {
    if text[at] == closer {
      end = text.skip(at + 1, spaces)
      if text.get(end) == ')' { return end + 1 }
    }

    at += if text[at] == '\\' and text.get(at + 1) == closer { 2 } else { 1 }
  }

  none
}

// Whether a block that this text starts in goes on to the end of it.
fn is_one_block(text: Str, in_heading: Bool) -> Bool {
  text.lines()[1..].all(line => {
    words = unicode.split_prefix_where(line, char => char.is_space()).1
    not (in_heading or words.is_empty() or block_prefix_size(words) is not none)
  })
}

spec fn has_no_bracket(text: [u8], start: Int, end: Int) -> Bool {
  0 <= start <= end <= text.size and every at in start..end { text[at] != '[' }
}

fn first_char(text: Str) -> (Char, Int) {
  claim has_no_bracket(text, 1, result.1) and (result.0 == '[') == (text[0] == '[')

  text.decode_char(0) else panic("the text isn't empty")
}

// The size of a heading's "## " or a bullet's "- ".
pub fn block_prefix_size(line: Str) -> Int? {
  claim if result is some(size) { has_no_bracket(line, 0, size) }

  size = if line[0] is '-' | '*' { 1 } else { line.skip(0, "#") }
  if size > 0 and line.get(size) is some(' ') { size + 1 } else { none }
}

// The zone and the size of the name that follows a mark's "[" or "[/".
fn passage_mark(text: [u8]) -> (Zone, Int)? {
  if text.starts_with("quote]") { return (:quotation, "quote]".size) }
  if text.starts_with("history]") { (:history, "history]".size) } else { none }
}

fn starts_mark(text: [u8], at: Int) -> Bool {
  claim result or has_no_marks(text, at, at + 1)

  text[at..].starts_with("[/") or (text[at] == '[' and passage_mark(text[at + 1..]) is not none)
}

const address_bytes = ascii_set_where(c => c is '!'..='~' and c is not '[' | ']' | ')' | '"' | '>')

pub fn starts_web_address(text: Str) -> Bool {
  text.starts_with("http://") or text.starts_with("https://") or text.starts_with("www.")
}

// A web address is one token, as far as its first unusual character.
//
// This only decides where that token ends. src/addresses.stet finds the whole address, and would do
// so without it. It has to stay all the same, because saved data depends on how a text is cut into
// tokens: a mention's id counts the tokens before it, and an edition lists its words for searching.
fn web_token_size(text: Str) -> Int? {
  claim if result is some(size) { has_no_bracket(text, 0, size) }

  if not starts_web_address(text) { return none }
  text[..text.skip(0, address_bytes)].trim_chars(ascii_set(".,;:!?")).size
}

fn word_size(text: Str) -> Int {
  claim has_no_bracket(text, 0, result)

  unicode.split_prefix_where(text, char => is_word_char(char) or is_invisible(char)).0.size
}

pub fn is_word_char(char: Char) -> Bool {
  if Int(char) < 128 { return char is 'a'..='z' | 'A'..='Z' | '0'..='9' }
  unicode.is_letter(char)
    or unicode.is_digit(char)
    or unicode.category(char) is :nonspacing_mark | :spacing_mark
}

// Such as a soft hyphen, which a word processor may leave inside a word.
fn is_invisible(char: Char) -> Bool { Int(char) >= 128 and unicode.is_default_ignorable(char) }

fn key_of(text: Str) -> Text {
  if text.is_ascii() { return text.lower_ascii() }
  if text is "‘" | "’" { return "'" }
  if text is "“" | "”" { return "\"" }
  if text is "\u{2010}" | "\u{2011}" { return "-" }
  var visible = ""
  for char in text.chars {
    if not is_invisible(char) { visible.push_char(char) }
  }

  unicode.name_key(visible)
}
