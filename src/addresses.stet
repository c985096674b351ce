// Guesses where a text has web addresses, paths, file names and email addresses. README.md gives
// the rule and its limit.
import ./markup { Span, Token }
import ./surroundings { is_attached }

// The tokens of each, apart from links' targets, which the parser knows for sure.
pub fn spans(tokens: [Token]) -> List<Span> {
  var found = List<Span>(), start = 0, is_address = false, follows_word = false
  for at, token in tokens {
    is_apart = not is_attached(tokens, at) or token.key is "|" | "—" | "<"
    if is_apart { follows_word = false }
    is_edge = is_edge_of_run(token, is_address)
    if is_apart or is_edge or (not is_address and is_web_address(token)) {
      if is_address { found.push(trimmed(tokens, start, at)) }
      start = if is_edge { at + 1 } else { at }
      is_address = false
    }

    if not is_edge and is_sign(tokens, at, is_first: at == start, follows_word) {
      is_address = true
    }

    if token.is_word { follows_word = true }
  }

  if is_address { found.push(trimmed(tokens, start, tokens.size)) }
  found
}

// A square bracket may be in an address's query, but before that it's more likely a link's.
fn is_edge_of_run(token: Token, is_address: Bool) -> Bool {
  if token.is_word { return token.in_link_target() }
  token.in_link_target()
    or token.key is "\"" | "<" | ">" | "|" | "—"
    or (token.key is "[" | "]" and not is_address)
}

// The parser makes one word of the start of an address like "https://example.org/rates", for the
// reason that `markup.web_token_size` gives. The address may go on past that word.
fn is_web_address(token: Token) -> Bool { token.is_word and markup.starts_web_address(token.text) }

// Whether this token shows that its run of characters is an address.
fn is_sign(tokens: [Token], at: Size, is_first: Bool, follows_word: Bool) -> Bool {
  if tokens[at].is_word { return is_web_address(tokens[at]) }
  if not is_attached(tokens, at + 1) { return false }
  (last_key, next) = (if is_first { "" } else { tokens[at - 1].key[..] }, tokens[at + 1])
  starts_path = not follows_word or last_key is ":" | "="
  match tokens[at].key {
    "/" => starts_path
    "\\" => starts_path and next.is_word
    "@" => not is_first and next.is_word
    "." => not is_first and last_key != "." and is_extension(next.text)
    else => false
  }
}

// Such as "pdf" or "UK", but not the "It" that starts a sentence.
fn is_extension(word: [u8]) -> Bool {
  [first, second, ..] = word else return false
  (first is 'a'..='z' and second is 'a'..='z') or (first is 'A'..='Z' and second is 'A'..='Z')
}

// Leaves out the punctuation around it, and a possessive.
fn trimmed(tokens: [Token], start: Size, end: Size) -> Span {
  var first = start, last = end
  while first < last and is_punctuation(tokens[first]) { first += 1 }
  while first < last {
    is_possessive = last - first > 2 and surroundings.is_possessive(tokens, last - 2)
    if not (is_possessive or is_punctuation(tokens[last - 1])) { break }
    last -= 1
  }

  Span { start: first, end: last }
}

fn is_punctuation(token: Token) -> Bool { not token.is_word and token.key is not "/" | "\\" }
