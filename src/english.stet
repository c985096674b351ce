// What the service knows about English words. Where that isn't enough, a page's owner decides.
import unicode
import ./markup { Token }

fn word_set(words: Str) -> Set<Text> { Set.of(words.words().map(word => copy word)) }

// A noun after one of these needs no "the".
pub const determiners =
  word_set("a an the this that these those my your his her its our their any each every no whose")

// A noun phrase can begin after one of these, and has ended before one.
pub const connectives = word_set("""
  about after against and as at because before between but by for from if in including into of on or
  since than through to under unless until when whether while with without
  """)

// Verbs that often have a program as their object.
pub const leading_verbs = word_set("""
  cancel claim claimed claiming claims contact get gets getting got receive received receives
  receiving renew stop use using
  """)

// Words that follow a whole noun phrase, and so can't be a noun that it describes.
pub const following_words = word_set("""
  is are was were has have had can cannot could will would may might must should does do did helps
  pays gives provides covers ends starts stops that which who you they we now today online too
  """)

const question_words = word_set("how what when where who why")

// Whether a capital on this word says nothing, because it wouldn't be part of a name anyway.
pub fn is_common(key: Str) -> Bool {
  determiners.has(key)
    or connectives.has(key)
    or leading_verbs.has(key)
    or following_words.has(key)
    or question_words.has(key)
    or key == "i"
}

// Whether a name after this word can be singular or plural, with no change to the words around it.
pub fn precedes_either_number(key: Str) -> Bool {
  key is "a" | "an" | "about" | "for" | "from" | "in" | "into" | "of" | "on" | "to" | "with"
    | "without"
}

pub fn is_capitalized(word: Str) -> Bool {
  word.decode_char(0) is some((first, _)) and unicode.is_upper(first)
}

// Gives a text its capital, unless it starts with a word like "myGov", which is meant to have none.
pub fn capitalized(text: Str) -> Text {
  (first, size) = text.decode_char(0) else return ""
  first_word = text.cut(' ').0
  if unicode.lower(first_word) != first_word { return text }
  "{unicode.title_char(first)}{text[size..]}"
}

pub fn title_case(text: Str) -> Text {
  is_minor = word_set("a an and at by for in of on or the to with")
  words =
    text.split(' ').map(word => if is_minor.has(word) { copy word } else { capitalized(word) })
  capitalized(words.join(" "))
}

pub fn looks_plural(name: Str) -> Bool {
  lower = name.lower_ascii()
  lower.ends_with("s") and not lower.ends_with("ss") and not lower.ends_with("us")
}

pub fn plural_of(name: Str, is_abbreviation: Bool) -> Text {
  lower = name.lower_ascii()
  if not name.bytes[name.size - 1].is_letter() { return name }
  if is_abbreviation { return "{name}s" }
  if ["ss", "x", "ch", "sh", "us"].any(ending => lower.ends_with(ending)) { return "{name}es" }
  if lower.ends_with("s") { return name }
  if lower.ends_with("y") and not ["ay", "ey", "oy", "uy"].any(ending => lower.ends_with(ending)) {
    return "{name[..name.size - 1]}ies"
  }

  "{name}s"
}

// Quotation marks, brackets and the signs for emphasis, which may wrap a word or a sentence.
pub fn is_opener(token: Token) -> Bool { token.key is "\"" | "'" | "(" | "[" | "*" | "_" }

pub fn is_closer(token: Token) -> Bool { token.key is "\"" | "'" | ")" | "]" | "*" | "_" }
