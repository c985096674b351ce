// What editors say about a program's old and new names.
import json { Json }
import unicode
import ./articles { Article }
import ./english
import ./phrases { Phrase, phrase_of }

pub type NameText = Text
  where it.size <= 120 and is_name_text(it),
    "must be one line of at most 120 bytes that starts with a letter or a digit, with no [ or ]"

// A name is put into pages, so it mustn't be able to make or break a mark, even between brackets
// that a page already has.
fn is_name_text(text: Str) -> Bool {
  (first, _) = text.decode_char(0) else return false
  for char in text.chars {
    if char is '[' | ']' or char.is_unsafe_to_print() { return false }
    if char.is_space() and char is not ' ' | '\u{a0}' { return false }
  }

  is_reserved = text is "quote" | "history" or text.cut(' ').0 == "include"
  (unicode.is_letter(first) or first.is_digit()) and unicode.trim(text) == text and not is_reserved
}

// `takes_the` is for a name that stands as "the Family Grant", and not as "Child Benefit". The
// articles and `plural` are only needed where the spelling misleads, since they're guessed from it.
pub data Name is Json {
  full: NameText,
  abbreviation: NameText? = none,
  takes_the: Bool = false,
  article: Article? = none,
  abbreviation_article: Article? = none,
  plural: Bool? = none,
}

pub type ProtectedNames = List<NameText> where it.size <= 100

pub data Names { old_name: Name, new_name: Name, protected_names: ProtectedNames = [] }

pub fn Name.spelling(self, is_abbreviation: Bool) -> Text {
  if is_abbreviation and @abbreviation is some(short) { short } else { @full }
}

pub fn Name.in_sentence(self) -> Text {
  if @takes_the { "the {@full}" } else { @full }
}

pub fn Name.article_for(self, is_abbreviation: Bool) -> Article {
  given = if is_abbreviation { @abbreviation_article } else { @article }
  given else articles.guess(@spelling(is_abbreviation))
}

// An abbreviation has its name's number.
pub fn Name.is_plural(self) -> Bool { @plural else english.looks_plural(@full) }

pub fn Name.phrases(self) -> List<Phrase> {
  var found: List<Phrase> = [phrase_of(@full)]
  if @abbreviation is some(short) { found.push(phrase_of(short)) }
  found
}

// Says why these names can't be used together, if they can't.
pub fn Names.problem(self) -> Literal? {
  old_phrase = phrase_of(@old_name.full)
  if phrase_of(@new_name.full) == old_phrase { return "the new name has to differ from the old" }
  if @old_name.abbreviation is not none and @new_name.abbreviation is none {
    return "the old abbreviation needs a new one to replace it"
  }

  if old_phrase[0] == "the" or phrase_of(@new_name.full)[0] == "the" {
    return "leave the article out of a name, and set takes_the"
  }

  old_phrases = @old_name.phrases()
  for name in @protected_names {
    if old_phrases.any(whole => phrases.contains(whole, phrase_of(name))) {
      return "a protected name can't be the old name, or a part of it"
    }
  }

  none
}

pub fn Names.changes_number(self) -> Bool { @old_name.is_plural() != @new_name.is_plural() }

pub fn Names.shares_a_name_with(self, other: Names) -> Bool {
  others = [phrase_of(other.old_name.full), phrase_of(other.new_name.full)]
  others.has(phrase_of(@old_name.full)) or others.has(phrase_of(@new_name.full))
}

// Whether the full old name is inside this name, which the editors haven't listed as protected.
pub fn Names.renames_part_of(self, other: Name) -> Bool {
  whole = phrase_of(other.full)
  phrases.contains(whole, phrase_of(@old_name.full))
    and not @protected_names.any(name => phrase_of(name) == whole)
}
