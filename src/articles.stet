// Guesses whether a name takes "a" or "an", from how its first word is likely to be said.
import unicode

pub type Article = a | an

const silent_h: List<Text> = ["heir", "honest", "honor", "honour", "hour"]
const sounds_like_you: List<Text> = ["eu", "ewe", "ukr", "uni", "ura", "use", "usu", "uta", "uti"]
const un_before_i: List<Text> = ["unid", "unim", "unin"]

pub fn guess(name: Str) -> Article {
  unaccented = unicode.nfd(name)
  word =
    unicode.split_prefix_where(unaccented, char => unicode.is_letter(char) or char.is_digit()).0
  if starts_with_vowel_sound(word) { :an } else { :a }
}

fn starts_with_vowel_sound(word: Str) -> Bool {
  lower = word.lower_ascii()
  first = lower.get(0) else return false
  if first.is_digit() {
    digits = lower[..lower.skip(0, ascii_set("0123456789"))]
    return first == '8' or digits is "11" | "18"
  }

  if is_spelled_out(word) { return "aefhilmnorsx".has(first) }
  if (silent_h + un_before_i).any(prefix => lower.starts_with(prefix)) { return true }
  if lower is "one" | "once" or sounds_like_you.any(prefix => lower.starts_with(prefix)) {
    return false
  }

  "aeiou".has(first)
}

// Capitals are said one by one, as in "SSDI", unless they make a word, as in "SNAP".
fn is_spelled_out(word: Str) -> Bool {
  if word.upper_ascii() != word { return false }
  word.size < 4 or not word.bytes[1..3].any(letter => "AEIOU".has(letter))
}

test "the article follows the sound" {
  expect guess(each("Early Grant", "Hourly Top-up", "Uninsured Fund", "Unemployment Pay", "Élan"))
    == :an
  expect guess(each("FS", "NHS Bursary", "SSDI", "E-Grant", "18-Plus Pay", "80th Year Gift")) == :an
  expect guess(each("Universal Credit", "European Fund", "One-off Grant", "Housing Aid")) == :a
  expect guess(each("UC", "U.S. Grant", "SNAP", "PIP", "180 Plan", "補助金")) == :a
}
