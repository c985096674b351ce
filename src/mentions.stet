// Finds the mentions of an old name in a text, and classifies them.
import unicode
import ./markup { Token }
import ./names { Name, Names }
import ./phrases { Phrase, phrase_of }

pub type Handling = never_changed | replaced

pub table Class  | handling: Handling {
  quotation      | :never_changed
  history        | :never_changed
  protected_name | :never_changed
  current        | :replaced
}

// One way of writing the old name.
pub data Form { written: Text, phrase: Phrase, is_abbreviation: Bool, is_plural: Bool }

// The tokens from `start` up to `end`.
pub data Mention { start: Size, end: Size, form: Form, class: Class }

// A rename's names, made ready for searching.
pub data Target { names: Names, forms: List<Form>, protected: List<Phrase> }

// `later_names` are those that later renames have brought in. Like the new name, they may contain
// the old one, or even restore it, and are then protected without being listed.
pub fn Target.new(names: Names, later_names: [Name] = []) -> Target {
  var forms = forms_of(names.old_name.full, is_abbreviation: false)
  if names.old_name.abbreviation is some(short) and names.new_name.abbreviation != short {
    forms.append(forms_of(short, is_abbreviation: true))
  }

  old_phrase = phrase_of(names.old_name.full)
  in_use = names.new_name.phrases().filter(phrase => not phrases.contains(old_phrase, phrase))
    + later_names
      .flat_map(name => name.phrases())
      .filter(phrase => phrase == old_phrase or not phrases.contains(old_phrase, phrase))
  containing = in_use.filter(phrase => forms.any(form => phrases.contains(phrase, form.phrase)))
  Target {
    names,
    forms,
    protected: names.protected_names.map(name => phrase_of(name)) + containing,
  }
}

fn forms_of(name: Str, is_abbreviation: Bool) -> List<Form> {
  var forms = List<Form>()
  for written in [copy name, plural_of(name, is_abbreviation)] {
    forms.push(Form {
      written,
      phrase: phrase_of(written),
      is_abbreviation,
      is_plural: written != name,
    })
  }

  forms
}

pub fn plural_of(name: Str, is_abbreviation: Bool) -> Text {
  lower = name.lower_ascii()
  if not name.bytes[name.size - 1].is_letter() { return name }
  if is_abbreviation { return "{name}s" }
  if ["ss", "x", "ch", "sh", "us"].any(ending => lower.ends_with(ending)) { return "{name}es" }
  if lower.ends_with("s") { return name }
  if lower.ends_with("y") and not ["ay", "ey", "oy", "uy"].any(ending => lower.ends_with(ending)) {
    return "{name[..name.size - 1]}ies"
  }

  "{name}s"
}

// Returns the mentions in order. They don't overlap.
pub fn find(tokens: [Token], locked: [Bool], target: Target) -> List<Mention> {
  var found = List<Mention>(), start = 0
  while start < tokens.size {
    form = target.forms.first_where(form => form.is_at(tokens, start)) else {
      start += 1
      continue
    }

    end = start + form.phrase.size
    class = fixed_class(tokens[start..end], locked[start..end]) else :current
    found.push(Mention { start, end, form, class })
    start = end
  }

  found
}

// An abbreviation has to have its capitals, since "us" isn't "US".
fn Form.is_at(self, tokens: [Token], start: Size) -> Bool {
  if not phrases.occurs_at(tokens, start, @phrase) { return false }
  if not @is_abbreviation { return true }
  written = spelling(tokens[start..start + @phrase.size])
  official = spelling(markup.reparse(@written).tokens)
  written == official or (not @is_plural and written == unicode.upper(official))
}

// The words of these tokens run together, for comparing their capitals.
pub fn spelling(tokens: [Token]) -> Text {
  tokens.filter(token => token.is_word).map(token => token.text).join("")
}

// Returns the reason that these tokens can't be changed, if any of them is locked.
fn fixed_class(tokens: [Token], locked: [Bool]) -> Class? {
  if tokens.any(token => token.zone is :quotation) { return :quotation }
  if tokens.any(token => token.zone is :history) { return :history }
  if locked.has(true) { :protected_name } else { none }
}
