// Finds the mentions of an old name in a text.
import unicode
import ./english
import ./markup { Token }
import ./names { Name, Names }
import ./phrases { Phrase, phrase_of }

pub type Variation = exact | plural | misspelled

// One way of writing the old name.
pub data Form { written: Text, phrase: Phrase, is_abbreviation: Bool, variation: Variation }
  where not phrase.is_empty()

// The tokens from `start` up to `end`.
pub data Mention { start: Size, end: Size, form: Form }

// A rename's names, made ready for searching.
pub data Target {
  names: Names,
  forms: List<Form>,
  protected: List<Phrase>,
  plurals: List<Phrase>,  // These are protected only where their last word has its capital.
  earlier: List<Phrase>,  // Other programs' new names that have the old name inside them.
}

// `later_names` are those that later renames have brought in. Like the new name, they may contain
// the old one, or even restore it, and are then protected without being listed. Those of
// earlier renames aren't, since the editors may mean to rename a part of one.
pub fn Target.new(names: Names, earlier_names: [Name] = [], later_names: [Name] = []) -> Target {
  claim every name in names.protected_names { result.protected.has(phrase_of(name)) }

  forms = old_forms(names)
  old_phrase = phrase_of(names.old_name.full)
  later = later_names.flat_map(name => name.phrases())
  unlisted = [copy names.new_name] + later_names
  respelled = unlisted.flat_map(name => other_spellings(name.full, names.old_name))
  in_use = (names.new_name.phrases() + later + respelled).filter(
    phrase => not phrases.contains(old_phrase, phrase)
  )
    + restored(forms, later)
      .filter(phrase => phrase == old_phrase or not phrases.contains(old_phrase, phrase))
  containing = in_use.filter(phrase => has_a_form(phrase, forms))
  Target {
    names,
    forms,
    protected: names.protected_names.map(name => phrase_of(name))
      + names.protected_names.flat_map(name => other_spellings(name, names.old_name))
      + containing,
    plurals: names.protected_names.filter_map(name => capitalized_plural(name, names.old_name))
      + unlisted
        .filter_map(name => capitalized_plural(name.full, names.old_name))
        .filter(phrase => has_a_form(phrase, forms)),
    earlier: earlier_names
      .flat_map(name => name.phrases() + other_spellings(name.full, names.old_name))
      .filter(phrase => has_a_form(phrase, forms) and not is_part_of(phrase, names.old_name)),
  }
}

pub fn old_forms(names: Names) -> List<Form> {
  var forms = forms_of(names.old_name.full, is_abbreviation: false)
  if names.old_name.abbreviation is some(short) and names.new_name.abbreviation != short {
    forms.append(forms_of(short, is_abbreviation: true))
  }

  forms
}

fn has_a_form(phrase: [Text], forms: [Form]) -> Bool {
  forms.any(form => phrases.contains(phrase, form.phrase))
}

// The other ways of writing a longer name, in which `inner` would be found too, whatever their
// capitals. So it leaves out the `capitalized_plural`.
pub fn other_spellings(longer: Str, inner: Name) -> List<Phrase> {
  lower = unicode.lower(longer)
  hyphenated = lower.replace(unicode.lower(inner.full), inner.full.replace(" ", "-"))
  var found = forms_of(longer, is_abbreviation: false)
    .filter(form => match form.variation {
      :exact => false
      :plural => not has_last_capital(longer)
      :misspelled => true
    })
    .map(form => form.phrase)
  if hyphenated != lower { found.push_unique(phrase_of(hyphenated)) }
  found.filter(phrase => not is_part_of(phrase, inner))
}

// A longer name's plural, if the name's last word has a capital that tells it from a verb.
pub fn capitalized_plural(longer: Str, inner: Name) -> Phrase? {
  plural = phrase_of(english.plural_of(longer, is_abbreviation: false))
  if has_last_capital(longer) and not is_part_of(plural, inner) { plural } else { none }
}

fn has_last_capital(name: Str) -> Bool {
  markup.reparse(name).tokens.last() is some(last) and english.is_capitalized(last.text)
}

// A spelling of one name may be just another or a part of it, as the plural of "Tax Credit" is of
// "Tax Credits".
fn is_part_of(phrase: [Text], name: Name) -> Bool {
  name.phrases().any(whole => phrases.contains(whole, phrase))
}

// A name that a later rename has brought back is in use in all of its forms, such as its plural.
fn restored(forms: [Form], later: [Phrase]) -> List<Phrase> {
  back = forms.filter(form => form.variation is :exact and later.has(form.phrase))
  forms
    .filter(form => back.any(exact => exact.is_abbreviation == form.is_abbreviation))
    .map(form => form.phrase)
}

// The ways of writing a name that count as a mention of it.
pub fn forms_of(name: Str, is_abbreviation: Bool) -> List<Form> {
  claim any form in result { form.written == name }

  spellings: List<(Text, Variation)> = [
    (name, :exact),
    (english.plural_of(name, is_abbreviation), :plural),
    (name.replace(" ", "-"), :misspelled),
    (name.replace("'", "").replace("’", ""), :misspelled),
  ]

  spellings
    .filter(((written, variation)) => variation is :exact or written != name)
    .map(((written, variation)) => Form {
      written,
      phrase: phrase_of(written),
      is_abbreviation,
      variation,
    })
}

// Returns the mentions in order. They don't overlap.
pub fn find(tokens: [Token], forms: [Form]) -> List<Mention> {
  claim every mention in result { mention.start < mention.end <= tokens.size }
  claim every mention in result { not tokens[mention.start].in_link_target() }
  claim every mention in result {
    not phrases.cuts_address(tokens, mention.start)
      and not phrases.cuts_address(tokens, mention.end)
  }

  claim every later in 0..result.size {
    every at in 0..later { result[at].end <= result[later].start }
  }

  var found = List<Mention>(), start = 0
  while start < tokens.size {
    invariant every mention in found { mention.end <= start }

    form = forms.first_where(form => form.end_from(tokens, start) is not none) else {
      start += 1
      continue
    }

    end = form.end_from(tokens, start) else panic("it was found here")
    found.push(Mention { start, end, form })
    start = end
  }

  found
}

// Whether it overlaps a marked passage or a protected name.
pub fn Mention.is_locked(self, locked: [Bool]) -> Bool { locked[@start..@end].has(true) }

// Where this form ends, if it starts here. An abbreviation has to have its capitals, since "us"
// isn't "US".
pub fn Form.end_from(self, tokens: [Token], start: Size) -> Size? {
  claim if result is some(end) { start < end <= tokens.size }

  end = try phrases.end_despite_emphasis(tokens, start, @phrase)
  if not @is_abbreviation { return end }
  written = spelling(tokens[start..end])
  official = spelling_of(@written)
  is_upper = @variation is not :plural and written == unicode.upper(official)
  if written == official or is_upper { end } else { none }
}

// The words of these tokens run together, for comparing their capitals.
pub fn spelling(tokens: [Token]) -> Text {
  tokens.filter(token => token.is_word).map(token => token.text).join("")
}

// How a mention's capitals compare with the name's own. `official` allows a first capital too.
pub type Capitals = official | upper | title | other

pub fn capitals(mention: [Token], form: Form) -> Capitals {
  written = spelling(mention)
  if written == spelling_of(form.written)
      or written == spelling_of(english.capitalized(form.written)) {
    return :official
  }

  if written == spelling_of(unicode.upper(form.written)) { return :upper }
  is_title = mention[0].in_heading and written == spelling_of(english.title_case(form.written))
  if is_title { :title } else { :other }
}

fn spelling_of(name: Str) -> Text { spelling(markup.reparse(name).tokens) }
