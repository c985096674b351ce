// Lists a text's mentions and their ids. That's far less work than a review, which also classifies
// and repairs each of them.
import ./classes
import ./markup { Script }
import ./mention_ids
import ./mentions { Mention, Target }
import ./names { Names }
import ./phrases
import ./readings { Readings }

// `locked` has an item for each token, and `ids` has one for each mention.
pub data Survey { script: Script, locked: List<Bool>, mentions: List<Mention>, ids: List<Text> }

pub fn Survey.new(text: Str, target: Target) -> Survey {
  from text

  script = markup.reparse(text)
  found = mentions.find(script.tokens, target.forms)
  Survey {
    locked: phrases.locks(script.tokens, target.protected, target.plurals),
    ids: mention_ids.at_tokens(script, found.map(mention => mention.start), target.names),
    mentions: found,
    script,
  }
}

// The ids of all of a text's mentions. A mention keeps its id while it's marked or protected.
pub fn ids_in(text: Str, names: Names) -> List<Text> {
  Survey(text, Target(Names { ..names, protected_names: [] })).ids
}

// The ids of the mentions that a text's owner may decide about.
pub fn decidable_ids(text: Str, target: Target) -> List<Text> {
  survey = Survey(text, target)
  readings = Readings(survey.script.tokens)
  var ids = List<Text>()
  for at, mention in survey.mentions {
    if classes.closed_class(readings, survey.locked, mention) is none { ids.push(survey.ids[at]) }
  }

  ids
}
