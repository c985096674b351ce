// An owner's choices, and how new ones are added to those that they've already made.
import ./ledgers { Tracked }
import ./mention_ids { paragraph_of, paragraphs_of, tally }
import ./names { Names }
import ./surveys

// What a text's owner can decide about a mention.
pub type Choice = replace | replace_name_only | keep

// By the mentions' ids.
pub type Choices = Map<Text, Choice>

// The ids of the mentions in a document's public text and in its draft.
pub data Listed { public: List<Text>, draft: List<Text> }

pub fn Listed.new(public: Str?, draft: Str?, names: Names) -> Listed {
  Listed {
    public: surveys.ids_in(public else "", names),
    draft: surveys.ids_in(draft else "", names),
  }
}

// An owner's choices once they've made these. Those about words that have since been edited are
// dropped. So are approvals in a draft that would make one of the new keeps lapse.
pub fn Listed.merged(self, take choices: Choices, new: Choices) -> Choices {
  claim every id: Text {
    if new.has(id) {
      result.get(id) == new.get(id)
    } else if (old choices).get(id) is some(choice)
        and (@public.has(id)
          or (@draft.has(id) and (choice is :keep or not @overrules_draft(new)))) {
      result.get(id) == choice
    } else {
      not result.has(id)
    }
  }

  (public, draft) = (Set.of(@public), Set.of(@draft))
  overrules_draft = @overrules_draft(new)
  choices.retain((id, choice) => {
    public.has(id) or (draft.has(id) and (choice is :keep or not overrules_draft))
  })

  spec retained = choices
  for id, choice in new {
    invariant every other: Text {
      choices.get(other)
        == if new.has(other) and not _rest.has(other) {
          new.get(other)
        } else {
          retained.get(other)
        }
    }

    choices[id] = choice
  }

  choices
}

// Whether the draft would make one of these new keeps lapse.
pub fn Listed.overrules_draft(self, new: Choices) -> Bool {
  claim if result {
    any id in @public { new.get(id) == :keep and @is_edited(id) }
  }

  Tracked(@public, new).lapses_in(@draft)
}

// Whether the draft lacks this public mention, or one of its copies.
spec fn Listed.is_edited(self, id: Text) -> Bool {
  @draft.count(it => it == id) < @public.count(it => it == id)
}

// The public mentions that can't be kept without overruling an approval or a wording in the draft.
// `reworded` are the paragraphs that have a wording.
pub fn Listed.contested(self, choices: Choices, reworded: Set<Text>) -> Set<Text> {
  claim if @has_draft_approval(choices) {
    every id in @public { result.has(id) or not @is_edited(id) }
  }

  (public, draft) = (tally(@public), tally(@draft))
  drafted = reworded.intersection(paragraphs_of(@draft))
  has_own_answer = @has_draft_approval(choices) or not paragraphs_of(@public).has_all(drafted)
  var found = Set<Text>()
  for id in @public {
    is_edited = (draft.get(id) else 0) < (public.get(id) else 0)
    if (has_own_answer and is_edited) or drafted.has(paragraph_of(id)) { found.add(id) }
  }

  found
}

// Whether a mention that only the draft has was approved.
fn Listed.has_draft_approval(self, choices: Choices) -> Bool {
  claim every id, choice in choices {
    if choice is not :keep and @draft.has(id) and not @public.has(id) { result }
  }

  (public, draft) = (Set.of(@public), Set.of(@draft))
  choices.any((id, choice) => choice is not :keep and draft.has(id) and not public.has(id))
}
