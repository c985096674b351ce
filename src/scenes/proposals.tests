// What an editor sends to draft a rename. These aren't the server's own types, so they can hold
// what it refuses, and a field that's none isn't sent.
import json { Json }

pub data Name {
  full: Text,
  abbreviation: Text? = none,
  takes_the: Bool? = none,
  plural: Bool? = none,
}

pub data Proposal is Json {
  old_name: Name,
  new_name: Name,
  protected_names: List<Text>? = none,
  transition_days: Int,
  revision: Int? = none,
}

pub fn proposal(old_name: Str, new_name: Str, days: Int = 1) -> Proposal {
  Proposal {
    old_name: Name { full: old_name },
    new_name: Name { full: new_name },
    transition_days: days,
  }
}

pub fn Proposal.renaming_to(self, full: Str) -> Proposal {
  Proposal { ..self, new_name: Name { ..@new_name, full } }
}

pub fn Proposal.abbreviating(self, old_short: Str, new_short: Str) -> Proposal {
  Proposal {
    ..self,
    old_name: Name { ..@old_name, abbreviation: old_short },
    new_name: Name { ..@new_name, abbreviation: new_short },
  }
}

// These take the place of any that it had.
pub fn Proposal.protecting(self, names: [Str]) -> Proposal {
  Proposal { ..self, protected_names: names.map(name => copy name) }
}

// Most scenes use one of these three. The first two have the same full names.
pub const plain_benefit = proposal("Child Benefit", "Early Years Support")

pub const benefit = proposal("Child Benefit", "Early Years Support", days: 30)
  .abbreviating("CB", "EYS")
  .protecting(["Child Benefit Act"])

pub const credit = proposal("Tax Credits", "Universal Credit").protecting(["Tax Credits Act"])
