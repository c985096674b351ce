// Repairs all of a text's mentions, so that no repair changes what it mustn't, or what another
// does.
import ./classes { Class }
import ./grammar { Edit, Repair }
import ./markup { Token }
import ./mentions { Mention }
import ./names { Names }
import ./readings { Readings }

// Says for each token whether it's locked, in an address or in a mention, so that no repair of the
// words around a mention may change it.
pub fn taken_by(found: [Mention], locked: [Bool], tokens: [Token]) -> List<Bool> {
  claim result.size == locked.size
    and every at, is_locked in locked { result[at] or not (is_locked or tokens[at].in_address()) }

  claim every mention in found {
    every at in mention.start..mention.end { at < result.size and result[at] }
  }

  var taken = List.filled_by(locked.size, at => locked[at] or tokens[at].in_address())
  for mention in found {
    for at in mention.start..mention.end { taken[at] = true }
  }

  taken
}

// A repair for each mention that may be replaced. No two of them change the same token.
pub fn of(
  found: [Mention],
  closed: [Class?],
  text: Readings,
  taken: [Bool],
  names: Names,
) -> List<Repair?> {
  claim result.size == found.size and every at, mention in found {
    (result[at] is not none) == (closed[at] is none)
      and if result[at] is some(made) { grammar.replaces_only(made, mention, taken) }
  }

  var repairs = List<Repair?>(), used = copy taken
  for index, mention in found {
    invariant used.size == taken.size and every at, is_taken in taken { used[at] or not is_taken }

    if closed[index] is not none {
      repairs.push(none)
      continue
    }

    reading = text.of(mention.start)
    made = grammar.repair(reading.tokens, reading.places, mention, used, names)
    for it in made.full { used[it.start..it.end].fill(true) }
    repairs.push(made)
  }

  repairs
}

// Each mention is taken, so an edit that keeps to its own can't reach another.
pub proof fn stays_out(change: Edit, found: [Mention], at: Size, taken: [Bool]) {
  require at < found.size, grammar.keeps_to(change, found[at], taken)
  require every later in 0..found.size {
    every index in 0..later { found[index].end <= found[later].start }
  }

  require every it in found {
    it.start < it.end and every index in it.start..it.end { index < taken.size and taken[index] }
  }

  claim every index, other in found {
    index == at or change.end <= other.start or other.end <= change.start
  }
}
