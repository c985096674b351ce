// Repairs all of a text's mentions, so that no repair changes what it mustn't, or what another
// does.
import ./classes { Class }
import ./grammar { Edit, Repair }
import ./markup { Token }
import ./mentions { Mention }
import ./names { Names }
import ./readings { Readings }

// Says for each token whether it's locked, in an address or in a mention, so that no repair of the
// words around a mention may change it.
pub fn taken_by(found: [Mention], locked: [Bool], tokens: [Token]) -> List<Bool> {
  claim result.size == locked.size
    and every at, is_locked in locked { result[at] or not (is_locked or tokens[at].in_address()) }

  claim every mention in found {
    every at in mention.start..mention.end { at < result.size and result[at] }
  }

  var taken = List.filled_by(locked.size, at => locked[at] or tokens[at].in_address())
  for mention in found {
    for at in mention.start..mention.end { taken[at] = true }
  }

  taken
}

// Whether the mentions are in order, and all of their tokens are taken.
pub spec fn are_taken(found: [Mention], taken: [Bool]) -> Bool {
  (every later in 0..found.size {
    every index in 0..later { found[index].end <= found[later].start }
  })
    and every it in found {
      it.start < it.end and every index in it.start..it.end { index < taken.size and taken[index] }
    }
}

spec fn is_used(change: Edit, used: [Bool]) -> Bool {
  change.start < change.end <= used.size and every at in change.start..change.end { used[at] }
}

// Whether no two of them change the same token.
pub spec fn are_apart(repairs: [Repair?]) -> Bool {
  every later in 0..repairs.size {
    every at in 0..later {
      if repairs[at] is some(first) and repairs[later] is some(second) {
        grammar.are_apart(first.full, second.full)
      }
    }
  }
}

// A repair for each mention that has no closed class. One may lie between the edits of another, as
// in a link's title.
pub fn of(
  found: [Mention],
  closed: [Class?],
  text: Readings,
  taken: [Bool],
  names: Names,
) -> List<Repair?> {
  proved require are_taken(found, taken)
  claim are_apart(result)
  claim result.size == found.size and every at, mention in found {
    (result[at] is not none) == (closed[at] is none)
      and if result[at] is some(made) {
        grammar.replaces_only(made, mention, taken) and grammar.are_in_order(made.full)
      }
  }

  var repairs = List<Repair?>(), used = copy taken
  for index, mention in found {
    invariant used.size == taken.size and every at, is_taken in taken { used[at] or not is_taken }

    // The repairs so far are apart, so it's enough that each new one misses them.
    invariant repairs.size == index and are_apart(repairs)

    // Each edit so far keeps to its own mention, and its tokens are used.
    invariant every done in 0..index {
      if repairs[done] is some(earlier) {
        every it in earlier.full {
          grammar.keeps_to(it, found[done], taken) and is_used(it, used)
        }
      }
    }

    if closed[index] is not none {
      repairs.push(none)
      continue
    }

    reading = text.of(mention.start)
    made = grammar.repair(reading.tokens, reading.places, mention, used, names)
    prove every done in 0..index {
      if repairs[done] is some(earlier) { grammar.are_apart(earlier.full, made.full) }
    } by {
      if repairs[done] is some(earlier) {
        prove every one in earlier.full {
          every other in made.full { one.end <= other.start or other.end <= one.start }
        } by {
          stays_out(one, found, done, taken)
          misses(one, other, mention, used)
        }
      }
    }

    mark_used(made.full, edit used)
    repairs.push(made)
  }

  repairs
}

fn mark_used(edits: [Edit], edit used: [Bool]) {
  claim every at in 0..used.size { used[at] or not (old used)[at] }
  claim every it in edits {
    every at in it.start..it.end { at < used.size and used[at] }
  }

  for it in edits {
    for at in it.start..it.end { used[at] = true }
  }
}

// Each mention is taken, so an edit that keeps to its own can't reach another.
pub proof fn stays_out(change: Edit, found: [Mention], at: Size, taken: [Bool]) {
  require at < found.size, grammar.keeps_to(change, found[at], taken)
  require are_taken(found, taken)
  claim every index, other in found {
    index == at or change.end <= other.start or other.end <= change.start
  }
}

// A new edit changes only its own mention and unused tokens, and an earlier one has neither.
proof fn misses(earlier: Edit, new: Edit, mention: Mention, used: [Bool]) {
  require is_used(earlier, used), earlier.end <= mention.start or mention.end <= earlier.start
  require grammar.keeps_to(new, mention, used)
  claim earlier.end <= new.start or new.end <= earlier.start
}
