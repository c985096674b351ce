// Changes some parts of a text, and leaves every other byte as it was. Renaming, including shared
// text and explaining all go through here.

// Puts `text` in place of the bytes from `start` up to `end`.
pub data Splice { start: Size, end: Size, text: Text }

pub spec fn are_in_order(splices: [Splice], size: Int) -> Bool {
  (every splice in splices { splice.start <= splice.end <= size })
    and every later in 0..splices.size {
      every at in 0..later { splices[at].end <= splices[later].start }
    }
}

// What becomes of the source's first `size` bytes. Each splice's text is put in once.
pub spec fn spliced(source: [u8], size: Int, splices: [Splice]) -> [u8] {
  decreases splices.size

  if not (0 <= size <= source.size) { return [] }
  last = splices.last() else return source[..size]
  if last.end > size { return [] }
  spliced(source, last.start, splices[..splices.size - 1])
    + last.text.bytes
    + source[last.end..size]
}

pub fn apply(source: Str, splices: [Splice]) -> Text {
  proved require are_in_order(splices, source.size)
  claim result == spliced(source, source.size, splices)

  var text = "", done = 0
  for at, splice in splices {
    // `done` is where the last splice ended.
    invariant done == if at == 0 { 0 } else { splices[at - 1].end }

    // `text` is what the earlier splices make of the source's first `done` bytes.
    invariant every size in done..source.size + 1 {
      spliced(source, size, splices[..at]) == text.bytes + source.bytes[done..size]
    }

    text.add(source[done..splice.start])
    text.add(splice.text)
    done = splice.end
  }

  text + source[done..]
}

// Whether each takes something out, and no two overlap.
pub spec fn are_apart(splices: [Splice], size: Int) -> Bool {
  (every splice in splices { splice.start < splice.end <= size })
    and every later in 0..splices.size {
      every at in 0..later {
        splices[at].end <= splices[later].start or splices[later].end <= splices[at].start
      }
    }
}

// Those that start at the same place stay in their order.
pub fn by_start(splices: [Splice]) -> List<Splice> {
  claim is_permutation(result, splices)
  claim every later in 0..result.size {
    every at in 0..later { result[at].start <= result[later].start }
  }

  splices.sorted_by(splice => splice.start)
}

pub proof fn sorting_puts_in_order(splices: [Splice], sorted: [Splice], size: Int) {
  require are_apart(splices, size), is_permutation(sorted, splices)
  require every later in 0..sorted.size {
    every at in 0..later { sorted[at].start <= sorted[later].start }
  }

  claim are_in_order(sorted, size)

  // Being apart doesn't depend on the order.
  permutation_all_pairs(sorted, splices, (a, b) => a.end <= b.start or b.end <= a.start)
}

// The same, for splices that aren't proved to be apart. It panics if two overlap.
pub fn checked_by_start(splices: [Splice], size: Size) -> List<Splice> {
  claim are_in_order(result, size)
  claim every splice in result { splices.has(splice) }
  claim every splice in splices { result.has(splice) }

  all = by_start(splices)
  var done = 0
  for at, splice in all {
    invariant are_in_order(all[..at], done) and done <= size

    if not (done <= splice.start <= splice.end <= size) { panic("splices don't overlap") }
    done = splice.end
  }

  all
}

pub spec fn avoid(splices: [Splice], start: Int, end: Int) -> Bool {
  every splice in splices { splice.end <= start or end <= splice.start }
}

// Where the byte at `at` ends up.
pub spec fn moved(splices: [Splice], at: Int) -> Int {
  last = splices.last() else return at
  growth = last.text.size - (last.end - last.start)
  moved(splices[..splices.size - 1], at) + if last.end <= at { growth } else { 0 }
}

// Whether the spliced text has the source's bytes from `start` up to `end`, in their own place.
pub spec fn leave(splices: [Splice], source: [u8], start: Int, end: Int) -> Bool {
  0 <= start < end <= source.size
    and appears_at(spliced(source, source.size, splices), source[start..end], moved(splices, start))
}

proof fn size_is_moved(source: [u8], size: Int, splices: [Splice], at: Int) {
  require 0 <= size <= source.size, size <= at, are_in_order(splices, size)
  decreases splices.size
  claim moved(splices, at) == spliced(source, size, splices).size + at - size

  if splices.last() is some(last) {
    size_is_moved(source, last.start, splices[..splices.size - 1], at)
  }
}

pub proof fn the_rest_stays(source: [u8], size: Int, splices: [Splice], start: Int, end: Int) {
  require 0 <= start < end <= size <= source.size,
    are_in_order(splices, size),
    avoid(splices, start, end)
  decreases splices.size
  claim appears_at(spliced(source, size, splices), source[start..end], moved(splices, start))

  if splices.last() is some(last) {
    earlier = splices[..splices.size - 1]
    if last.end <= start {
      size_is_moved(source, last.start, earlier, start)
    } else {
      the_rest_stays(source, last.start, earlier, start, end)
    }
  }
}

pub proof fn each_text_is_put_in(source: [u8], size: Int, splices: [Splice], index: Int) {
  require 0 <= size <= source.size, are_in_order(splices, size), 0 <= index < splices.size
  decreases splices.size
  claim spliced(source, size, splices).contains(splices[index].text)

  (last, earlier) = (splices[splices.size - 1], splices[..splices.size - 1])
  if index < earlier.size { each_text_is_put_in(source, last.start, earlier, index) }
}

expect apply("one two", [
  Splice { start: 0, end: 3, text: "1" },
  Splice { start: 3, end: 3, text: "," },
]) == "1, two"
