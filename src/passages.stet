// What a marked passage is, in terms of a text's bytes alone. Only claims use this, and it shares
// nothing with the parser. A position is between two bytes, so a text has one more than its size.

pub spec fn opens_at(text: [u8], at: Int) -> Bool {
  appears_at(text, "[quote]", at) or appears_at(text, "[history]", at)
}

// The size of the closing mark that starts here, or 0.
pub spec fn closing_size(text: [u8], at: Int) -> Int {
  if appears_at(text, "[/quote]", at) {
    8
  } else if appears_at(text, "[/history]", at) {
    10
  } else {
    0
  }
}

// How many passages a position is inside, counting their marks as part of them.
pub spec fn depth(text: [u8], at: Int) -> Int {
  if at <= 0 { return 0 }
  opened = if opens_at(text, at - 1) { 1 } else { 0 }
  closed = if closing_size(text, at - 8) == 8 or closing_size(text, at - 10) == 10 { 1 } else { 0 }
  depth(text, at - 1) + opened - closed
}

// Whether no passage is open at either of these positions, or anywhere between them.
pub spec fn is_unmarked(text: [u8], start: Int, end: Int) -> Bool {
  every at in start..end + 1 { depth(text, at) == 0 }
}

// A passage with its marks, such as "[quote]…[/quote]". It may have others inside it.
pub spec fn is_passage(passage: [u8]) -> Bool {
  passage.size > 1 and every at in 1..passage.size { depth(passage, at) > 0 }
}

// Any quotation or historical passage that has no other inside it is one.
pub proof fn simple_passages_count(passage: [u8]) {
  require opens_at(passage, 0)
  require every at in 0..passage.size {
    closing_size(passage, at) == 0 or at + closing_size(passage, at) == passage.size
  }

  claim is_passage(passage)
}

// So whatever changes only unmarked bytes leaves a passage alone.
pub proof fn passage_is_marked(text: [u8], passage: [u8], start: Int) {
  require is_passage(passage), appears_at(text, passage, start), depth(text, start) >= 0
  claim every at in start + 1..start + passage.size { depth(text, at) > 0 }

  prove depth(passage, 1) > 0
  prove every at in start..start + passage.size {
    depth(text, at) >= depth(passage, at - start)
  } by {
    is_as_deep(text, passage, start, at - start)
  }
}

proof fn is_as_deep(text: [u8], part: [u8], start: Int, at: Int) {
  require appears_at(text, part, start),
    0 <= at < part.size,
    part[0] == '[',
    depth(text, start) >= 0
  decreases at
  claim depth(text, start + at) >= depth(part, at)

  if at > 0 {
    is_as_deep(text, part, start, at - 1)
    prove if closing_size(text, start + at - 10) == 10 {
      at >= 10 and closing_size(part, at - 10) == 10
    }
  }
}

// The rest is for the parser's proof.
pub spec fn has_no_marks(text: [u8], start: Int, end: Int) -> Bool {
  every at in start..end { not opens_at(text, at) and closing_size(text, at) == 0 }
}

pub spec fn splits_no_closing_mark(text: [u8], at: Int) -> Bool {
  every start in 0..at { start + closing_size(text, start) <= at }
}

pub proof fn pass_plain_bytes(text: [u8], start: Int, end: Int) {
  require 0 <= start <= end, splits_no_closing_mark(text, start), has_no_marks(text, start, end)
  claim splits_no_closing_mark(text, end)
  claim every at in start..end + 1 { depth(text, at) == depth(text, start) }
}

pub proof fn pass_opening_mark(text: [u8], start: Int, end: Int) {
  require splits_no_closing_mark(text, start)
  require (appears_at(text, "[quote]", start) and end == start + 7)
    or (appears_at(text, "[history]", start) and end == start + 9)
  claim splits_no_closing_mark(text, end)
  claim every at in start + 1..end + 1 { depth(text, at) == depth(text, start) + 1 }
}

pub proof fn pass_closing_mark(text: [u8], start: Int, end: Int) {
  require splits_no_closing_mark(text, start), start < end, end == start + closing_size(text, start)
  claim splits_no_closing_mark(text, end) and depth(text, end) == depth(text, start) - 1
  claim every at in start..end { depth(text, at) == depth(text, start) }

  prove every at in start..end { depth(text, at) == depth(text, start) }
}
