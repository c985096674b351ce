// Rewrites a text as its review says, and proves what that leaves alone.
part of reviews

spec fn carries_out(splice: Splice, change: Edit, tokens: [Token]) -> Bool {
  change.start < tokens.size
    and splice.start == tokens[change.start].start
    and splice.end == gap_start(tokens, change.end)
    and splice.text == change.text
}

pub fn Review.replacements(self) -> List<Splice> {
  // No two of them overlap, and none is in a marked passage.
  claim markup.spare_the_marks(result, @script.source)

  // Nothing changes but the approved mentions and the words that their repairs take in, and all of
  // those do.
  claim every splice in result {
    any finding in @findings {
      is_approved(finding) and any it in finding.edits() { carries_out(splice, it, @script.tokens) }
    }
  }

  claim every finding in @findings {
    if is_approved(finding) {
      every it in finding.edits() {
        any splice in result { carries_out(splice, it, @script.tokens) }
      }
    }
  }

  var made = List<Splice>()
  for at, finding in @findings {
    invariant every it in made {
      it.start <= it.end <= @script.source.size
        and passages.is_unmarked(@script.source, it.start, it.end)
    }

    // The splices so far are apart, and each is an earlier finding's.
    invariant splices.are_apart(made, @script.source.size)
    invariant every splice in made {
      any done in 0..at {
        is_approved(@findings[done])
          and any it in @findings[done].edits() { carries_out(splice, it, @script.tokens) }
      }
    }

    // Each approved edit so far has its splice.
    invariant every done in 0..at {
      if is_approved(@findings[done]) {
        every it in @findings[done].edits() {
          any splice in made { carries_out(splice, it, @script.tokens) }
        }
      }
    }

    if finding.outcome() is not :replaced | :name_replaced { continue }
    edits = finding.edits()
    added = edits.map(it => @script.splice(it.start, it.end, it.text))
    prove every index, it in edits { carries_out(added[index], it, @script.tokens) }
    prove splices.are_apart(added, @script.source.size)
    prove every splice in made {
      every new in added { splice.end <= new.start or new.end <= splice.start }
    }

    made.append(added)
  }

  sorted = splices.by_start(made)
  proof splices.sorting_puts_in_order(made, sorted, @script.source.size)
  sorted
}

spec fn rewords(splice: Splice, rewording: Rewording) -> Bool {
  splice.start == rewording.start
    and splice.end == rewording.end
    and splice.text == rewording.text.value
}

// The replacements and the rewordings. A repair stays in its own paragraph, so no rewording
// overlaps one, but that's checked here and isn't proved.
pub fn Review.splices(self) -> List<Splice> {
  claim splices.are_in_order(result, @script.source.size)
  claim every splice in result {
    @replacements().has(splice) or any it in @rewordings { rewords(splice, it) }
  }

  claim every splice in @replacements() { result.has(splice) }
  claim every it in @rewordings {
    any splice in result { rewords(splice, it) }
  }

  reworded = @rewordings.map(it => Splice { start: it.start, end: it.end, text: it.text.value })
  splices.checked_by_start(@replacements() + reworded, @script.source.size)
}

// The text with those made. Unsettled mentions are left as they are.
pub fn Review.rewritten(self) -> Text {
  claim result == splices.spliced(@script.source, @script.source.size, @splices())

  splices.apply(@script.source, @splices())
}

// Whether these splices leave the bytes of the tokens from `start` up to `end`, in their own place.
spec fn leave_words(made: [Splice], script: Script, start: Int, end: Int) -> Bool {
  if not (0 <= start < end <= script.tokens.size) { return false }
  splices.leave(made, script.source, script.tokens[start].start, gap_start(script.tokens, end))
}

proof fn words_stay(found: Review, start: Int, end: Int) {
  require is_outside(found.rewordings, found.script.tokens, start, end)
  require every finding in found.findings {
    if is_approved(finding) { avoids(finding, start, end) }
  }

  claim leave_words(found.splices(), found.script, start, end)

  Script { source, tokens, .. } = found.script
  splices.the_rest_stays(
    source,
    source.size,
    found.splices(),
    tokens[start].start,
    gap_start(tokens, end),
  )
}

proof fn bytes_stay_or_move(found: Review, start: Int, end: Int) {
  spec source = found.script.source

  require 0 <= start < end <= source.size
  require if found.replacements() returns made { splices.avoid(made, start, end) }
  require every it in found.rewordings { wordings.carries(it, source, start, end) }

  claim splices.spliced(source, source.size, found.splices()).contains(source.bytes[start..end])
  claim if every it in found.rewordings { it.end <= start or end <= it.start } {
    splices.leave(found.splices(), source, start, end)
  }

  made = found.splices()
  if made.find_where(splice => splice.start < end and start < splice.end) is some(index) {
    splices.each_text_is_put_in(source, source.size, made, index)
  } else {
    splices.the_rest_stays(source, source.size, made, start, end)
  }
}

// The rest say what the claims above come to, for any text and whatever its owner decides.
pub proof fn marked_passages_stay(
  text: Str,
  target: Target,
  choices: Choices,
  tracked: Tracked,
  passage: Str,
  at: Size,
) {
  require passages.is_passage(passage), appears_at(text, passage, at)
  claim if review(text, target, choices, tracked) returns found
      and found.rewritten() returns after {
    after.contains(passage)
      and if every it in found.rewordings { it.end <= at or at + passage.size <= it.start } {
        appears_at(after, passage, moved(found.splices(), at))
      }
  }

  (found, end) = (review(text, target, choices, tracked), at + passage.size)
  passages.passage_is_marked(text, passage, at)
  prove every change in found.replacements() { change.end <= at or end <= change.start } by {
    prove passages.depth(text, change.start) == 0 and passages.depth(text, at + 1) > 0
  }

  bytes_stay_or_move(found, at, end)
}

pub proof fn protected_names_stay(
  text: Str,
  target: Target,
  choices: Choices,
  tracked: Tracked,
  name: phrases.Phrase,
  start: Size,
) {
  require target.protected.has(name), name.size > 0
  claim if review(text, target, choices, tracked) returns found
      and found.rewritten() returns after {
    tokens = found.script.tokens
    if phrases.is_written_at(tokens, start, name) {
      after.contains(text.bytes[tokens[start].start..gap_start(tokens, start + name.size)])
        and if is_outside(found.rewordings, tokens, start, start + name.size) {
          leave_words(found.splices(), found.script, start, start + name.size)
        }
    }
  }

  found = review(text, target, choices, tracked)
  if phrases.is_written_at(found.script.tokens, start, name) {
    prove every finding in found.findings { avoids(finding, start, start + name.size) }

    bytes_stay_or_move(
      found,
      found.script.tokens[start].start,
      gap_start(found.script.tokens, start + name.size),
    )
  }
}

// `mentions.find` claims that no mention starts in a link's target, or cuts another address.
pub proof fn addresses_stay(found: Review, start: Size, end: Size) {
  require is_outside(found.rewordings, found.script.tokens, start, end)
  require every at in start..end { found.script.tokens[at].in_address() }
  require every it in found.findings { it.mention.end <= start or end <= it.mention.start }
  claim leave_words(found.splices(), found.script, start, end)

  words_stay(found, start, end)
}

pub proof fn unapproved_mentions_stay(found: Review, index: Size) {
  require index < found.findings.size, not is_approved(found.findings[index])

  spec mention = found.findings[index].mention

  require is_outside(found.rewordings, found.script.tokens, mention.start, mention.end)

  claim leave_words(found.splices(), found.script, mention.start, mention.end)

  words_stay(found, mention.start, mention.end)
}

pub proof fn number_changes_only_safely_or_by_choice(
  text: Str,
  target: Target,
  choices: Choices,
  tracked: Tracked,
  index: Size,
) {
  require target.names.old_name.is_plural() != target.names.new_name.is_plural()
  claim if review(text, target, choices, tracked) returns found {
    if found.findings.get(index) is some(finding) {
      is_safe_or_chosen(finding, found.script.tokens)
        or not is_outside(
          found.rewordings, found.script.tokens, finding.mention.start, finding.mention.end,
        )
        or leave_words(found.splices(), found.script, finding.mention.start, finding.mention.end)
    }
  }

  found = review(text, target, choices, tracked)
  if found.findings.get(index) is some(finding)
      and not is_approved(finding)
      and is_outside(
        found.rewordings, found.script.tokens, finding.mention.start, finding.mention.end,
      ) {
    unapproved_mentions_stay(found, index)
  }
}
