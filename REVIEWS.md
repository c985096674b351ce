# Reviews

## 2027-01-09, at 4f7624e

All of this was seen on the built server. Unless a case says otherwise, Child Benefit becomes Early
Years Support, "Child Benefit Act" is protected, and `\n` is a line break.

I tried some 70 odd sentences, and ten minutes in all of random edits, choices, wordings, whole classes
and schedules, on ordinary and jumbled markup. I also tried strangers, a repeated request, two callers
at once, a kill while a class was being settled, a start while the server was down, 2,000 documents (500
of them near the longest size) and 100 renames. Settling a class held up: its counts matched the report,
it saved all or none, and it left alone a keep and a wording that raced with it.

### Bugs, worst first

1. **A link that has a title exposes a protected name, which is replaced unasked.**
   - Input: publish `See the [Child Benefit](/cb "About this benefit") Act for details.` and schedule.
   - Right: no change, by rule 2, and since NOTES.md protects a name with a link inside it. Without the
     title, it's `protected_name`.
   - Got: it's `current`, and the public reads `See the [Early Years Support](/cb "About this benefit") Act…`.
   - A title also hides a doubt: `Call the [Child Benefit](/cb "About") Office.` is `current`, and should
     be `maybe_longer_name`. And it hides an article: `[Make a](/claim "Claim form") Child Benefit claim.`
     is published with "a" before "Early Years Support".
2. **If an abbreviation spells a word, a search for the program lists every page with that word.**
   - Input: a page `# Claiming\n\nApply for Income Support online.`, and 60 pages like
     `# What is form 1?\n\nA form.` Start Income Support (IS) → Universal Credit (UC), and search for
     `Income Support`.
   - Right: the one page. The others have neither name, and "an abbreviation needs its capitals".
   - Got: 61 pages, and the renamed one isn't in the first 50, which defeats rule 7. A search for
     `Universal Credit` lists such pages too, and `when is my bin collected` says that Income Support was
     renamed. A new abbreviation does it as well: with "FIT", `Child Benefit` lists "Get a fit note" first.
3. **A name isn't recognized if it wraps from one line of a block quotation to the next.** NOTES.md
   knows ">" lines, and says that a name matches whatever its line wrapping.
   - `> Under the Child Benefit\n> Act you may claim.` should be `protected_name`. It's
     `in_quotation_marks`, and `replace` for that class publishes "Early Years Support\n> Act" (rule 2).
   - `> You can claim Child\n> Benefit online.` should be a doubt, but has no mention. After the start it
     can be published as a new draft, though on one line it gets 409 `old_wording` (rule 6).
   - `> Early Years Support was formerly\n> called Child Benefit.` should be an `explanation`. It can be
     kept, and with `Claim Child Benefit.` below it, the page then explains the name twice (rule 3).
4. **Some web addresses are rewritten.** NOTES.md says that nothing inside one is a mention.
   - `Apply at gov.uk/child-benefit today.` and `https://example.org/café/child-benefit` should have no
     mention. They're `joined`, and `replace` for that class publishes `gov.uk/Early Years Support` and
     `https://example.org/café/Early Years Support`. `WWW.GOV.UK/CHILD-BENEFIT` goes the same way.
   - With the abbreviations CB and EYS, `See https://example.org/wiki/Tax_(UK)?CB and Child Benefit` has
     two `current` mentions, and the address becomes `…?EYS` unasked.
5. **A wording undoes a later edit to its paragraph's line breaks.**
   - Input: publish `To claim Child Benefit: 1. Get the form. 2. Post it.`, and give it the wording
     `To claim it: 1. Get the form. 2. Post it.` Publish the paragraph again with each step on its own
     line, and schedule.
   - Right: the wording lapses, since by rule 11 it "never undoes anyone's later edit".
   - Got: scheduling succeeds, and the steps are back on one line.
6. **A long draft can't be checked once many renames have started.**
   - Input: start 100 unrelated renames, and `GET /documents/:slug/check` for a 49 KB draft whose lines
     are all `| 1/4/24 | £25.60 | £16.95 | 2.5% |`.
   - Right: 200 with no problems, since both are within NOTES.md's limits.
   - Got: 500 `over_cpu`. It first came at 43 renames, and at about 90 for prose, though that depends on
     the machine. Publishing still worked.

### For the owner to decide

README.md or NOTES.md allows each of these or names its gap, but each could hurt someone.

- **Should a keep follow its words (rule 10)?** Keep a `current` mention, move its paragraph into new
  shared text, and include that. The page reads as before, but the mention is replaced unasked. So is a
  kept one whose section is merged with another, if that has an identical paragraph that was approved.
- **Should settling a class forget a wording (rule 13)?** Give a draft's paragraph a wording, save another
  draft over it by mistake, settle a class, and restore the first draft. The wording is gone, though
  without that request it survives. NOTES.md allows this, but README.md and the ticket say "never".
- **Should a marked explanation count when it says "It"?** `Claim Child Benefit. [history]It was formerly
  called Child Benefit.[/history]` gets a second explanation, though marking is README.md's own remedy.
- **Should small letters be protected?** With the new name Child Benefit Plus, "You get Child Benefit plus
  a top-up" is `protected_name`. It keeps the old name, and its owner is neither asked nor able to choose.
- **Should these links be safe (rule 9)?** `[the form](/files/Claim for Child Benefit form.pdf)` has its
  target changed unasked. `[1]: /child-benefit` is `joined`, so `replace` breaks it. A wording may drop a
  bare `https://` address.
- **Should `Child [Benefit](/b)` be a doubt?** As README.md says, a later draft can bring it back unasked.
- **Should these be doubts?** Each is changed unasked: "In the 1990s Child Benefit was frozen", "‘My
  parents’ Child Benefit was late,’ she said", and "‘£20 of Child Benefit is not enough.’" So is "If you
  opt in Tax Credits are paid weekly", which becomes "Universal Credit … are paid". With dotted initials,
  "When on A.F.D.C. I got more" becomes "When on TANF. I got more".
- **Is 50 MB enough for one rename?** The site above, about 40 MB with a mention on every page, was
  settled and then got 409 `too_large`. No route renames a part of a site.
- **How should an owner learn the id of a mention that only a draft has?** README.md offers wordings for
  those, but no route lists them until the rename is scheduled, and then only the unsettled ones. I got
  one by publishing the same words in another document.
