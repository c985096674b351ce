# Reviews

## 2027-01-09, at 4f7624e

All of this was seen on the built server. Unless a case says otherwise, Child Benefit becomes Early
Years Support, "Child Benefit Act" is protected, and `\n` is a line break.

I tried some 70 odd sentences, and ten minutes in all of random edits, choices, wordings, whole classes
and schedules, on ordinary and jumbled markup. I also tried strangers, a repeated request, two callers
at once, a kill while a class was being settled, a start while the server was down, 2,000 documents (500
of them near the longest size) and 100 renames. Settling a class held up: its counts matched the report,
it saved all or none, and it left alone a keep and a wording that raced with it.

### Bugs, worst first

1. **A link that has a title exposes a protected name, which is replaced unasked.**
   - Input: publish `See the [Child Benefit](/cb "About this benefit") Act for details.` and schedule.
   - Right: no change, by rule 2, and since NOTES.md protects a name with a link inside it. Without the
     title, it's `protected_name`.
   - Got: it's `current`, and the public reads `See the [Early Years Support](/cb "About this benefit") Act…`.
   - A title also hides a doubt: `Call the [Child Benefit](/cb "About") Office.` is `current`, and should
     be `maybe_longer_name`. And it hides an article: `[Make a](/claim "Claim form") Child Benefit claim.`
     is published with "a" before "Early Years Support".
2. **If an abbreviation spells a word, a search for the program lists every page with that word.**
   - Input: a page `# Claiming\n\nApply for Income Support online.`, and 60 pages like
     `# What is form 1?\n\nA form.` Start Income Support (IS) → Universal Credit (UC), and search for
     `Income Support`.
   - Right: the one page. The others have neither name, and "an abbreviation needs its capitals".
   - Got: 61 pages, and the renamed one isn't in the first 50, which defeats rule 7. A search for
     `Universal Credit` lists such pages too, and `when is my bin collected` says that Income Support was
     renamed. A new abbreviation does it as well: with "FIT", `Child Benefit` lists "Get a fit note" first.
3. **A name isn't recognized if it wraps from one line of a block quotation to the next.** NOTES.md
   knows ">" lines, and says that a name matches whatever its line wrapping.
   - `> Under the Child Benefit\n> Act you may claim.` should be `protected_name`. It's
     `in_quotation_marks`, and `replace` for that class publishes "Early Years Support\n> Act" (rule 2).
   - `> You can claim Child\n> Benefit online.` should be a doubt, but has no mention. After the start it
     can be published as a new draft, though on one line it gets 409 `old_wording` (rule 6).
   - `> Early Years Support was formerly\n> called Child Benefit.` should be an `explanation`. It can be
     kept, and with `Claim Child Benefit.` below it, the page then explains the name twice (rule 3).
4. **Some web addresses are rewritten.** NOTES.md says that nothing inside one is a mention.
   - `Apply at gov.uk/child-benefit today.` and `https://example.org/café/child-benefit` should have no
     mention. They're `joined`, and `replace` for that class publishes `gov.uk/Early Years Support` and
     `https://example.org/café/Early Years Support`. `WWW.GOV.UK/CHILD-BENEFIT` goes the same way.
   - With the abbreviations CB and EYS, `See https://example.org/wiki/Tax_(UK)?CB and Child Benefit` has
     two `current` mentions, and the address becomes `…?EYS` unasked.
5. **A wording undoes a later edit to its paragraph's line breaks.**
   - Input: publish `To claim Child Benefit: 1. Get the form. 2. Post it.`, and give it the wording
     `To claim it: 1. Get the form. 2. Post it.` Publish the paragraph again with each step on its own
     line, and schedule.
   - Right: the wording lapses, since by rule 11 it "never undoes anyone's later edit".
   - Got: scheduling succeeds, and the steps are back on one line.
6. **A long draft can't be checked once many renames have started.**
   - Input: start 100 unrelated renames, and `GET /documents/:slug/check` for a 49 KB draft whose lines
     are all `| 1/4/24 | £25.60 | £16.95 | 2.5% |`.
   - Right: 200 with no problems, since both are within NOTES.md's limits.
   - Got: 500 `over_cpu`. It first came at 43 renames, and at about 90 for prose, though that depends on
     the machine. Publishing still worked.

### For the owner to decide

README.md or NOTES.md allows each of these or names its gap, but each could hurt someone.

- **Should a keep follow its words (rule 10)?** Keep a `current` mention, move its paragraph into new
  shared text, and include that. The page reads as before, but the mention is replaced unasked. So is a
  kept one whose section is merged with another, if that has an identical paragraph that was approved.
- **Should settling a class forget a wording (rule 13)?** Give a draft's paragraph a wording, save another
  draft over it by mistake, settle a class, and restore the first draft. The wording is gone, though
  without that request it survives. NOTES.md allows this, but README.md and the ticket say "never".
- **Should a marked explanation count when it says "It"?** `Claim Child Benefit. [history]It was formerly
  called Child Benefit.[/history]` gets a second explanation, though marking is README.md's own remedy.
- **Should small letters be protected?** With the new name Child Benefit Plus, "You get Child Benefit plus
  a top-up" is `protected_name`. It keeps the old name, and its owner is neither asked nor able to choose.
- **Should these links be safe (rule 9)?** `[the form](/files/Claim for Child Benefit form.pdf)` has its
  target changed unasked. `[1]: /child-benefit` is `joined`, so `replace` breaks it. A wording may drop a
  bare `https://` address.
- **Should `Child [Benefit](/b)` be a doubt?** As README.md says, a later draft can bring it back unasked.
- **Should these be doubts?** Each is changed unasked: "In the 1990s Child Benefit was frozen", "‘My
  parents’ Child Benefit was late,’ she said", and "‘£20 of Child Benefit is not enough.’" So is "If you
  opt in Tax Credits are paid weekly", which becomes "Universal Credit … are paid". With dotted initials,
  "When on A.F.D.C. I got more" becomes "When on TANF. I got more".
- **Is 50 MB enough for one rename?** The site above, about 40 MB with a mention on every page, was
  settled and then got 409 `too_large`. No route renames a part of a site.
- **How should an owner learn the id of a mention that only a draft has?** README.md offers wordings for
  those, but no route lists them until the rename is scheduled, and then only the unsettled ones. I got
  one by publishing the same words in another document.

## 2027-01-09, a second look, at 4a77c52

The code hasn't changed since the review above, so its bugs still stand, and its conventions apply here.
I looked where it hadn't: renames that meet, pages with repeated sections, choices after the start, some
110 more sentences, and names with punctuation. These held up:
- Data from the first release (fd49c4f), upgraded with a rename drafted, waiting or started.
- Each data file cut short, a second server on the same data, and data reached through a link.
- A demoted owner, two admins demoting each other at once, and malformed or misspelled start times.
- A 540 KB page under 100 transitions, which took up to 1.2 seconds, and searches of 2,000 documents of
  49 KB after 30 renames, which took under 0.1.

### Bugs, worst first

1. **A wording or a choice reaches another section, if its heading has the same words.**
   - Input: publish `## England\n\n### How to claim\n\nApply for Child Benefit online.`, and give that
     paragraph the wording `Ask your English council.` Publish it again with a second section that's the
     same but for `## Scotland`, and schedule.
   - Right: Scotland's reads "Apply for Early Years Support online." By rule 11 a wording takes the place
     of "the very paragraph that I wrote it for", and NOTES.md shares decisions only "under one heading".
   - Got: both sections read "Ask your English council.", with no refusal or doubt.
   - Such mentions have one id, so keeping Scotland's and then approving England's replaces both (rule 10).
2. **A search mixes up two programs that share an abbreviation.**
   - Input: the pages `Apply for Housing Aid online.` and `Go to Urgent Care.` Start Housing Aid (HA) →
     Universal Credit (UC), and then Urgent Care (UC) → Walk-in Service (WS). Search for `Housing Aid`.
   - Right: the first page and one notice. NOTES.md follows a later rename only by its "full old name".
   - Got: both pages, and a second notice, that Urgent Care became Walk-in Service.
   - Two old abbreviations do it too. After Child Benefit (CB) and Carer Bonus (CB) get separate new
     names, `Child Benefit` and `Early Years Support` each list the page `Claim Carer Bonus.`
3. **A quotation is rewritten unasked if it has another inside it.**
   - Input: `“The “new” Child Benefit is a joke,” she said.`, or `“They call it "Child Benefit" now,” she said.`
   - Right: `in_quotation_marks`, which waits for its owner (rule 4). No explanation goes there either.
   - Got: `current`, and `“The “new” Early Years Support (formerly called Child Benefit) is a joke,” she said.`
   - An inch mark does the same: `Send a 2" photo, and write "Child Benefit" on it.`
4. **After the start, the report says that a mention was replaced when it wasn't.**
   - Input: publish `Apply for Child Benefit online.`, keep the mention, and start. Then choose `replace`
     for it by its id.
   - Right: either the page changes, or the owner is told that it takes a new draft.
   - Got: 204. The report has `replaced: 1` and `kept: 0`, and the mention's outcome is `replaced`, but the
     public still reads "Child Benefit", even after a restart.
5. **A publisher can publish a draft that they never saw, if its slug was used again.**
   - Input: a publisher reads the draft of x at revision 1. Someone deletes x, and an editor creates it
     with other text. The publisher then publishes x with `{"revision":1}`.
   - Right: 409, since by README.md a revision that's stale is refused.
   - Got: 204, and the other text is public.
6. **Some apostrophes hide a name,** though NOTES.md matches any "style of apostrophe".
   - Input: rename Jobseeker's Allowance, with the page `Apply for Jobseekerʼs Allowance.` (U+02BC).
   - Right: a mention, as with ’.
   - Got: none, so the page keeps the old name, and the same text can be published after the start
     (rule 6). An acute or a grave accent typed for the apostrophe isn't found either.
7. **An explanation can be misplaced.**
   - With the new name `Kids First Inc.`, `Apply to Child Benefit. We can help.` becomes `Apply to Kids
     First Inc. (formerly called Child Benefit) We can help.` Its first sentence should still have a stop.
   - `# About Child Benefit: [quote]a lifeline[/quote]\n\nRates.` gets its sentence above the title, and so
     does a page with a line before its title. NOTES.md puts it "under its title".
   - If a text starts with a byte order mark (U+FEFF), as a pasted file may, `# Child Benefit` isn't a
     heading. The page has no title, and the explanation goes in that line.
8. **A link whose words start with "/" is refused.** `See [/rates](/rates).` should be saved, since
   README.md says that links are plain text. It gets 400 `bad_markup`, about a closing mark.

### For the owner to decide

- **Should settling a class pass over a mention that has a second doubt?** A mention shows only its first.
  So `replace` for `maybe_history`, the ticket's own example, also changes "From April 2027, call the Child
  Benefit Office" and an address like `help@CB.org` in such a sentence. It gives "From April 2027,
  Universal Credit … are paid weekly" and "From April 2027, your new the Family Grant". The owner never
  sees `maybe_longer_name`, `joined`, `unclear_number` or `unclear_article` for those.
- **Should an earlier rename's new abbreviation be a doubt?** With bug 2's renames, "Apply for Housing Aid
  online. Your HA is paid monthly." ends up as "Your WS is paid monthly", unasked, if its page also
  mentions Urgent Care.
- **What should a page say when two programs merge?** Income Support and Housing Benefit can't both be in
  transition to Universal Credit. If one follows the other, a page that only ever had Income Support reads
  "Universal Credit (formerly called Housing Benefit)" in the second's preview.
- **Should a part of the old name still find a page (rule 7)?** `jobseeker`, `jobseeker allowance` and
  `benefit rates` each found their page before its rename, and nothing after it. That's even while the
  page reads "(formerly called Child Benefit) rates".
- **Should near spellings be doubts?** These aren't mentions, so they stay and nobody is told: "a Tax
  Credit claim" for Tax Credits, "Jobseekers' Allowance", "Employment & Support Allowance" for a name with
  "and", and "E.S.A." for ESA.
- **Should these be doubts too?** Each is changed unasked: "Child Benefit began on 4 Apr. 1977", "In 1977
  Mr. Ennals launched Child Benefit", a quotation that runs on into a list or a second paragraph, "Child
  Benefit is changing its name", and "Section 8(a)" when Section 8 is renamed. "You may get a Tax Credit."
  becomes "…a Family Payments", since "a" is a safe place. With `takes_the`, replacing in the image
  `![Child Benefit](/logo.png)` is a doubt, but `replace` breaks it: `!The [Family Grant](/logo.png)`.
- **Should an editor's slip erase owners' wordings?** Changing the new abbreviation and changing it back
  loses them for good, and the editor gets no warning.
- **Should `too_long` name its document?** One page near 50,000 bytes stops the whole rename, and neither
  the refusal, the report nor the preview says which.

## Since those reviews

The first review's bugs 1, 2 and 4 are mended, and so is the protected name in its bug 3. So are the second's
bug 1, and its first question, about a second doubt. The rest stand.
