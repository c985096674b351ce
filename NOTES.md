# Notes

## Open questions about the spec
- **Should a wording have to keep an address that isn't a link's target?** Rule 9 says that a rename never
  changes an address, but a wording is its owner's own text, and rule 12 lists only links' targets. We left
  that as it was, so a wording may drop or change "gov.uk/child-benefit".
- **Should a saved decision lapse if only the draft has the other paragraph?** An earlier release didn't
  record which of two identical paragraphs a decision was given for, and it could have been the draft's.
  So it lapses at the upgrade, even for the public text.

## Rules that must always hold
1. A quotation or a historical passage that I marked stays exactly as I wrote it.
2. A name inside a longer protected name is never replaced, whatever anyone decides, and whatever
   formatting lies between its words.
3. During the transition, each changed page explains the old name exactly once, even when it
   includes shared text, unless its authors marked more than one explanation. Before and after the
   transition, the service adds none.
4. A doubtful mention changes only if the owner of its text said so, and no rename is scheduled
   while one is unsettled.
5. The public sees no draft, and nothing of a rename or a wording before the time that a publisher
   chose.
6. Once a rename has started, a later draft can't bring the old name back unless its owner chooses
   to keep it.
7. Someone who searches for the old name still finds the renamed pages.
8. When a rename changes a name's number, a mention outside the safe places that README.md lists
   changes only if its owner says so.
9. A rename never changes an address, or where a link leads.
10. A mention that I chose to keep is never replaced unless I choose that later.
11. A wording only ever takes the place of the very paragraph that I wrote it for, so it never undoes
    anyone's later edit. A choice, too, reaches only the place that I gave it for.
12. No wording loses or alters a marked passage, a protected name or a link's target.
13. Settling a whole class never changes a choice or a wording that I've already given.
14. Settling a whole class saves all of its choices or none.
15. Replacing a whole class never overrides a warning of damage, unless that class is itself one.

## Other rules
- There are two stages: the transition, which has the new name and an explanation, and what follows
  it, which has the new name alone. The publisher chooses the start, and the editors' period sets the
  end. All pages switch at the same moment.
- Transitions may overlap, but only one rename may be waiting to start.
- The check of a later draft refuses to publish it, and suggests a text.
- A mention isn't in a safe place if punctuation is in the way, so a change of number waits for the
  owner in "for **Tax Credits**", "- Tax Credits." and "add-on Tax Credits". A numbered line isn't a
  list item.
- A rename that an earlier release scheduled keeps its start. If it has started, its pages stay as
  they are. If it's still waiting, the server makes any out-of-date text again as it starts up. Where
  that text changed a mention that's now unsettled, the document stays wholly unchanged unless its
  owner settles it in time, and after the start its mentions count as kept.
- A name isn't a mention if a link begins or ends inside it.
- A name matches whole words, whatever its capitals, spacing, line wrapping or style of apostrophe.
  An abbreviation needs its capitals. Nothing inside a web address, a path, a file name or an email
  address is a mention, or a use of the new name. README.md says how those are told.
- A link's target is a web address. It runs to the bracket that closes it, but a space inside the
  address ends it sooner, unless that's between "<" and ">".
- A link's title follows its address, between double or single quotation marks or round brackets, and
  ends in the same paragraph, before any other link. The words outside titles are classed, repaired and
  explained as if there were none. So a full name in a title doesn't vouch for an abbreviation outside it.
  A mention in a title is classed with the text around it, and its repair stays inside the title.
- A mention with emphasis or an invisible character between its words is `other_spelling`. If it's
  replaced, emphasis that began or ended inside it covers the whole new name.
- A protected name is protected even with emphasis, a link, an invisible character or the ">" of a
  quotation's next line inside it, as in "Scottish **Child Benefit**". So are its plural, and its
  spellings without an apostrophe or with hyphens, whether those join all of its words or just the old
  name's. Capitals don't matter, with one exception: a plural that has a small letter for the capital
  of its last word may be a verb, as in "Child Benefit acts as…". That mention is `maybe_longer_name`,
  ahead of any other doubt. The same goes for the plural of a new name that contains the old one.
- Emphasis or a link around any words doesn't hide a doubt, or make a place suitable for the
  explanation.
- A "the" that has to go, but is inside formatting that the name isn't, as in "**Claim the** Family
  Grant", is `unclear_article`. Replacing leaves it in, so its owner may want to reword it.
- Replacing a mention repairs its possessive, even past emphasis or a link. A plural full name that
  ends in "s" takes the apostrophe alone, and so does an abbreviation's plural, as in "two EYSs'
  rates". Any other name or abbreviation takes the apostrophe and "s". The apostrophe keeps its style.
  A bare one is a possessive only after an "s", and outside quotation marks. One that's marked or
  protected stays as it is.
- A line that starts with ">" counts as being in quotation marks, and so does the rest of its paragraph.
- A mention that only partly overlaps a protected name is protected too. So is one inside the new
  name, or inside a name that a later rename brought in.
- A decision lasts until its paragraph, a heading that it's under, or the old or new name is edited.
  That includes a change to a name's number, or to how many "#" a heading has.
- Identical paragraphs share their decisions only if they're of one kind (heading, item or plain
  paragraph), and match in their own heading and in each higher heading that they're under. A higher
  heading has fewer "#". Only the headings of their own document count.
- Once a keep has lapsed, for any reason, each undecided mention in that document that would be
  `current` is `kept_before`, until that rename starts. Settling one doesn't clear the others, and nor
  does bringing the words back. Editing one of two identical paragraphs makes their keep lapse, but
  marking or protecting a mention doesn't.
- A draft that would make a keep lapse is checked in that way too, but changes nothing until it's
  published. Nor does a keep that only a draft has, which lapses if another draft is published.
- A choice or a wording that an earlier release saved still holds, under a new id. It lapses if it covered
  paragraphs that no longer share, counting the draft's along with the public text's, or if the document
  no longer has its words. A keep on something that's no longer a mention doesn't count as lapsed,
  provided that its paragraph was still there at the upgrade. A wording for a paragraph that no longer has
  a mention does lapse, since it would now be refused.
- A keep overrules its owner's earlier approvals and wordings in a draft that lacks the kept words. In
  a document that has had a keep or a wording, an approval doesn't come back with its words once
  they've been unpublished.
- Until a rename starts, an owner may give one choice to every unsettled mention of a class in their
  own published documents. Those are ordinary choices, and set no standing rule. So an identical
  paragraph shares them, even if it's in the draft or its mention has another class. Decisions about
  words that neither the public text nor the draft has any more are then forgotten, as after any choice.
- Settling a class leaves someone else's shared text unsettled, even on the caller's own page. Keeping a
  class passes over a mention if its keep would overrule a draft's approval or wording.
- Until a rename starts, a document's owner may give a paragraph, a heading or an item its own wording,
  which replaces it exactly. Its "# " or "- " stays, and so do the spaces around it.
- Paragraphs that share decisions share a wording, even if their marks differ or one is in the draft.
  So it's refused unless it suits them all. The public text or the draft is left out of that if none of
  the paragraph's mentions can change there.
- A wording has to have the names that its own rename protects, and each link's address. A link's words
  and title may change. It can't end in half of an include, or in a line that's just "#", "-" or "*".
- A wording may use its rename's new name, even if that's a started rename's old one.
- A wording lapses when a keep would, when it would now be refused, or when marks are taken off its
  paragraph. It's then gone for good, and counts as a lapsed keep. Withdrawing one isn't a lapse.
- A wording of any length is saved while its rename is a draft. A text that it makes too long gets
  409 `too_long` at scheduling, or at once if the rename is already scheduled.
- A wording that's the same as its paragraph settles the mentions, but doesn't change the page.
- Once a rename has started, the choices that a wording had replaced no longer count. A page that a
  wording left with neither name is explained, and found by the old name, until that text's next draft
  is published.
- An include can't have a mark inside it.
- Shared text has its own owner, whose decisions apply to every page that includes it.
- The first suitable place is the first use of the full new name that's outside headings, brackets,
  quotation marks and marked passages, and isn't possessive, joined to a word or part of a longer
  name. A page that has none gets a sentence of its own, under its title.
- Inside a longer name from another rename that has started, the new name isn't explained, and
  doesn't count as used.
- During the transition, a page that uses the new name, its abbreviation or a plural of either is
  explained even if it was never changed. A later draft that uses none of them isn't explained.
- An author's explanation is recognized by words such as "formerly" or "used to be called" just before
  the old name. Unless it's marked, it has to be reworded or marked. Any other sentence that has both
  names is left to its owner, and isn't counted as an explanation if it's kept.
- A marked old name, or its abbreviation, is the page's explanation when it follows such words, inside
  the mark or outside it, and its sentence has the full new name. The service then adds none for that
  rename, also where the sentence is in shared text. Neither name counts inside a longer one that's
  protected or is a rename's.
- While a rename waits to start, a draft may use the old name, but its doubtful mentions have to be
  settled before it's published. The waiting rename then applies to it.
- A mention inside the longer new name of an earlier rename that has started is `maybe_longer_name`
  where it would be `current`. A rename whose full old name is a part of such a full name can't start
  during that transition, and gets 409 `overlap`. If the editors list the longer name, it's protected
  and nothing is refused. A rename that's already scheduled keeps its start.
- Two renames that share a name can't be in transition together. One that has started can't be edited
  or called off, but another can reverse it. The restored name's plural is then in use again too.
- If the machine's clock is set back, a rename stays started, provided that anything has been saved
  since it did.
- A search by an old name works for good, and names its replacement once the rename has started.
  A name's plural counts as the name, and so does its spelling without an apostrophe. "A", "an" or
  "the" just before a name is ignored, and so is "'s" after it. Pages whose titles match come first.
  The search follows a later rename whose full old name is the new name or a part of it. If they
  overlap in another way, the first name finds a page that both changed only until its next draft is
  published.
- A page matches a name by its abbreviation, old or new, only where it has that abbreviation's words in a
  row, with their capitals or all in capitals. In a query, an abbreviation without its capitals finds the
  program's pages and also those with that plain word. It brings the notice of a rename only when it's the
  whole query.
- Only a document's current text and draft can be read. There's no history of revisions.
- An admin can't change their own role. Members aren't deleted, but can be made visitors.
- The limits are 2,000 documents of 50,000 bytes, before and after renaming; 10 includes on a page,
  and none in shared text; 100 renames, each with 100 protected names; 120 bytes in a name; 3,650
  days of notice and of transition; and 30 words in a search. One rename may save 50 MB of text,
  counting its word lists for searching.
