# Notes

The program falls short of some of these rules in a few cases, which README.md lists as known limits.

## Rules that must always hold
1. A quotation or a historical passage that I marked stays exactly as I wrote it.
2. A name inside a longer protected name is never replaced, whatever anyone decides, and whatever
   formatting lies between its words.
3. During the transition, each changed page explains the old name exactly once, even when it
   includes shared text, unless its authors marked more than one explanation. Before and after the
   transition, the service adds none.
4. A doubtful mention changes only if the owner of its text said so, and no rename is scheduled
   while one is unsettled.
5. The public sees no draft, and nothing of a rename or a wording before the time that a publisher
   chose.
6. Once a rename has started, a later draft can't bring the old name back unless its owner chooses
   to keep it.
7. Someone who searches for the old name still finds the renamed pages.
8. When a rename changes a name's number, a mention outside the safe places that README.md lists
   changes only if its owner says so.
9. Replacing a name never changes an address, and a rename never changes where a link leads.
10. A mention that I chose to keep is never replaced unless I choose that later.
11. A wording only ever takes the place of the very paragraph that I wrote it for, so it never undoes
    anyone's later edit. A choice, too, reaches only the place that I gave it for.
12. No wording loses or alters a marked passage, a protected name or a link's target. It needn't keep
    any other address.
13. Settling a whole class never changes a choice or a wording that I've already given.
14. Settling a whole class saves all of its choices or none.
15. Replacing a whole class never overrides a warning of damage, unless that class is itself one.

## Other rules

### Reading a text
- A name matches whole words, whatever its capitals, spacing or line wrapping, and with a straight or
  a curly apostrophe. An abbreviation needs its capitals.
- A link's target runs to the bracket that closes it. A space inside its address ends it sooner, unless
  the address is between "<" and ">".
- A link's title follows its address, between double or single quotation marks or round brackets, and
  ends in the same paragraph, before any other link. The words outside titles are classed, repaired and
  explained as if there were none. A mention in a title is classed with the text around it, and its
  repair stays inside the title.
- A line that starts with ">" counts as being in quotation marks, and so does the rest of its paragraph.
- An include can't have a mark inside it.

### Protected names
- A protected name is protected even with emphasis, a link, an invisible character or the ">" of a
  quotation's next line inside it. So are its plural, and its spellings without an apostrophe or with
  hyphens, whether those join all of its words or just the old name's.
- A mention is protected too if it only partly overlaps a protected name, or is inside the new name or
  a name that a later rename brought in.
- Capitals don't matter, with one exception. A longer name's plural that has a small letter for the
  capital of its last word may be a verb, as in "Child Benefit acts as…". That mention is
  `maybe_longer_name`, ahead of any other doubt.

### Classes and repairs
- Emphasis or a link around any words doesn't hide a doubt, or make a place suitable for the
  explanation.
- A mention with emphasis or an invisible character between its words is `other_spelling`. If it's
  replaced, emphasis that began or ended inside it covers the whole new name.
- A mention isn't in a safe place if punctuation is in the way, as in "for **Tax Credits**",
  "- Tax Credits." and "add-on Tax Credits". A numbered line isn't a list item.
- A "the" that has to go, but is inside formatting that the name isn't, as in "**Claim the** Family
  Grant", is `unclear_article`. Replacing leaves it in.
- Replacing a mention repairs its possessive, even past emphasis or a link. A plural full name that
  ends in "s" takes the apostrophe alone, and so does an abbreviation's plural, as in "two EYSs'
  rates". Any other name or abbreviation takes the apostrophe and "s". The apostrophe keeps its style.
  A bare one is a possessive only after an "s", and outside quotation marks. One that's marked or
  protected stays as it is.

### Sharing and lapsing
A decision is a choice or a wording.

- **Sharing.** Paragraphs of one document share their decisions if they have the same words, are of one
  kind (heading, item or plain paragraph), and match in their own heading and each higher one, which is
  one with fewer "#". They share even if their marks or their mentions' classes differ, or one is in the
  draft. So a wording has to suit them all, apart from a text in which none of their mentions can change.
- **Lapsing.** A decision lapses when its paragraph, one of those headings or the old or new name is
  edited, even in just a heading's level or a name's number. A keep or a wording also lapses when one
  of the paragraphs that share it is edited. Marking or protecting a mention makes no keep lapse. A
  wording lapses if it would now be refused, or if marks are taken off its paragraph, and is then gone
  for good. Withdrawing a wording isn't a lapse.
- **After a lapse.** Once a keep or a wording has lapsed, each undecided mention in that document that
  would be `current` is `kept_before`, until the rename starts. Settling one doesn't clear the others,
  and nor does bringing the words back.
- **Drafts.** A draft is checked as if its lapses had happened, but changes nothing until it's
  published. Nor does a keep or a wording that only a draft has, which lapses if another draft is
  published. A keep overrules its owner's earlier approvals and wordings in a draft that lacks the kept
  words.
- **Forgetting.** Any choice, even for a whole class, forgets the decisions about words that neither the
  public text nor the draft has any more. In a document that has had a keep or a wording, an approval
  doesn't come back with its words once they've been unpublished. Once a rename has started, the choices
  that a wording had replaced no longer count.

### Wordings
- A wording leaves the spaces around its paragraph. It may change a link's words and title. It can't end
  in half of an include, or in a line that's just "#", "-" or "*".
- The protected names that it has to keep are those of its own rename. It may use that rename's new
  name, even if that's a started rename's old one.
- A wording of any length is saved while its rename is a draft. A text that it makes too long gets
  409 `too_long` at scheduling, or at once if the rename is already scheduled.
- A wording that's the same as its paragraph settles the mentions, but doesn't change the page.
- A page that a wording left with neither name is explained, and found by the old name, only until that
  text's next draft is published.

### Explanations
- The first suitable place is the first use of the full new name that's outside headings, brackets,
  quotation marks and marked passages, and isn't possessive, joined to a word or part of a longer
  name. A page that has none gets a sentence of its own, under its title if it starts with one.
- During the transition, a page that uses the new name, its abbreviation or a plural of either is
  explained even if it was never changed. A later draft that uses none of them isn't. A name isn't used
  where it's inside an address, or inside a longer name from another rename that has started.
- An author's explanation is the old name or its abbreviation just after words such as "formerly" or
  "used to be called". Where the name is marked, those words may be inside the mark or outside it, and the
  sentence may be in shared text, but neither name counts inside a longer one that's protected or is a
  rename's. Any other sentence that has both names isn't counted as an explanation if it's kept.

### Several renames
- Transitions may overlap, but only one rename may be waiting to start, and two that share a name can't
  be in transition together.
- A rename that has started can be reversed by another. The restored name's plural is then in use again
  too.
- A mention inside the longer new name of an earlier rename that has started is `maybe_longer_name`
  where it would be `current`. A rename whose full old name is a part of such a full name can't start
  during that transition, and gets 409 `overlap`, unless the editors list the longer name as protected.
- If the machine's clock is set back, a rename stays started, provided that anything has been saved
  since it did.

### Searching
- A name's plural counts as the name, and so does its spelling without an apostrophe. "A", "an" or "the"
  just before a name is ignored, and so is "'s" after it. Pages whose titles match come first.
- A search follows a later rename whose full old name is the new name or a part of it. If they overlap
  in another way, the first name finds a page that both changed only until its next draft is published.
- A page matches a name by its abbreviation, old or new, only where it has that abbreviation's words in a
  row, with their capitals or all in capitals. In a query, an abbreviation without its capitals finds the
  program's pages and also those with that plain word. It brings the notice of a rename only when it's the
  whole query.

### An earlier release's data
- A choice or a wording that an earlier release saved holds under its new id. It lapses if the document
  no longer has its words, or if it covered paragraphs that no longer share, even if only the draft has
  the other one. A keep on something that's no longer a mention doesn't count as lapsed, provided that its
  paragraph was still there at the upgrade. A wording for a paragraph that no longer has a mention lapses.
- The server makes a waiting rename's out-of-date texts again as it starts up, but not those of a rename
  that has started. Where such a text changed a mention that's now unsettled, the document stays wholly
  unchanged unless its owner settles it in time, and after the start its mentions count as kept.

### Members and limits
- An admin can't change their own role. Members aren't deleted, but can be made visitors.
- Only a document's current text and draft can be read.
- The limits are 2,000 documents of 50,000 bytes, before and after renaming; 10 includes on a page,
  and none in shared text; 100 renames, each with 100 protected names; 120 bytes in a name; 3,650
  days of notice and of transition; and 30 words in a search. One rename may save 50 MB of text,
  counting its word lists for searching.
