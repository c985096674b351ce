# Renaming a public program

An HTTP service that carries a government program's new name through its pages in stages. It
classifies each mention of the old name, repairs articles, capitals and possessives, leaves
quotations, history and protected names alone, and says "formerly called" once on each page during
the transition.

## Running it

    stet build
    ADMIN_NAME=ada ADMIN_PASSWORD='a long password' tmp/main

It listens on 127.0.0.1:8080 (`HOST`, `PORT`) and keeps its data in data/ (`DATA`). In another shell:

    S=http://127.0.0.1:8080
    field() { sed "s/.*\"$1\":\"\([^\"]*\)\".*/\1/"; }
    TOKEN=$(curl -s $S/login --json '{"name":"ada","password":"a long password"}' | field token)
    staff() { curl -s -H "Authorization: Bearer $TOKEN" "$@"; }

    staff $S/documents --json '{"slug":"rates","owner":"ada",
      "text":"# Child Benefit\nMake a Child Benefit claim. [history]Child Benefit began in 1977.[/history]"}'
    staff $S/documents/rates/publish --json '{"revision":1}'
    ID=$(staff $S/renames --json '{"old_name":{"full":"Child Benefit","abbreviation":"CB"},
      "new_name":{"full":"Early Years Support","abbreviation":"EYS"},
      "protected_names":["Child Benefit Act"],"transition_days":90}' | field id)
    staff $S/renames/$ID/documents/rates
    staff -X PUT $S/renames/$ID/schedule --json '{"revision":1}'
    curl -s $S/pages/rates
    curl -s "$S/search?q=child+benefit"

The page now reads:

    # Early Years Support
    Make an Early Years Support (formerly called Child Benefit) claim. [history]Child Benefit began in 1977.[/history]

The first start on an earlier release's data gives each saved choice and wording a new mention id, which
takes about 30 seconds for a rename with choices in 2,000 of the longest documents. Back the data up first,
since that release wouldn't know the new ids. NOTES.md says which decisions lapse, so if a rename is
waiting, look at its report afterward.

## Text

A document is a `page` or a `shared_text`. Blank lines separate paragraphs, `# ` starts a heading and
`- ` an item. `[quote]…[/quote]` and `[history]…[/history]` mark passages that never change. A
paragraph that's just `[include slug]` brings in shared text. Pages are sent with their marks, for a
front end to style and escape. Emphasis with `*` or `_`, and links like `[Rates](/rates "A title")`, are plain
text that a rename looks past. A link's target is a web address, so nothing in it is a mention.

Nor is anything in another **address**: a web address, a path, a file name or an email address. That's a run
of characters with no space in it that has one of these signs:
- It starts with a slash, or has one just after ":" or "=", as in `/rates` or `https://`.
- It has "@" before a word, as in `help@CB.org`.
- It has a stop before two small letters or two capitals, as in `gov.uk` or `RATES.PDF`.

A run also ends at a link, a double quotation mark, `<`, `>`, `|` or `—`. The rule can go wrong both ways.
`forms/child-benefit` has no sign, so it's a `joined` mention, and the words before a space in
`Child Benefit form.pdf` are an ordinary one. A missing space can hide a name, as in "Child Benefit.it is" or
"Child Benefit,gov.uk". A name that itself has a whole address, such as "GOV.UK Verify", is still renamed.

A name that a link splits, as in "Child [Benefit](/b)", isn't found, since it can't be told from
"[Your child](/a) [Benefit rates](/b)". So it's neither renamed nor held up in a later draft.

## Routes

Each role includes those before it: `visitor`, `owner`, `editor`, `publisher` and `admin`. Staff are
all but visitors. `revision` is the one that you last read, and a stale one gets 409.

| Route | Who | Body, or what it does |
|-|-|-|
| `GET /pages/:slug` | anyone | The page as it reads now |
| `GET /search?q=&skip=` | anyone | Pages with all the words, 50 at a time, by the old name or the new. A page's abbreviation needs its capitals |
| `POST /join`, `/login` | anyone | `name`, `password`. A new member is a visitor. `POST /logout` ends a session |
| `PUT /members/:name/role` | admin | `role` |
| `POST /documents` | editor | `slug`, `owner`, `text`, `kind`. It starts as a draft |
| `GET /documents`, `/documents/:slug` | staff | The list, or one document's text and draft |
| `PUT /documents/:slug/draft` | its owner, editor | `revision`, `text` |
| `GET /documents/:slug/check` | staff | The old wording in its draft, and a suggested text |
| `POST /documents/:slug/publish` | its owner, publisher | `revision` |
| `PUT /documents/:slug/owner` | publisher | `owner` |
| `DELETE /documents/:slug` | publisher | Refused while a page includes it |
| `POST /renames` | editor | `old_name`, `new_name`, `protected_names`, `transition_days` |
| `PUT`, `DELETE /renames/:id` | editor | Until it's scheduled. `PUT` takes the same, and `revision` |
| `GET /renames`, `/renames/:id` | staff | With its stage: `draft`, `scheduled`, `transition` or `complete` |
| `GET /renames/:id/documents?owner=` | staff | How many mentions each document has to replace, reword, keep or settle |
| `GET /renames/:id/documents/:slug` | staff | Each mention's `id`, `class`, context, `paragraph`, and replacement or `wording` |
| `POST /renames/:id/documents/:slug/decisions` | its owner alone | `{"choices": {"MENTION_ID": "keep"}}` |
| `POST /renames/:id/decisions` | staff, for their own documents | Until it starts. `class`, `choice` |
| `PUT`, `DELETE /renames/:id/documents/:slug/wordings/:mention` | its owner alone | Until it starts. `PUT` takes `text`, and may have `keep_old_names` |
| `GET /renames/:id/preview/:slug?stage=` | staff | The page at `transition` or `complete` |
| `PUT /renames/:id/schedule` | publisher | `revision`, and `starts` (RFC 3339) unless it's to start now |
| `DELETE /renames/:id/schedule` | publisher | Calls it off before it starts |

A name has `full`, and may have `abbreviation` and `takes_the` (as in "the Family Grant"). "A" or "an"
is guessed from the spelling, unless you give `article` or `abbreviation_article`. It may also have
`plural`, true or false. Without that, it's plural if its full form ends in "s" but not in "ss" or
"us", whatever its capitals. An abbreviation has its name's number.

| A mention's class | What happens |
|-|-|
| `quotation`, `history`, `protected_name` | It never changes |
| `current` | It's replaced, unless its owner keeps it |
| `in_quotation_marks`, `beside_new_name`, `maybe_history`, `joined`, `maybe_longer_name`, `plural`, `other_spelling`, `lone_abbreviation`, `unclear_article`, `unclear_number`, `kept_before` | Its owner chooses `keep`, `replace`, or `replace_name_only`, which leaves the article and the possessive alone |
| `explanation` | It's an author's own "formerly called", and has to be edited out, given a wording or marked as history |

Identical paragraphs of one kind share a decision if their own heading and all of the higher ones match.
It lasts until its paragraph, any of those headings or the names change. Once a `keep` has lapsed in
that way, each undecided mention in its document that would be `current` is `kept_before`, until the
rename starts.

A marked "formerly called Child Benefit" is its page's explanation if its sentence has the full new
name, and the service then adds none. Marked passages never change, so a page whose authors marked two
explanations, or included one twice, has both.

When just one of the old and new names is plural, a mention that would be `current` is
`unclear_number`, and its owner settles it or rewords the sentence. It stays `current` in two safe
places: as the whole of a heading or of a list item, and directly after one of these words in its
sentence: a, an, about, for, from, in, into, of, on, to, with, without. Verbs are never changed. Words
farther off, as in "about Tax Credits, which are…" or a later "They…", are neither repaired nor flagged.

## Settling a whole class

    staff $S/renames/$ID/decisions --json '{"class":"maybe_history","choice":"replace"}'

This gives one choice to every unsettled mention of that class in the published pages and shared texts
that you own. It answers with `{"settled": 2, "documents": ["a", "b"]}`: how many mentions it settled, as
the report counts them, and the documents whose own text has them. Each is an ordinary choice, and all
are saved or none. A class that isn't one of doubts, `explanation` included, gets 409 `not_decidable`, and
a rename that has started gets 409 `started`.

It never changes a choice or withdraws a wording. These stay unsettled, and aren't counted:
- A mention that only a draft has.
- One in someone else's shared text, even on your page.
- For `replace` and `replace_name_only`, one that would also have been `joined`, `maybe_longer_name`,
  `unclear_article` or `unclear_number`, or whose identical paragraph would. Those four warn that a
  replacement may damage the text. It keeps its class, and you can still settle it by its id. If the class
  that you're settling is one of the four, nothing is passed over for this.
- For `keep`, one whose keep would overrule an approval or a wording in your draft. That's when the draft
  has a wording for its paragraph, or lacks that paragraph and has an approval or a wording for one that
  isn't public. You can still keep it by its id.

On 2,000 documents of the longest size, 300,000 choices take under 10 seconds, and so do 3 million keeps,
which need 2 GB. Texts that are nothing but an abbreviation can have 33 million, and keeping those took
about 90 seconds and 15 GB.

## A paragraph's own wording

No choice can turn "Tax Credits are paid weekly" into "Universal Credit is paid weekly", so an owner
can write the whole paragraph beforehand. Send it to the id of any of its mentions that's open to a
choice or is an `explanation`, in the public text or the draft. A heading or an item counts as a
paragraph, without its "# " or "- ". A paragraph with no mention can't be reworded.

From the start, and in previews, the paragraph is exactly that text. Its mentions are `reworded`, apart
from those that never change, and its page is explained and found like any other changed page. A
wording is refused for the first of these:

| Refusal | When |
|-|-|
| 409 `not_decidable` | It's for any other mention, or a marked passage runs into or out of the paragraph |
| 400 `bad_markup` | It's blank, has bad marks or an include, or wouldn't stay one paragraph of the same kind |
| 409 `must_stay` | It lacks one of the paragraph's marked passages, protected names or links' targets, byte for byte and as often as before |
| 409 `old_wording` | It has this rename's old name or a started rename's, neither marked nor protected. `"keep_old_names": true` allows those, but never an unmarked explanation |

A second wording replaces the first. `DELETE` withdraws it, and so does a later choice in its
paragraph, and the earlier choices there then apply again. Once the rename is scheduled, either gets
409 `unsettled` if it would leave a public mention unsettled. A wording lapses when a keep would, when
it would now be refused, or when marks are taken off its paragraph. It's then never applied, and counts
as a lapsed keep. A draft's paragraph can be given its own before that's published.

## What's proved, and what's tested

The numbers are those of the rules in NOTES.md. A *rewrite* is what a rename makes of one document's
text. The proofs hold for every text, choice, wording and stored state. They trust the store, and say
nothing of a request that panics.

Three jobs that many rules rely on are only tested, and REVIEWS.md has cases where the first two go wrong:
- **Reading a text:** finding its words, links, titles, addresses, headings, names and authors' explanations, and
  classifying each mention. The proofs about mentions cover just those that were found.
- **Tying a choice or a wording to its paragraph and section,** noticing when those have been edited, and
  carrying over what an earlier release saved.
- **Saving the right rewrite:** that it's made from the rename's names and the owner's choices, and that
  scheduling saves just what it worked out, and only if the site hasn't changed meanwhile.

| Rule | Proved | Also only tested |
|-|-|-|
| 1. Marked passages | A rewrite keeps each passage and its marks byte for byte, in place or in its paragraph's wording. Each passage of a page or its shared text reaches the public. This includes finding the passages | That a rewrite leaves well-formed marks |
| 2. Protected names | A rewrite keeps a listed name byte for byte, in place or in its paragraph's wording, where its words stand together with only spaces or marks between them | Its other spellings, such as a plural, and a name with emphasis, a link, a link's title or a quotation's ">" inside it |
| 3. One explanation | The service adds text to a page in at most one place for each rename in transition, never inside a marked passage, and adds nothing for any other rename. If the rename rewrote the page or its shared text, that text says "formerly called" and the old name. If the page has a marked explanation, nothing is added. An unmarked one stops scheduling unless a wording replaces it, and stops publishing after the start | Where the added text goes, and the rest of what it says. That each shared text goes in its own place. Refusing a wording that has an unmarked explanation. Explaining a page that has had a later draft |
| 4. Doubtful mentions | Wordings aside, a rewrite replaces just the mentions that were approved, or are `current` and weren't kept. Each replacement changes nothing else but words that aren't marked, protected, in an address or in another mention. It replaces none unasked that starts inside an earlier rename's longer name. Scheduling's check fails while a published document has an unsettled mention. Only a document's owner can save a choice for it, apart from the carrying over of an earlier release's | What each replacement says, and that those other words are only its article and possessive. That a link's title changes no class or repair outside it. Listing those longer names, matching them past formatting, and refusing an overlap |
| 5. Secrets | Pages, missing pages and search results, with their count and order, depend only on the time, what's published, and the renames that have started. No rename starts before its time, its stages only advance as time does, and no route changes it once it has started | That a draft is published only on request. That the two public routes send just those results, and the others tell the public nothing. Nothing checks how long a reply takes |
| 6. Later drafts | Once a rename has started, no route publishes or restores a text unless each mention in it is marked, protected or kept. A mention counts as kept only if its owner said so, or the public text already has it | Which names a later rename protects. That a good draft is accepted. That a wording brings no old name back |
| 7. Search | A search for just the old name or its abbreviation lists each page that the rename rewrote, even through shared text, and each whose own text has the new name's words | Leaving other pages out, such as those that have an abbreviation without its capitals. REVIEWS.md has a case where two programs share one. Notices, ranking, paging, longer queries, articles, plurals, chains of renames and a later draft of shared text |
| 8. Number | When just one name is plural, a mention outside the safe places changes only by its owner's choice or wording | Telling whether a name is plural, and that the safe places do change |
| 9. Addresses | No mention starts in a link's target, or starts or ends partway through another address. Wordings aside, an address or a target that no mention overlaps stays byte for byte | Finding the addresses. That a mention has the whole of one only if the name does |
| 10. Keeps | A rewrite leaves a kept mention alone, unless a wording replaces it. If a document has lost a kept mention, or has a lapse on record, nothing in it is replaced without a choice. That doesn't follow words that move to another document | Recording each keep and each lapse, and dropping the approvals and wordings that a keep overrules |
| 11. A wording's place | Only that a rewrite makes up no wording of its own | That each replaces just the paragraphs that it was written for. When it lapses or is withdrawn |
| 12. What a wording keeps | What's proved of rules 1 and 2 holds with any wordings | That a passage or a name stays as often as before. That links' targets stay |
| 13. Settling a class | The choices worked out for a document are all the owner's answer, for mentions of that class with no choice or wording. Unless it's `keep`, each such mention gets one or is passed over by rule 15. Adding them changes no earlier choice whose mention is still in the public text or the draft | That the route saves just those choices, even if the site changes meanwhile. That wordings stay. Which keeps are passed over, and the reply |
| 14. All or none | Nothing | That a crash or a disk fault leaves all of the choices or none |
| 15. Warnings | Unless the class is itself a warning, the replacements worked out for a document include no unsettled mention that was found to have one. A doubtful mention is found to have one if its number may not agree, or if it starts inside an earlier rename's longer name | Which four classes are warnings, and finding the other cases of them |

It's also proved that no route publishes a page that includes anything but published shared text, or
removes a text that a page includes. src/passages.stet defines a marked passage, and src/privacy.stet
says what counts as a secret.

Some rules aren't proved, but are checked as each change is saved: those about roles, such as that only
a publisher schedules and only an owner gives a wording, the limits on documents and renames, and that
a recorded lapse is remembered. Each rewrite checks that no two of its changes overlap.

The tests of the whole server include:
- A plain model (src/model.tests), which has to agree with every page, explanation and search while
  staff act at random, with shared text, later drafts, wordings, whole classes settled, crashes, and
  renames that overlap, follow or reverse each other.
- A page whose mentions are followed through random edits, decisions, corrected names and restarts,
  to see that none that was kept is replaced.
- Each kind of secret, played with and without, while the public tries every route.
- The roles, races, disk faults, a clock that goes back, and a site of the largest size.

Other tests put emphasis, links and invisible characters around each run of words in a sentence, and
check its protected names, classes, articles and explanation. Others draw outlines of headings, links with
titles and addresses.

If an earlier release scheduled the waiting rename, it's proved that the check at startup finds each
saved text that differs from this release's rewrite. Making those again is only tested, on examples.

The classes and the grammar are rules of thumb for English, so read the preview.
