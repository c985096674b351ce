# Renaming a public program

When a government program is renamed, hundreds of pages have to change while people still search for
its old name. This HTTP service holds those pages and carries the new name through them. It repairs
the articles, capitals and possessives around each mention, and it leaves quotations, history and
protected names alone. Where it can't tell whether a mention should change, it asks the page's owner.

## How a rename goes

1. An **editor** drafts the rename. It has the old and new names, any longer names to protect, such as
   "Child Benefit Act", and the number of days that the transition will last.
2. The service finds each mention of the old name and gives it a class. Plain mentions will be
   replaced, marked and protected ones never change, and the rest are doubts.
3. Each page's **owner** settles its doubts, by choosing to keep or replace the mention or by writing a
   new wording for its paragraph. Any of the staff can preview the result.
4. Once no doubt is left, a **publisher** schedules the start. The public sees nothing until then, when
   every page changes at once. A rename that has started can't be edited or called off.
5. During the **transition**, each changed page says once what the program was "formerly called". After
   that, the rename is **complete** and the pages have the new name alone. A search for the old name
   finds them for good, and says what replaced it.
6. **Later drafts** are checked. After the start, a draft that has the old name can't be published
   unless its owner keeps that mention, and the check suggests a corrected text. While the rename is
   waiting to start, a draft may have the old name once its doubts are settled, and it's renamed with
   the rest.

## A rename from start to finish

Build the server and start it. It listens on 127.0.0.1:8080 and keeps its data in data/, unless you
set `HOST`, `PORT` or `DATA`.

```sh
stet build
ADMIN_NAME=ada ADMIN_PASSWORD='a long password' tmp/main
```

Run the rest in another shell, with curl 7.82 or later. First log in as Ada. She's the admin, so she
can play every part.

```sh
S=http://127.0.0.1:8080
field() { sed "s/.*\"$1\":\"\([^\"]*\)\".*/\1/"; }
TOKEN=$(curl -s $S/login --json '{"name":"ada","password":"a long password"}' | field token)
staff() { curl -s -w '\n' -H "Authorization: Bearer $TOKEN" "$@"; }
```

Publish a page that she owns, and draft the rename.

```sh
staff $S/documents --json '{"slug":"rates","owner":"ada",
  "text":"# Child Benefit\nMake a Child Benefit claim. In 2019 Child Benefit rose."}'
staff $S/documents/rates/publish --json '{"revision":1}'
ID=$(staff $S/renames --json '{"old_name":{"full":"Child Benefit","abbreviation":"CB"},
  "new_name":{"full":"Early Years Support","abbreviation":"EYS"},
  "protected_names":["Child Benefit Act"],"transition_days":90}' | field id)
```

The report shows that the page has two mentions to replace and one to settle.

```sh
staff $S/renames/$ID/documents
```
```json
{"unsettled":1,"documents":[{"slug":"rates","owner":"ada","replaced":2,"reworded":0,"kept":0,"unsettled":1}]}
```

The doubt is "In 2019 Child Benefit rose", whose class is `maybe_history`. Find its id among the
page's mentions, keep it, and preview the page.

```sh
DOUBT=$(staff $S/renames/$ID/documents/rates | grep -o '"id":"[^"]*","class":"maybe_history"' | field id)
staff $S/renames/$ID/documents/rates/decisions --json "{\"choices\":{\"$DOUBT\":\"keep\"}}"
staff "$S/renames/$ID/preview/rates?stage=complete" | field text
```
```text
# Early Years Support\nMake an Early Years Support claim. In 2019 Child Benefit rose.
```

Start the rename now. The public then reads the new name with its explanation, and can still search
by the old one.

```sh
staff -X PUT $S/renames/$ID/schedule --json '{"revision":1}' | field stage
curl -s -w '\n' $S/pages/rates | field text
curl -s -w '\n' "$S/search?q=child+benefit"
```
```text
transition
# Early Years Support\nMake an Early Years Support (formerly called Child Benefit) claim. In 2019 Child Benefit rose.
{"total":1,"pages":[{"slug":"rates","title":"Early Years Support"}],"renamed":[{"old_name":"Child Benefit","new_name":"Early Years Support"}]}
```

A later draft that brings the old name back is refused, and its check suggests what to write.

```sh
staff $S/documents --json '{"slug":"forms","owner":"ada","text":"Get a Child Benefit form."}' > /dev/null
staff $S/documents/forms/publish --json '{"revision":1}' | field error
staff $S/documents/forms/check | field suggestion
```
```text
old_wording
Get an Early Years Support form.
```

The explanation goes away by itself when the 90 days are over.

## Reference

NOTES.md has the rules that must always hold, and the finer rules that aren't given here.

### Routes

Each role includes those before it: `visitor`, `owner`, `editor`, `publisher` and `admin`. The staff
are all but visitors. Send the `revision` that you last read, and you get 409 if it's no longer the
current one.

| Route | Who | Body, or what it does |
|-|-|-|
| `GET /pages/:slug` | anyone | The page as it reads now |
| `GET /search?q=&skip=` | anyone | Pages with all the words, 50 at a time, by the old name or the new. A page's abbreviation needs its capitals |
| `POST /join`, `/login` | anyone | `name`, `password`. A new member is a visitor. `POST /logout` ends a session |
| `PUT /members/:name/role` | admin | `role` |
| `POST /documents` | editor | `slug`, `owner`, `text`, `kind`. It starts as a draft |
| `GET /documents`, `/documents/:slug` | staff | The list, or one document's text and draft |
| `PUT /documents/:slug/draft` | its owner, editor | `revision`, `text` |
| `GET /documents/:slug/check` | staff | The old wording in its draft, and a suggested text |
| `POST /documents/:slug/publish` | its owner, publisher | `revision` |
| `PUT /documents/:slug/owner` | publisher | `owner` |
| `DELETE /documents/:slug` | publisher | Refused while a page includes it |
| `POST /renames` | editor | `old_name`, `new_name`, `protected_names`, `transition_days` |
| `PUT`, `DELETE /renames/:id` | editor | Until it's scheduled. `PUT` takes the same, and `revision` |
| `GET /renames`, `/renames/:id` | staff | With its stage: `draft`, `scheduled`, `transition` or `complete` |
| `GET /renames/:id/documents?owner=` | staff | How many mentions each document has to replace, reword, keep or settle |
| `GET /renames/:id/documents/:slug` | staff | Each mention's `id`, `class`, context, `paragraph`, and replacement or `wording` |
| `POST /renames/:id/documents/:slug/decisions` | its owner alone | `{"choices": {"MENTION_ID": "keep"}}` |
| `POST /renames/:id/decisions` | staff, for their own documents | Until it starts. `class`, `choice` |
| `PUT`, `DELETE /renames/:id/documents/:slug/wordings/:mention` | its owner alone | Until it starts. `PUT` takes `text`, and may have `keep_old_names` |
| `GET /renames/:id/preview/:slug?stage=` | staff | The page at `transition` or `complete` |
| `PUT /renames/:id/schedule` | publisher | `revision`, and `starts` (RFC 3339) unless it's to start now |
| `DELETE /renames/:id/schedule` | publisher | Calls it off before it starts |

### Texts

A document is a `page` or a `shared_text`. Blank lines separate paragraphs, `# ` starts a heading and
`- ` an item. `[quote]…[/quote]` and `[history]…[/history]` mark passages that never change. Pages are
sent with their marks, for a front end to style and escape.

A paragraph that's just `[include slug]` brings in shared text. That text has its own owner, whose
decisions apply on every page that includes it.

A rename looks past emphasis with `*` or `_`, and past links like `[Rates](/rates "A title")`. Nothing in
a link's target is a mention. Nor is anything in another **address**, which is a web address, a path, a
file name or an email address. The service takes a run of characters with no space in it for an address
if it has one of these signs:
- It starts with a slash, or has one just after ":" or "=", as in `/rates` or `https://`.
- It has "@" before a word, as in `help@CB.org`.
- It has a stop before two small letters or two capitals, as in `gov.uk` or `RATES.PDF`.

A run also ends at a link, a double quotation mark, `<`, `>`, `|` or `—`. A name that itself has a whole
address, such as "GOV.UK Verify", is still renamed.

### Names and classes

A name has `full`, and may have `abbreviation` and `takes_the` (as in "the Family Grant"). "A" or "an"
is guessed from the spelling, unless you give `article` or `abbreviation_article`. It may also have
`plural`, true or false. Without that, it's plural if its full form ends in "s" but not in "ss" or
"us", whatever its capitals. An abbreviation has its name's number.

| A mention's class | What happens |
|-|-|
| `quotation`, `history`, `protected_name` | It never changes |
| `current` | It's replaced, unless its owner keeps it |
| `in_quotation_marks`, `beside_new_name`, `maybe_history`, `joined`, `maybe_longer_name`, `plural`, `other_spelling`, `lone_abbreviation`, `unclear_article`, `unclear_number`, `kept_before` | Its owner chooses `keep`, `replace`, or `replace_name_only`, which leaves the article and the possessive alone |
| `explanation` | It's an author's own "formerly called", and has to be edited out, given a wording or marked as history |

A decision is about particular words in a particular place, so identical paragraphs in one section share
it, and it lapses when its paragraph, its headings or the names are edited. Once a `keep` has lapsed,
that document's plain mentions become `kept_before`, so that its owner is asked again. NOTES.md has the
exact rules, under "Sharing and lapsing".

A marked "formerly called Child Benefit" is its page's explanation if its sentence has the full new
name, and the service then adds none. Marked passages never change, so a page whose authors marked two
explanations, or included one twice, has both.

When just one of the old and new names is plural, a mention that would be `current` is
`unclear_number`, and its owner settles it or rewords the sentence. It stays `current` in two safe
places: as the whole of a heading or of a list item, and directly after one of these words in its
sentence: a, an, about, for, from, in, into, of, on, to, with, without. Verbs are never changed. Words
farther off, as in "about Tax Credits, which are…" or a later "They…", are neither repaired nor flagged.

### Settling a whole class

```sh
staff $S/renames/$ID/decisions --json '{"class":"maybe_history","choice":"replace"}'
```

This gives one choice to every unsettled mention of that class in the published pages and shared texts
that you own. It answers with `{"settled": 2, "documents": ["a", "b"]}`, which says how many mentions it
settled, as the report counts them, and which documents have them in their own text. Each is an ordinary
choice, and sets no standing rule for later text. A class that isn't one of doubts, `explanation`
included, gets 409 `not_decidable`, and a rename that has started gets 409 `started`.

It leaves your choices and wordings for the public text and the draft as they are. It passes over these
mentions, and doesn't count them:
- A mention that only a draft has.
- One in someone else's shared text, even on your page.
- For `replace` and `replace_name_only`, one that would also have been `joined`, `maybe_longer_name`,
  `unclear_article` or `unclear_number`, or whose identical paragraph would. Those four warn that a
  replacement may damage the text. It keeps its class, and you can still settle it by its id. If the class
  that you're settling is one of the four, nothing is passed over for this.
- For `keep`, one whose keep would overrule an approval or a wording in your draft. That's when the draft
  has a wording for its paragraph, or lacks that paragraph and has an approval or a wording for one that
  isn't public. You can still keep it by its id.

On 2,000 documents of the longest size, 300,000 choices take under 10 seconds, and so do 3 million keeps,
which need 2 GB. Texts that are nothing but an abbreviation can have 33 million, and keeping those took
about 90 seconds and 15 GB.

### A paragraph's own wording

No choice can turn "Tax Credits are paid weekly" into "Universal Credit is paid weekly", so an owner
can write the whole paragraph beforehand. Send it to the id of any of its mentions that's open to a
choice or is an `explanation`, in the public text or the draft. A heading or an item counts as a
paragraph, without its "# " or "- ". A paragraph with no mention can't be reworded.

From the start, and in previews, the paragraph is exactly that text. Its mentions are `reworded`, apart
from those that never change, and its page is explained and found like any other changed page. A
wording is refused for the first of these:

| Refusal | When |
|-|-|
| 409 `not_decidable` | It's for any other mention, or a marked passage runs into or out of the paragraph |
| 400 `bad_markup` | It's blank, has bad marks or an include, or wouldn't stay one paragraph of the same kind |
| 409 `must_stay` | It lacks one of the paragraph's marked passages, protected names or links' targets, byte for byte and as often as before |
| 409 `old_wording` | It has this rename's old name or a started rename's, neither marked nor protected. `"keep_old_names": true` allows those, but never an unmarked explanation |

A second wording replaces the first. `DELETE` withdraws it, and so does a later choice in its
paragraph, and the earlier choices there then apply again. Once the rename is scheduled, either gets
409 `unsettled` if it would leave a public mention unsettled. A draft's paragraph can be given its own
wording before it's published.

## Known limits

The classes and the grammar are rules of thumb for English, so read the preview. These are the cases
where the service is known to go wrong.

Some mentions aren't found. They keep the old name, and a later draft can bring them back.
- The name wraps from one ">" line of a quotation to the next, or a link splits it, as in
  "Child [Benefit](/b)".
- Its apostrophe is typed as "ʼ" (U+02BC), or as an acute or a grave accent.
- It's only nearly the name, as "Tax Credit" is to Tax Credits and "E.S.A." is to ESA.
- A missing space makes it look like an address, as in "Child Benefit.it is".

Some mentions are changed without asking, or changed badly.
- A quotation isn't noticed if it has another inside it, follows an inch mark, or runs on into a list or
  a second paragraph. Nor is some history, such as "In the 1990s Child Benefit was frozen". Marking the
  passage protects it.
- A link's target that has spaces can be changed, as in `[form](/files/Claim for Child Benefit form.pdf)`.
  So can a file name with spaces. `forms/child-benefit` has no sign of an address, so it's a `joined` doubt.
- A kept mention can be replaced if its paragraph moves to another document, such as a new shared text,
  or into a section where an identical paragraph was approved.
- With `takes_the`, replacing the name in `![Child Benefit](/logo.png)` breaks the image.
- A safe place isn't always safe. If Tax Credit becomes Family Payments, "a Tax Credit" becomes
  "a Family Payments".

An explanation can be doubled or misplaced.
- An author's own isn't recognized if "formerly called" wraps from one ">" line to the next, or if it's
  marked but says "It was formerly called…". The page then gets a second one.
- After a name that ends in a stop, such as "Kids First Inc.", the sentence can be left with no stop of
  its own.
- It can go above the title, if that ends in a marked passage or isn't the first line. A byte order mark
  at the start of a text hides its first heading, so the explanation can go in that line.

There are also these faults.
- A wording doesn't lapse when only its paragraph's line breaks are edited, so it undoes that edit.
- Settling a class forgets a wording for a draft that has since been overwritten, even if that draft is
  later restored.
- Choosing `replace` for a kept mention after the start makes the report call it replaced, but the page
  doesn't change. That takes a new draft.
- A search mixes up two programs that share an abbreviation, and lists the pages of both.
- If a document is deleted and its slug is used again, its revisions start again from 1. So a publisher
  who read the old one can publish a draft that they never saw.
- A link whose words start with "/", as in `[/rates](/rates)`, gets 400 `bad_markup`.
- The check of a very long draft can get 500 `over_cpu` once about 40 renames have started. Publishing
  still works.

## What's proved, and what's only tested

`stet prove` checks the proofs, and `stet test --scripts` runs the tests. The proofs hold for every text,
choice, wording and stored state. They trust the store, and say nothing of a request that panics. A
*rewrite* is what a rename makes of one document's text.

Many rules rely on three jobs that are only tested, and many of the known limits come from the first two.
- **Reading a text** is only tested. That means finding its words, links, titles, addresses, headings,
  names and authors' explanations, and classifying each mention. The proofs about mentions cover just
  those that were found.
- **Tying a decision to its paragraph and section** is only tested, and so are noticing when those have
  been edited and carrying over what an earlier release saved.
- **Saving the right rewrite** is only tested. That means that it's made from the rename's names and the
  owner's choices, and that scheduling saves just what it worked out, and only if the site hasn't
  changed meanwhile.

The numbers below are those of the rules in NOTES.md. Each item gives what's proved, and then what's only
tested.

1. **Marked passages.** It's proved that a rewrite keeps each passage and its marks byte for byte, in
   place or in its paragraph's wording, and that each passage of a page or its shared text reaches the
   public. That proof includes finding the passages. It's only tested that a rewrite leaves its marks
   well formed.
2. **Protected names.** It's proved that a rewrite keeps a listed name byte for byte, in place or in its
   paragraph's wording, where its words stand together with only spaces or marks between them. Its other
   spellings, such as a plural, are only tested. So is a name that has emphasis, a link, a link's title
   or a quotation's ">" inside it.
3. **One explanation.** It's proved that the service adds text to a page in at most one place for each
   rename in transition, never inside a marked passage, and adds nothing for any other rename. If the
   page has a marked explanation, nothing is added. Otherwise, if the rename rewrote the page or its
   shared text, the added text says "formerly called" and the old name. An unmarked explanation stops
   scheduling unless a wording replaces it, and stops publishing after the start. It's only tested where
   the added text goes and what else it says, that each shared text goes in its own place, that a wording
   with an unmarked explanation is refused, and that a page is explained after a later draft.
4. **Doubtful mentions.** It's proved that, wordings aside, a rewrite replaces just the mentions that
   were approved, or are `current` and weren't kept. No two replacements overlap. Each changes nothing
   else but words that aren't marked, protected, in an address or in another mention. None that starts
   inside an earlier rename's longer name is replaced unasked. Scheduling's check fails while a published
   document has an unsettled mention. Only a document's owner can save a choice for it, apart from the
   carrying over of an earlier release's. It's only tested what each replacement says, that those other
   words are just its article and possessive, and that a link's title changes no class or repair outside
   it. Listing those longer names, matching them past formatting and refusing a rename that overlaps
   another are only tested too.
5. **Secrets.** It's proved that pages, missing pages and search results, with their count and order,
   depend only on the time, what's published, and the renames that have started. No rename starts before
   its time, its stages only advance as time does, and no route changes it once it has started. It's only
   tested that a draft is published only on request, that the two public routes send just those results,
   and that the others tell the public nothing. Nothing checks what a reply's timing gives away.
6. **Later drafts.** It's proved that once a rename has started, no route publishes or restores a text
   unless each mention in it is marked, protected or kept. A mention counts as kept only if its owner
   said so, or the public text already has it. It's only tested which names a later rename protects, that
   a good draft is accepted, and that a wording brings no old name back.
7. **Search.** It's proved that a search for just the old name or its abbreviation lists each page that
   the rename rewrote, even through shared text, and each whose own text has the new name's words.
   Leaving other pages out is only tested. So are notices, ranking, paging, longer queries, articles,
   plurals, chains of renames and later drafts of shared text.
8. **Number.** It's proved that when just one name is plural, a mention outside the safe places changes
   only by its owner's choice or wording. Telling whether a name is plural is only tested, and so is the
   changing of mentions in safe places.
9. **Addresses.** It's proved that no mention starts in a link's target, or starts or ends partway
   through another address. Wordings aside, an address or a target that no mention overlaps stays byte
   for byte. It's only tested that addresses are found, and that a mention has the whole of one only if
   the name does.
10. **Keeps.** It's proved that a rewrite leaves a kept mention alone, unless a wording replaces it. If a
    document has lost a kept mention, or has a lapse on record, nothing in it is replaced without a
    choice. Recording each keep and each lapse is only tested, and so is dropping the approvals and
    wordings that a keep overrules.
11. **A wording's place.** It's proved only that a rewrite makes up no wording of its own. It's tested
    that each replaces just the paragraphs that it was written for, and when it lapses or is withdrawn.
    That a wording overlaps no other change is checked on every rewrite.
12. **What a wording keeps.** What's proved of rules 1 and 2 holds with any wordings. It's only tested
    that a passage or a name stays as often as before, and that links' targets stay.
13. **Settling a class.** It's proved that the choices worked out for a document are all the owner's
    answer, for mentions of that class with no choice or wording. Unless the answer is `keep`, each such
    mention gets one or is passed over by rule 15. Adding them changes no earlier choice whose mention is
    still in the public text or the draft. It's only tested that the route saves just those choices even
    if the site changes meanwhile, that wordings stay, which keeps are passed over, and what it replies.
14. **All or none.** It's only tested that a crash or a disk fault leaves all of the choices or none.
15. **Warnings.** It's proved that, unless the class is itself a warning, the replacements worked out for
    a document include no unsettled mention that was found to have one. A doubtful mention is found to
    have one if its number may not agree, or if it starts inside an earlier rename's longer name. It's
    only tested which four classes are warnings, and that the other cases of them are found.

It's also proved that no route publishes a page that includes anything but published shared text, or
removes a text that a page includes. src/passages.stet defines a marked passage, and src/privacy.stet
says what counts as a secret.

Some rules aren't proved, but are checked as each change is saved. Those are the limits on documents and
renames, the remembering of a recorded lapse, and the rules about roles, such as that only a publisher
schedules and only an owner gives a wording.

The tests of the whole server are in src/scenes/, by subject. Besides the examples, they do these things:
- They compare every page, explanation and search with a plain model (src/model.tests) while staff act
  at random, with shared text, later drafts, wordings, whole classes settled, crashes, and renames that
  overlap, follow or reverse each other.
- They follow a page's mentions through random edits, decisions, corrected names and restarts, to see
  that none that was kept is replaced.
- They play each kind of secret with and without it, while the public tries every route.
- They try the roles, races, disk faults and a clock that goes back.

Other tests put emphasis, links and invisible characters around each run of words in a sentence, and
check its protected names, classes, articles and explanation. Others draw outlines of headings, links
with titles and addresses. test/run.stet runs the built server on a site of the largest size.

## Upgrading from an earlier release

The first start on data from a release with other mention ids gives each saved choice and wording its new
id. That takes about 30 seconds for a rename with choices in 2,000 of the longest documents. Back the data
up first, since that release wouldn't know the new ids. NOTES.md says which decisions lapse, so if a
rename is waiting, look at its report afterward.

If an earlier release scheduled the waiting rename, it's proved that the check at startup finds each
saved text that differs from this release's rewrite. Making those texts again is only tested, on examples.
