# Renaming a public program

An HTTP service that carries a government program's new name through its pages in stages. It
classifies each mention of the old name, repairs articles and capitals, leaves quotations, history
and protected names alone, and says "formerly called" once on each page during the transition.

## Running it

    stet build
    ADMIN_NAME=ada ADMIN_PASSWORD='a long password' tmp/main

It listens on 127.0.0.1:8080 (`HOST`, `PORT`) and keeps its data in data/ (`DATA`). In another shell:

    S=http://127.0.0.1:8080
    field() { sed "s/.*\"$1\":\"\([^\"]*\)\".*/\1/"; }
    TOKEN=$(curl -s $S/login --json '{"name":"ada","password":"a long password"}' | field token)
    staff() { curl -s -H "Authorization: Bearer $TOKEN" "$@"; }

    staff $S/documents --json '{"slug":"rates","owner":"ada",
      "text":"# Child Benefit\nMake a Child Benefit claim. [history]Child Benefit began in 1977.[/history]"}'
    staff $S/documents/rates/publish --json '{"revision":1}'
    ID=$(staff $S/renames --json '{"old_name":{"full":"Child Benefit","abbreviation":"CB"},
      "new_name":{"full":"Early Years Support","abbreviation":"EYS"},
      "protected_names":["Child Benefit Act"],"transition_days":90}' | field id)
    staff $S/renames/$ID/documents/rates
    staff -X PUT $S/renames/$ID/schedule --json '{"revision":1}'
    curl -s $S/pages/rates
    curl -s "$S/search?q=child+benefit"

The page now reads:

    # Early Years Support
    Make an Early Years Support (formerly called Child Benefit) claim. [history]Child Benefit began in 1977.[/history]

## Text

A document is a `page` or a `shared_text`. Blank lines separate paragraphs, `# ` starts a heading and
`- ` an item. `[quote]…[/quote]` and `[history]…[/history]` mark passages that never change. A
paragraph that's just `[include slug]` brings in shared text. Pages are sent with their marks, for a
front end to style and escape.

## Routes

Each role includes those before it: `visitor`, `owner`, `editor`, `publisher` and `admin`. Staff are
all but visitors. `revision` is the one that you last read, and a stale one gets 409.

| Route | Who | Body, or what it does |
|-|-|-|
| `GET /pages/:slug` | anyone | The page as it reads now |
| `GET /search?q=&skip=` | anyone | Pages with all the words, 50 at a time, by the old name or the new |
| `POST /join`, `/login` | anyone | `name`, `password`. A new member is a visitor. `POST /logout` ends a session |
| `PUT /members/:name/role` | admin | `role` |
| `POST /documents` | editor | `slug`, `owner`, `text`, `kind`. It starts as a draft |
| `GET /documents`, `/documents/:slug` | staff | The list, or one document's text and draft |
| `PUT /documents/:slug/draft` | its owner, editor | `revision`, `text` |
| `GET /documents/:slug/check` | staff | The old wording in its draft, and a suggested text |
| `POST /documents/:slug/publish` | its owner, publisher | `revision` |
| `PUT /documents/:slug/owner` | publisher | `owner` |
| `DELETE /documents/:slug` | publisher | Refused while a page includes it |
| `POST /renames` | editor | `old_name`, `new_name`, `protected_names`, `transition_days` |
| `PUT`, `DELETE /renames/:id` | editor | Until it's scheduled. `PUT` takes the same, and `revision` |
| `GET /renames`, `/renames/:id` | staff | With its stage: `draft`, `scheduled`, `transition` or `complete` |
| `GET /renames/:id/documents?owner=` | staff | How many mentions each document has to replace, keep or settle |
| `GET /renames/:id/documents/:slug` | staff | Each mention's `id`, `class`, context and replacement |
| `POST /renames/:id/documents/:slug/decisions` | its owner alone | `{"choices": {"MENTION_ID": "keep"}}` |
| `GET /renames/:id/preview/:slug?stage=` | staff | The page at `transition` or `complete` |
| `PUT /renames/:id/schedule` | publisher | `revision`, and `starts` (RFC 3339) unless it's to start now |
| `DELETE /renames/:id/schedule` | publisher | Calls it off before it starts |

A name has `full`, and may have `abbreviation` and `takes_the` (as in "the Family Grant"). "A" or "an"
is guessed from the spelling, unless you give `article` or `abbreviation_article`. It may also have
`plural`, true or false. Without that, it's plural if its full form ends in "s" but not in "ss" or
"us", whatever its capitals. An abbreviation has its name's number.

| A mention's class | What happens |
|-|-|
| `quotation`, `history`, `protected_name` | It never changes |
| `current` | It's replaced, unless its owner keeps it |
| `in_quotation_marks`, `beside_new_name`, `maybe_history`, `joined`, `maybe_longer_name`, `plural`, `other_spelling`, `lone_abbreviation`, `unclear_article`, `unclear_number` | Its owner chooses `keep`, `replace`, or `replace_name_only`, which leaves the article alone |
| `explanation` | It's an author's own "formerly called", and has to be reworded or marked as history |

When just one of the old and new names is plural, a mention that would be `current` is
`unclear_number`, and its owner settles it or rewords the sentence. It stays `current` in two safe
places: as the whole of a heading or of a list item, and directly after one of these words in its
sentence: a, an, about, for, from, in, into, of, on, to, with, without. Verbs are never changed. Words
farther off, as in "about Tax Credits, which are…" or a later "They…", are neither repaired nor flagged.

## What's proved, and what's tested

These are proved, for every text and whatever its owner decides:
- A rewrite leaves every word of a marked passage as it was, with the spaces and marks around it.
- It changes no word of a protected name that the editors listed.
- It changes a word only as part of replacing a mention that's plain and wasn't kept, or that its
  owner approved. No renamed text is made for publishing while a doubtful mention has no decision.
- When just one of the names is plural, a mention outside the safe places changes only if its owner
  chose to replace it.
- A page that's known to have changed always gets an explanation, and that never goes directly after a
  word of a marked passage.
- A rename doesn't count as started before its time, and its stages only advance as time does.

Those proofs are about a text that's already been split into words. Splitting it, recognizing its
marks, headings and items, and joining it up again are only tested, on examples and generated texts.
So is that the explanation appears exactly once, and that mentions in the safe places do change.
Finding which pages changed, a name's number, the classes, the grammar, the check of later drafts
and the search are tested on examples. So is holding back the unapproved texts of a rename that an
earlier release scheduled. The classes and the grammar are rules of thumb for English, so read the
preview.

Every change is checked as it's saved: only a document's owner settles its mentions, only a publisher
schedules, and a rename that has started never changes. Tests of the whole server cover the stages,
roles, what the public can see, races, crashes, disk faults and a site of the largest size.
