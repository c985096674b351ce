# Notes

## Open questions about the spec
- **Which stages are there?** We chose two: the transition, which has the new name and an
  explanation, and what follows it, which has the new name alone. The publisher chooses the start,
  and the editors' period sets the end. All pages switch at the same moment.
- **What if an author has explained the old name by hand?** The page would then explain it twice, so
  that wording has to be removed or marked as history. Marked passages can't be changed, so an
  explanation inside one isn't counted.
- **Does the check of a later draft warn or refuse?** It refuses to publish, and suggests a text.
- **Can several renames be under way?** Their transitions may overlap, but only one may be waiting
  to start, since the next would have to be reviewed against text that might still be called off.

## Rules that must always hold
1. A quotation or a historical passage that I marked stays exactly as I wrote it.
2. A name inside a longer protected name is never replaced, whatever anyone decides.
3. During the transition, each changed page explains the old name exactly once, even when it
   includes shared text. Before and after the transition, it doesn't.
4. A doubtful mention changes only if the owner of its text said so, and no rename is scheduled
   while one is unsettled.
5. The public sees no draft, and nothing of a rename before the time that a publisher chose.
6. Once a rename has started, a later draft can't bring the old name back unless its owner chooses
   to keep it.
7. Someone who searches for the old name still finds the renamed pages.
