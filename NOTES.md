# Notes

## Open questions
- **How much rhyme does an opening couplet promise?** The desk takes all that its two rhyme words
  share, from a vowel on. So an opening on *havaa* and *davaa* binds the poem to *-avaa*, and
  *maajraa* is then refused. That's the strict classical view, and some editors would allow *-aa*.
- **How short may a ghazal be?** Tradition asks for five couplets, but the spec gives no number, so
  the opening couplet alone is accepted.
- **How does a poem reach the editor?** The spec doesn't say. The desk saves accepted poems, and
  editors sign in on the same port to read them.

## Rules that must always hold
1. An accepted poem has at least one meter of the editor's table that fits every line.
2. Any refrain ends both opening lines and the second line of each later couplet, and the rhyme
   comes just before it.
3. Withdrawing a line restores exactly the meters that it alone had ruled out.
4. A line that keeps the poem's meter, rhyme and refrain is never refused, and a line that's refused
   changes nothing in the poem.
5. A repair shows a pattern that no other remaining pattern is closer than, and where the line
   really departs from it.
6. A poem that got a receipt is kept, once, until an editor removes it, and only editors can read it.
