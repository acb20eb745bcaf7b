# Notes

## Open questions
- **How much rhyme does an opening couplet promise?** The desk takes all that its two rhyme words
  share, from a vowel on. So an opening on *havaa* and *davaa* binds the poem to *-avaa*, and
  *maajraa* is then refused. That's the strict classical view, and some editors would allow *-aa*.
- **How short may a ghazal be?** Tradition asks for five couplets, but the spec gives no number, so
  the opening couplet alone is accepted.
- **How does a poem reach the editor?** The spec doesn't say. The desk saves accepted poems, and
  editors sign in on the same port to read them.
- **May a poet know how many poems have been filed?** Receipts count up from 1, so each new one tells
  them. Random receipts would hide that, but editors page through the inbox by receipt.

## Rules that must always hold
1. An accepted poem has at least one meter of the editor's table that fits every line.
2. Any refrain ends both opening lines and the second line of each later couplet, and the rhyme
   comes just before it.
3. Withdrawing a line restores exactly the meters that it alone had ruled out.
4. A line that keeps the poem's meter, rhyme and refrain is never refused, and a line that's refused
   changes nothing in the poem.
5. A repair shows a pattern that no other remaining pattern is closer than, and where the line
   really departs from it.
6. A poem that got a receipt is kept, once, until an editor removes it, and only editors can read it.
7. A poet learns no more of the inbox than README.md says.

## Other rules
- The desk trusts the poet's marks. It doesn't judge a syllable's length from its letters.
- The uncounted short syllable at the end of a line or half-line is allowed only where the table
  says so.
- A flexible syllable is settled for each line separately, and two lines may use different patterns
  of one meter.
- The two opening lines can't be the same, but a later couplet may repeat a rhyme word.
- Withdrawing an opening line forgets the rhyme and refrain. Its replacement may set new ones, but
  only if the later couplets keep them.
- SUBMIT leaves out a later couplet whose lines were both withdrawn. Any other gap stops it.
- WITHDRAW and SUBMIT are refused while a line is under repair.
- A line with a slip in its notation gets `ERR notation`, and doesn't open or change a repair.
- Of patterns that are equally close, a repair shows the nearest in size, and then the table's first.
  It also names any meter that the line fits, with the lines that ruled that out.
- The same name and marked lines get the same receipt for as long as that poem is waiting, so it's
  safe to submit again after `ERR not_saved` or a lost reply.
- A saved poem keeps the names of its meters, and isn't checked again if the table changes.
- Commands may be in either case. A connection is closed after a wrong token, after 30 minutes of
  silence, or if it sends an unknown or overlong command before any good one.
- A command has 500 bytes at most, a line 400 bytes and 64 syllables, a poem 50 couplets, a poet's
  name 200 bytes, and the table 4,096 patterns. An address may submit 200 times an hour, and the
  inbox holds 10,000 poems.
