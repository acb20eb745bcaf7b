# Notes

## Open questions
- **How much rhyme does an opening couplet promise?** The desk takes all that its two rhyme words
  share, from a vowel on. So an opening on *havaa* and *davaa* binds the poem to *-avaa*, and
  *maajraa* is then refused. That's the strict classical view, and some editors would allow *-aa*.
- **Is a rhyme judged by spelling alone?** It is now, so `mut=ma-in=` rhymes with `chai=n-` on *-ain*,
  though one has two vowels where the other has one. Comparing the vowels' divisions too would refuse
  that, but also a word that's scanned two ways, as `ga-ii=` and `gaii=`.
- **Should a LINE replace the line under repair?** It does, so that a poet can type it again. But if a
  whole poem is pasted in and line 3 fails, line 4 takes its place and the rest move up. The replies
  say REPAIR, yet a pasted SUBMIT can then file a poem that lacks some lines and pairs the others
  wrongly. Asking for DROP first would stop that.
- **How short may a ghazal be?** Tradition asks for five couplets, but the spec gives no number, so
  the opening couplet alone is accepted.
- **How does a poem reach the editor?** The spec doesn't say. The desk saves accepted poems, and
  editors sign in on the same port to read them.
- **May a poet know how many poems have been filed?** Receipts count up from 1, so each new one tells
  them. Random receipts would hide that, but editors page through the inbox by receipt.
- **May a stranger confirm that a poem was sent?** Anyone with a waiting poem's exact name and lines
  gets its receipt. Hiding that would take poets' accounts, or filing a resent poem twice.
- **Who may fill the inbox?** Anyone can: one address in 50 hours, or 50 addresses at once. Every poet
  is then refused until editors remove poems, which they do one at a time. A limit on the poems that
  one address has waiting would slow that, but would also hold back poets who share an address.
- **Should a resent poem take the new table's meters?** It keeps those that it was first saved with,
  so after a meter is renamed, the poet is shown the new name and the editor the old one.

## Rules that must always hold
1. An accepted poem has at least one meter of the editor's table that fits every line.
2. Any refrain ends both opening lines and the second line of each later couplet, and the rhyme
   comes just before it.
3. Withdrawing a line restores exactly the meters that it alone had ruled out.
4. While there's room, a line that keeps the poem's meter, rhyme and refrain is never refused. A line
   that's refused changes nothing in the poem.
5. A repair shows a pattern that no other remaining pattern is closer than, and where the line
   really departs from it.
6. A poem that got a receipt is kept, once, until an editor removes it, and only editors can read it.
7. A poet learns no more of the inbox than README.md says.

## Other rules
- The desk trusts the poet's marks. It doesn't judge a syllable's length from its letters.
- The uncounted short syllable at the end of a line or half-line is allowed only where the table
  says so.
- A flexible syllable is settled for each line separately, and two lines may use different patterns
  of one meter.
- The two opening lines can't be the same, but a later couplet may repeat a rhyme word.
- Withdrawing an opening line forgets the rhyme and refrain. Its replacement may set new ones, but
  only if the later couplets keep them.
- SUBMIT leaves out a later couplet whose lines were both withdrawn. Any other gap stops it.
- WITHDRAW and SUBMIT are refused while a line is under repair.
- A line with a slip in its notation gets `ERR notation`, and doesn't open or change a repair.
- A second space after FIX's numbers begins a new word, as in `FIX 9  kyaa=`. A space at the end is
  ignored.
- Of patterns that are equally close, a repair shows the nearest in size, and then the table's first.
  It also names any meter that the line fits, with the lines that ruled that out.
- The same name and marked lines get the same receipt for as long as that poem is waiting, so it's
  safe to submit again after `ERR not_saved` or a lost reply.
- A saved poem keeps the names of its meters, and isn't checked again if the table changes.
- Commands may be in either case. A connection is closed after a wrong token, after 30 minutes of
  silence, if one command takes 5 minutes to arrive, or if it sends an unknown or overlong command
  before any good one. An empty line is an unknown command, and one with no newline isn't run.
- A poet's name can't have control characters or marks that set the text's direction, such as U+200F.
  It may be made of invisible characters, such as a no-break space.
- A command has 500 bytes at most, a line 400 bytes and 64 syllables, a poem 50 couplets, a poet's
  name 200 bytes, and the table 4,096 patterns. An address may submit 200 times an hour, and the
  inbox holds 10,000 poems.
