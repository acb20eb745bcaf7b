# Notes

## Open questions
- **Is a KEY that gets `ERR unknown` or `ERR too_long` a refused KEY?** One with a tab after the word KEY is
  an example. The ticket only names `bad_key`, `revising` and `quota`, so the desk treats it as any other row
  that can't be read. SUBMIT gets `ERR left_out`, but after SHOW or NEW, a poem is filed under the earlier key,
  or none.

## Rules that must always hold
1. An accepted poem has at least one meter of the editor's table that fits every line.
2. Any refrain ends both opening lines and the second line of each later couplet, and the rhyme
   comes just before it.
3. Withdrawing a line restores exactly the meters that it alone had ruled out.
4. While there's room and nothing else is under repair, a line that keeps the poem's meter, rhyme and
   refrain is never refused. A line that's refused changes nothing in the poem.
5. A repair shows a pattern that no other remaining pattern is closer than, and where the line
   really departs from it.
6. A poem that got a receipt is kept, once, until an editor removes it. Only editors and the holder
   of its key can read it or its answer.
7. A poet learns no more of the inbox than README.md says. Others learn nothing of a keyed poem,
   beyond the count of receipts and whether the desk is full.
8. A line under repair is never replaced or given up but by the poet's FIX, DROP or NEW. If a poet
   sends a blank page only LINEs and rows that can't be read, and then SUBMIT, a receipt means that
   every row with any text was filed, in order.
9. No flexible or long syllable ever fits as an uncounted one.
10. A poem is answered once and revised once at most. Its lines and a confirmed answer last unchanged
    until an editor removes it, even if people act at once or the desk crashes.
11. A revision keeps every rule of meter, rhyme, refrain and withdrawal that a new poem does.
12. A key is never printed, logged or saved readably.
13. MOVE never adds, loses or rewords a line, and a couplet's two lines stay together and in order.
14. A MOVE that's refused leaves the poem and any repair as they were.
15. A MOVE that changes which couplet opens the poem is judged as if the new opening had been typed there.
    It sets the rhyme and refrain afresh, and the MOVE gets `ERR bad_opening` if it has no rhyme, or if
    another couplet doesn't keep what it sets. That includes a longer rhyme or refrain than the poem had.
    A couplet with a gap may always come first, and the rhyme and refrain are then forgotten, as when an
    opening line is withdrawn.
16. No newly filed poem has the same couplet twice.
17. Apart from a revision, a poem is only filed as its connection's last KEY asked, or with no key if there
    was no KEY.

## Other rules
- The desk trusts the poet's marks. It doesn't judge a syllable's length from its letters.
- An uncounted syllable is allowed only where the table has a choice of just nothing and one short,
  apart from spaces and slashes. The shorts of `(|- -)` and `(|-|=)` are ordinary ones. A whole word
  that's marked short, such as `ki-`, may be the uncounted syllable.
- A flexible syllable is settled for each line separately, and two lines may use different patterns
  of one meter.
- An opening sets its longest rhyme. So *havaa* and *davaa* bind the poem to *-avaa*, and *maajraa* is
  then refused.
- A rhyme is judged by spelling alone, so `mut=ma-in=` rhymes with `chai=n-` on *-ain*.
- One couplet is enough for a poem.
- The two opening lines can't be the same, but a later couplet may repeat a rhyme word.
- Withdrawing an opening line forgets the rhyme and refrain. Its replacement may set new ones, but
  only if the later couplets keep them.
- SUBMIT leaves out a later couplet whose lines were both withdrawn. Any other gap stops it.
- SUBMIT's refusals, in order, are `bad_name`, `in_repair`, `left_out`, `unfinished`, `repeated`,
  `key_refused` and `quota`, and then `inbox_full` or `not_saved`. Only those last two count toward the quota.
- In a repeat, words are compared by their spelling, with capitals and apostrophes. A couplet that has
  another's two lines the other way round isn't one. The first repeat is the one whose later couplet comes
  first.
- WITHDRAW, MOVE and SUBMIT are refused while a line is under repair.
- MOVE's refusals, in order, are `usage`, `in_repair`, `no_couplet` and `bad_opening`. The last names
  couplets and lines by the numbers that they still have. As in WITHDRAW, a number with a sign, or of
  2^63 or more, gets `usage`.
- A couplet's gaps move with it, even if it has nothing else. If the last couplet has no second line yet
  and its place changes, that line becomes a gap.
- A FIX with a slip in its notation gets `ERR notation`, and leaves the repair alone.
- A full poem opens no repair. A LINE then gets `ERR notation` if it has a slip, or else
  `ERR poem_full`.
- A LINE with no text doesn't cause `ERR left_out`, even in a full poem. Nor does a command that can be
  read but has the wrong arguments. A SHOW ends it even during a repair.
- During a repair, even a LINE with no text gets `ERR in_repair`. Anything but ASCII whitespace is
  text, so a LINE of no-break spaces goes under repair. ASCII whitespace is the space, tab, carriage
  return and form feed, and not the vertical tab.
- A second space after FIX's numbers begins a new word, as in `FIX 9  kyaa=`. A space at the end is
  ignored.
- Of patterns that are equally close, a repair shows the one with the fewest uncounted syllables,
  then the nearest in size, and then the table's first. It prints an uncounted syllable as `-`. It
  also names any meter that the line fits, with the lines that ruled that out.
- The same name, marked lines and key (or none both times) get the same receipt for as long as that
  poem is waiting, so it's safe to submit again after `ERR not_saved` or a lost reply. That changes no
  saved poem. If the draft was a revision, the receipt ends it, and the returned poem stays returned.
- KEY's refusals, in order, are `bad_key`, `revising` and `quota`. A refused KEY leaves any earlier key
  set, and doesn't count toward the quota. Setting the same key again does count. Capitals are
  different letters in a key.
- A KEY whose secret isn't UTF-8 gets `ERR bad_key`, and causes both `ERR left_out` and `ERR key_refused`.
- Anyone but an editor gets `ERR not_editor` for an answer, whatever its note. Spaces around a note
  are dropped. Repeating a RETURN gets its OK even after the poem has been revised.
- A page with nothing but gaps is blank enough for REVISE. A revision may be submitted under another
  name, and needs room in the inbox as any new poem does. It may be returned and revised in its turn.
- Once every line of a revision has been withdrawn, a REVISE is taken, and the page then revises the poem
  that it names. The first poem stays returned.
- `revises:` and `revised as:` stay when the poem that they name is removed.
- A saved poem keeps the names of its meters, even if it's sent again. It isn't checked again if the
  table or the desk's rules change, though REVISE checks the lines that it puts on the page.
- Editors sign in on the same port as poets.
- Commands may be in either case. A connection is closed after a wrong token, after 30 minutes of
  silence, if one command takes 5 minutes to arrive, or if it sends an unknown or overlong command
  before any good one. An empty line is an unknown command, and one with no newline isn't run.
- A poet's name may be made of invisible characters, such as a no-break space. A direction mark outside a
  name or a note isn't dropped, so one that touches the word SUBMIT makes an unknown command.
- A command has 500 bytes at most, a line 400 bytes and 64 syllables, a poem 50 couplets, a poet's
  name 200 bytes, a note 400 bytes, and the table 4,096 patterns. An address may submit 200 times an
  hour and set 200 keys, and the inbox holds 10,000 poems, answered or not.
