# Notes

## Open questions
- **What should SUBMIT do after a pasted poem ran past 100 lines?** A full poem opens no repair, yet a
  receipt mustn't hide missing lines (rule 8). So once a LINE with any text has found the poem full,
  SUBMIT gets `ERR left_out`. That lasts until the poet sends SHOW, METERS, WITHDRAW, FIX, DROP or NEW,
  and they can then submit the 100 lines. Filing those at once would need an exception to rule 8.

## Rules that must always hold
1. An accepted poem has at least one meter of the editor's table that fits every line.
2. Any refrain ends both opening lines and the second line of each later couplet, and the rhyme
   comes just before it.
3. Withdrawing a line restores exactly the meters that it alone had ruled out.
4. While there's room and nothing else is under repair, a line that keeps the poem's meter, rhyme and
   refrain is never refused. A line that's refused changes nothing in the poem.
5. A repair shows a pattern that no other remaining pattern is closer than, and where the line
   really departs from it.
6. A poem that got a receipt is kept, once, until an editor removes it, and only editors can read it.
7. A poet learns no more of the inbox than README.md says.
8. A line under repair is never replaced or given up but by the poet's FIX, DROP or NEW. If a poet
   sends a blank page only readable LINE commands and then SUBMIT, a receipt means that every line
   with any text was filed, in order.
9. No flexible or long syllable ever fits as an uncounted one.

## Other rules
- The desk trusts the poet's marks. It doesn't judge a syllable's length from its letters.
- An uncounted syllable is allowed only where the table has a choice of just nothing and one short,
  apart from spaces and slashes. The shorts of `(|- -)` and `(|-|=)` are ordinary ones. A whole word
  that's marked short, such as `ki-`, may be the uncounted syllable.
- A flexible syllable is settled for each line separately, and two lines may use different patterns
  of one meter.
- An opening sets its longest rhyme. So *havaa* and *davaa* bind the poem to *-avaa*, and *maajraa* is
  then refused.
- A rhyme is judged by spelling alone, so `mut=ma-in=` rhymes with `chai=n-` on *-ain*.
- One couplet is enough for a poem.
- The two opening lines can't be the same, but a later couplet may repeat a rhyme word.
- Withdrawing an opening line forgets the rhyme and refrain. Its replacement may set new ones, but
  only if the later couplets keep them.
- SUBMIT leaves out a later couplet whose lines were both withdrawn. Any other gap stops it.
- WITHDRAW and SUBMIT are refused while a line is under repair.
- A FIX with a slip in its notation gets `ERR notation`, and leaves the repair alone.
- A full poem opens no repair. A LINE then gets `ERR notation` if it has a slip, or else
  `ERR poem_full`.
- During a repair, even a LINE with no text gets `ERR in_repair`. Anything but ASCII whitespace is
  text, so a row of no-break spaces goes under repair.
- A second space after FIX's numbers begins a new word, as in `FIX 9  kyaa=`. A space at the end is
  ignored.
- Of patterns that are equally close, a repair shows the one with the fewest uncounted syllables,
  then the nearest in size, and then the table's first. It prints an uncounted syllable as `-`. It
  also names any meter that the line fits, with the lines that ruled that out.
- The same name and marked lines get the same receipt for as long as that poem is waiting, so it's
  safe to submit again after `ERR not_saved` or a lost reply.
- A saved poem keeps the names of its meters, even if it's sent again. It isn't checked again if the
  table or the desk's rules change.
- Editors sign in on the same port as poets.
- Commands may be in either case. A connection is closed after a wrong token, after 30 minutes of
  silence, if one command takes 5 minutes to arrive, or if it sends an unknown or overlong command
  before any good one. An empty line is an unknown command, and one with no newline isn't run.
- A poet's name can't have control characters or marks that set the text's direction, such as U+200F.
  It may be made of invisible characters, such as a no-break space.
- A command has 500 bytes at most, a line 400 bytes and 64 syllables, a poem 50 couplets, a poet's
  name 200 bytes, and the table 4,096 patterns. An address may submit 200 times an hour, and the
  inbox holds 10,000 poems.
