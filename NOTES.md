# Notes

## Rules that must always hold
1. An accepted poem has at least one meter of the editor's table that fits every line. No flexible or long
   syllable ever fits as an uncounted one.
2. Any refrain ends both opening lines and the second line of each later couplet, and the rhyme
   comes just before it.
3. Withdrawing a line restores exactly the meters that it alone had ruled out.
4. While there's room and nothing else is under repair, a line that keeps the poem's meter, rhyme and
   refrain is never refused.
5. A line that isn't taken changes nothing in the poem, and a command that's refused leaves the poem and
   any repair as they were. Only the poet's FIX, DROP or NEW replaces a line under repair, or gives it up.
6. A repair shows a pattern that no other remaining pattern is closer than, and where the line
   really departs from it.
7. MOVE never adds, loses or rewords a line, and a couplet's two lines stay together and in order. A new
   opening is judged as if it had been typed there, even if it sets a longer rhyme or refrain than the
   poem had. A couplet with a gap may always come first.
8. If a poet sends a blank page only LINEs and rows that can't be read, and then SUBMIT, a receipt means
   that every row with any text was filed, in order.
9. No newly filed poem has the same couplet twice.
10. Apart from a revision, a poem is only filed as its connection's last KEY asked, or with no key if there
    was no KEY.
11. A poem that got a receipt is kept, once, until an editor removes it. It's answered once and revised once
    at most. Its lines and a confirmed answer last unchanged, even if people act at once or the desk crashes.
12. A revision keeps every rule of meter, rhyme, refrain and withdrawal that a new poem does.
13. Only editors and the holder of its key can read a poem or its answer, and a poet learns no more of the
    inbox than README.md says. Others learn nothing of a keyed poem, beyond the count of receipts and whether
    the desk is full.
14. A key is never printed, logged or saved readably.

## Other rules
**Meter and rhyme**
- The desk trusts the poet's marks. It doesn't judge a syllable's length from its letters.
- An uncounted syllable is allowed only where the table has a choice of just nothing and one short,
  apart from spaces and slashes. The shorts of `(|- -)` and `(|-|=)` are ordinary ones. A whole word
  that's marked short, such as `ki-`, may be the uncounted syllable.
- A flexible syllable is settled for each line separately, and two lines may use different patterns
  of one meter.
- A rhyme is judged by spelling alone, so `mut=ma-in=` rhymes with `chai=n-` on *-ain*.
- The two opening lines can't be the same, but a later couplet may repeat a rhyme word.
- The rhyme and refrain are forgotten while the opening couplet has a gap. The line that fills it may set
  new ones, but only if the later couplets keep them.

**The draft**
- Anything but ASCII whitespace is text, so a LINE of no-break spaces goes under repair. ASCII whitespace is
  the space, tab, carriage return and form feed, and not the vertical tab.
- A full poem opens no repair. A LINE then gets `ERR notation` if it has a slip, or else `ERR poem_full`.
  It's only left out if it has text.
- During a repair, even a LINE with no text gets `ERR in_repair`, and a SHOW still ends `ERR left_out`.
- A FIX with a slip in its notation gets `ERR notation`. A second space after its numbers begins a new word,
  as in `FIX 9  kyaa=`. A space at the end is ignored.
- Of patterns that are equally close, a repair shows the one with the fewest uncounted syllables,
  then the nearest in size, and then the table's first. It prints an uncounted syllable as `-`. It
  also names any meter that the line fits, with the lines that ruled that out.
- A couplet of nothing but gaps can be moved. If the last couplet has no second line yet and its place
  changes, that line becomes a gap.

**Refusals**
- A command gets the first of its refusals that applies:
  - WITHDRAW: `usage`, `in_repair`, `no_line`.
  - MOVE: `usage`, `in_repair`, `no_couplet`, `bad_opening`. The last names couplets and lines by the numbers
    that they still have.
  - SUBMIT: `bad_name`, `in_repair`, `left_out`, `unfinished`, `repeated`, `key_refused`, `quota`, and then
    `inbox_full` or `not_saved`. Those last two are the only refusals of any command that count toward a quota.
  - KEY: `bad_key`, `revising`, `quota`. A secret that isn't UTF-8 gets `bad_key`, and its row is also left
    out. A row that gets `ERR unknown` or `ERR too_long` isn't a KEY, whatever it begins with.
  - SELECT, DECLINE and RETURN: anyone but an editor gets `not_editor`, whatever the note.
- A number with a sign, or of 2^63 or more, gets `usage`. A command that can be read but has the wrong
  arguments isn't left out.

**Filing, answers and revisions**
- One couplet is enough for a poem. SUBMIT passes over a later couplet whose lines were both withdrawn, and
  any other gap stops it.
- In a repeat, words are compared by their spelling, with capitals and apostrophes. A couplet that has
  another's two lines the other way round isn't one. The first repeat is the one whose later couplet comes
  first.
- Sending a waiting poem again changes no saved poem. If the draft was a revision, the old receipt ends it,
  and the returned poem stays returned.
- A saved poem keeps the names of its meters, and isn't checked again if the table or the desk's rules change.
- Capitals are different letters in a key. A poet's name may be made of invisible characters, such as a
  no-break space. Spaces around a name or a note are dropped.
- Repeating a RETURN gets its OK even after the poem has been revised.
- A page with nothing but gaps is blank enough for REVISE. If it was revising another poem, that one stays
  returned.
- A revision may be submitted under another name, and needs room in the inbox as any new poem does. It may be
  returned and revised in its turn. `revises:` and `revised as:` stay when the poem that they name is removed.

**Connections and sizes**
- Commands may be in either case. An empty row is an unknown command, and so is one in which a direction mark
  touches the command's word. A row with no newline isn't run.
- A connection is closed after a wrong token, after 30 minutes of silence, or if one command takes 5 minutes
  to arrive. It's also closed by an unknown or overlong row, unless an earlier row got some reply other than
  `ERR usage`, `ERR bad_name` or `ERR bad_key`.
- A line has 400 bytes and 64 syllables at most, a poet's name 200 bytes, and the table 4,096 patterns.
