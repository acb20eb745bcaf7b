# Ghazal Submission Desk

A TCP server that checks an Urdu ghazal line by line, before an editor reads it. It learns the
meter, rhyme (qafiya) and refrain (radif) from the opening couplet, and holds each later couplet to
them. Accepted poems are saved for the editors.

    stet build
    export EDITORS="hali:$(od -An -N16 -tx1 /dev/urandom | tr -d ' ')"
    tmp/main --listen 127.0.0.1:7040 --meters meters.txt --data data

EDITORS holds `name:token` pairs, with commas between them. meters.txt is the editor's table, and
explains its own notation. It's read at startup. There's no TLS, so editors should connect from the
same machine or through a tunnel.

The waiting poems are held in memory too. A full inbox of the largest ones takes about 500 MB, so
allow the desk 1 GB. With less, it may refuse poems sooner, or cut off a poet who has a long draft.

**Anyone who can reach the desk can fill its inbox:** one address in 50 hours, or 50 addresses at
once. Every new poem is then refused until editors remove some, which they do one at a time.

## A dialogue
Connect with any line-based client, such as `nc 127.0.0.1 7040`. Here, `>` marks what the poet types.

    OK Ghazal submission desk. HELP lists the commands.
    > LINE di-le~ naa=daan= tu-jhe~ hu-aa= kyaa= hai~
      meters: khafif
    OK line 1
    > LINE aa=khi-r is= dar= kii= da-vaa= kyaa= hai~
      closest: khafif
      no.      1    2     3      4        5     6    7     8      9
      line     aa=  khi-  r is=  dar=     kii=  da-  vaa=  kyaa=  hai~
      pattern  =    -     =      =     -  =     -    =     =      =
      departs                          ^
      meter: a short syllable is missing after syllable 4
    REPAIR line 2: FIX it or DROP it.
    > FIX 4 dar=d-
      now: aa=khi-r is= dar=d- kii= da-vaa= kyaa= hai~
      meters: khafif
      rhyme: -aa
      refrain: kyaa hai
    OK line 2
    > SUBMIT Asad <asad@example.com>
    OK receipt 1
    > QUIT
    BYE Khuda hafiz.

**Syllables.** Each one is its letters and then a mark: `=` for long, `-` for short or `~` for
flexible, which can be either. Spaces divide words. If a word's last consonant is said with the next
word's vowel, leave it unmarked, as in `aa=khi-r is=`. Use ASCII letters and apostrophes, and spell a
sound the same way each time. Capitals are different letters, so `kaaT` doesn't rhyme with `baat`.
Where a meter allows an uncounted short syllable, like the r of `mii=r-`, only one marked `-` fits.

**Rhyme and refrain.** The refrain is all the whole words that end both opening lines, and there may
be none. The rhyme is the longest ending that the two words before it share, from a vowel on.

| Command | What it does |
|-|-|
| `LINE syllables` | Fills the poem's first gap, or else adds a line. A line that fails, even by a slip in its notation, goes under repair. |
| `FIX n[-m] syllables` | Replaces syllable n, or n to m, of the line under repair, with any number of syllables or none, and tries it again. |
| `FIX syllables` | Replaces the whole line under repair, and tries it again. A line with a slip has no numbers, so it needs this form. |
| `DROP` | Gives up the line under repair. |
| `WITHDRAW n` | Takes out line n, and names the meters that this restores. It leaves a gap. |
| `SHOW`, `METERS` | Show the poem so far, and the table with the meters that remain. |
| `SUBMIT name` | Saves the poem for the editors, and starts a blank page. |
| `NEW`, `HELP`, `QUIT` | Start again, list the commands, and leave. |
| `EDITOR token` | Signs in, for `INBOX [after-receipt]` (100 at a time), `READ receipt` and `REMOVE receipt`. |

A reply is any number of indented lines, and then one that begins with `OK`, `REPAIR`, `ERR word` or
`BYE`. A poem that hasn't been submitted lasts only as long as its connection. NOTES.md has the
limits and the smaller rules.

**Pasting a poem.** A line under repair holds its place. Until a FIX passes, or the poet sends DROP or
NEW, every LINE and SUBMIT gets `ERR in_repair`, so the later lines have to be sent again. A LINE with
no text gets `ERR notation` and is passed over. If a poem runs past 50 couplets, SUBMIT gets
`ERR left_out`, and the poet can SHOW the poem and then submit what it has.

There's one limit: **an unknown command, one over 500 bytes or one that isn't UTF-8 holds no place.**
It gets an `ERR`, but the later lines move up, and a pasted SUBMIT may file the poem without it.

## What a poet can learn of the inbox
Only editors can list, read or remove poems. The one reply to anyone else that depends on the inbox
is SUBMIT's, and it tells them this much:
- **Whether that very poem is waiting.** Whoever submits a waiting poem's exact name and marked lines
  gets its old receipt, on any connection. That makes it safe to submit again after a lost reply.
  It also lets someone who has the name and the lines confirm that they were sent, and that no
  editor has removed them yet. A wrong guess is filed as a new poem, if there's room.
- **Otherwise, whether the inbox is full.** So someone who fills it learns how many poems were waiting.
- **If it isn't, how many poems have ever been filed,** since receipts count up from 1.

The desk doesn't hide how long a reply takes, or that it couldn't save, as when its disk or its
memory is full.

## What's proved
These hold for every table and every command, once they've been read, as long as the desk doesn't
crash or run out of time or memory.

**A line**
- A line that's read is all that was typed, with one space between its words. The words that its
  rhyme and refrain are judged by, and the marks that its meter is judged by, are those of the text
  that's saved.
- An opening couplet sets its whole refrain and its longest rhyme, as defined above.
- While there's room and no other is under repair, a line is taken exactly when the poem keeps a
  meter, and the rhyme and refrain of its opening, with it. So an opening that has a meter and a
  rhyme is never refused, unless it's at odds with later couplets that are already there.
- No flexible or long syllable fits as an uncounted one. Which of the table's syllables are uncounted
  is only tested.

**The commands**
- LINE and FIX put a line that's taken in the first gap, or else at the end, and replace no other.
  One that isn't taken changes nothing in the poem.
- Only FIX, DROP or NEW replaces a line under repair, or gives it up.
- If a blank page is sent only LINEs, and can then be submitted, the poem has every one of them that
  had any text, in order.
- WITHDRAW n takes out line n, if it's there and nothing is under repair, and moves no other. That
  restores exactly the meters that it alone had ruled out.
- A command on the draft that gets `ERR`, including SUBMIT, leaves the draft and its repair alone.
- The repair of a line that's off meter sets the whole line beside a whole pattern of a meter that
  remains. It finds at least one departure, and no remaining pattern could be reached with fewer
  syllables changed, added or removed. None that's as close has fewer uncounted syllables. Laying
  that out as text is only tested.

**An accepted poem**
- It has at least one of the table's meters that fits every line. It has just the lines of the poet's
  draft, in their order, and a draft of whole couplets with an opening always passes, if no line is
  under repair or was just left out of a full poem. The quota, a full inbox or a failed save can
  still refuse it.
- Its refrain ends both opening lines and the second line of each later couplet, and the word before
  the refrain has the rhyme.

**The inbox.** These take the store's word for what its tables and changes do.
- A receipt is only given after the store has confirmed the change, and names a poem with that
  poet's name and lines. A new poem is saved with its meters, rhyme and refrain, and changes no
  other. One that's already waiting keeps its receipt and all that was saved with it.
- No change edits a saved poem, uses a receipt twice, or deletes a poem without a signed-in editor.
  These three are also checked on every save. REMOVE n deletes no poem but n.
- A connection only reaches the inbox by SUBMIT, or after the server library has accepted an editor's
  token on it. Unless the save fails, SUBMIT's reply depends on the inbox in just the three ways above.

## What's only tested
- Reading the table, and dividing a request into its command and arguments.
- That a connection keeps its draft from one command to the next, even after a request that can't be
  read, and that it has the memory for the longest replies.
- Which lines the notation allows, which letters are vowels, and how FIX splices its syllables in.
- The replies' other words, such as the lists of meters, the explanation of a broken rhyme and what
  INBOX and READ print, and that each reply is sent.
- That only the right tokens sign in, and that SUBMIT does save a finished poem.
- That a poem with a receipt survives a crash, and that a failed save or removal harms no other.

The tests compare random dialogues with a slow model, and a stranger's whole dialogue under two
different inboxes. They simulate crashes, bad disks, and poets and editors who act at once.
