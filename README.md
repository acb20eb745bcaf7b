# Ghazal Submission Desk

The desk is a TCP server that checks an Urdu ghazal line by line, before an editor reads it. It learns the
meter, rhyme (qafiya) and refrain (radif) from the opening couplet, and holds each later couplet to them.
When a line fails, it shows the poet where. It saves the accepted poems for the editors, who select, decline
or return them. A poet with a key can read the answer, and revise a poem that's returned.

## Your first poem
Build the desk and start it. These commands make up a token for one editor, called hali, and print it.

    stet build
    token=$(od -An -N16 -tx1 /dev/urandom | tr -d ' '); echo "$token"
    EDITORS="hali:$token" tmp/main --listen 127.0.0.1:7040 --meters meters.txt --data data

In another terminal, connect with any line-based client, such as `nc 127.0.0.1 7040`. Type what follows each
`>`. Every syllable ends with a mark, which is `=` for long, `-` for short or `~` for either. The second line
here lacks a syllable, so the desk asks for a repair.

    OK Ghazal submission desk. HELP lists the commands.
    > LINE di-le~ naa=daan= tu-jhe~ hu-aa= kyaa= hai~
      meters: khafif
    OK line 1
    > LINE aa=khi-r is= dar= kii= da-vaa= kyaa= hai~
      closest: khafif
      no.      1    2     3      4        5     6    7     8      9
      line     aa=  khi-  r is=  dar=     kii=  da-  vaa=  kyaa=  hai~
      pattern  =    -     =      =     -  =     -    =     =      =
      departs                          ^
      meter: a short syllable is missing after syllable 4
    REPAIR line 2: FIX it or DROP it.
    > FIX 4 dar=d-
      now: aa=khi-r is= dar=d- kii= da-vaa= kyaa= hai~
      meters: khafif
      rhyme: -aa
      refrain: kyaa hai
    OK line 2
    > SUBMIT Asad <asad@example.com>
    OK receipt 1
    > QUIT
    BYE Khuda hafiz.

To read the poem as its editor, connect again and send `EDITOR`, a space and the token. Then send `INBOX`
and `READ 1`.

## Writing a poem
**Syllables.** Each one is its letters and then a mark: `=` for long, `-` for short or `~` for
flexible, which can be either. Spaces divide words. If a word's last consonant is said with the next
word's vowel, leave it unmarked, as in `aa=khi-r is=`. Use ASCII letters and apostrophes, and spell a
sound the same way each time. Capitals are different letters, so `kaaT` doesn't rhyme with `baat`.
Where a meter allows an uncounted short syllable, like the r of `mii=r-`, only one marked `-` fits.

**Rhyme and refrain.** The refrain is all the whole words that end both opening lines, and there may
be none. The rhyme is the longest ending that the two words before it share, from a vowel on. Vowel
letters with no mark between them are one vowel, so `kaam=` doesn't rhyme with `Gham=`. An opening
with *havaa* and *davaa* binds the poem to *-avaa*, and *maajraa* is then refused.

| Command | What it does |
|-|-|
| `LINE syllables` | Fills the poem's first gap, or else adds a line. A line that fails, even by a slip in its notation, goes under repair. |
| `FIX n[-m] syllables` | Replaces syllable n, or n to m, of the line under repair, with any number of syllables or none, and tries it again. |
| `FIX syllables` | Replaces the whole line under repair, and tries it again. A line with a slip has no numbers, so it needs this form. |
| `DROP` | Gives up the line under repair. |
| `WITHDRAW n` | Takes out line n, and names the meters that this restores. It leaves a gap. |
| `MOVE a b` | Moves couplet a so that it becomes couplet b, and answers as SHOW does. The others keep their order, and close up around it. |
| `SHOW`, `METERS` | Show the poem so far, and the table with the meters that remain. |
| `SUBMIT name` | Saves the poem for the editors, and starts a blank page. |
| `KEY secret` | Sets the key that the next poems belong to, until the connection ends or sets another. |
| `KEY none` | Forgets any key, so that the next poems have none. Write `none` in small letters. It's outside the quota on keys. |
| `MINE [after-receipt]`, `STATUS receipt` | List the key's poems (100 at a time), and show one with its answer. |
| `REVISE receipt` | Puts the lines of the key's returned poem on a blank page. |
| `NEW`, `HELP`, `QUIT` | Start again, list the commands, and leave. |
| `EDITOR token` | Signs in, for the editors' commands below. |

A reply is any number of indented lines, and then one that begins with `OK`, `REPAIR`, `ERR word` or
`BYE`. A poem that hasn't been submitted lasts only as long as its connection. NOTES.md has the
smaller rules and sizes.

**Moving a couplet.** Couplet n is lines 2n-1 and 2n, and after a MOVE everything goes by the new
numbers. A couplet's gaps go with it. A MOVE gets `ERR in_repair` during a repair, and `ERR no_couplet`
if the page has no couplet a or b. If another couplet comes first, it sets the rhyme and refrain afresh.
So its lines have to rhyme, and the other couplets have to keep what they set, or else the MOVE gets
`ERR bad_opening`, with the reason. If it has a gap, it's judged when that's filled.

**Pasting a poem.** A line under repair holds its place. Until a FIX passes, or the poet sends DROP or
NEW, every LINE and SUBMIT gets `ERR in_repair`, so the later lines have to be sent again. A LINE with
no text gets `ERR notation` and is passed over.

A row that can't be read (an unknown command, one over 500 bytes or one that isn't UTF-8) gets an `ERR` and
holds no place, so the later lines move up. After such a row, or a LINE past 50 couplets, SUBMIT gets
`ERR left_out`. That lasts until SHOW, NEW, or a MOVE or REVISE that's taken, and the poet can then submit
what the page has. A row of up to 500 bytes that's empty, or all ASCII whitespace, holds nothing back.

A refused SUBMIT leaves the poem on the page, so send just the SUBMIT again, and not the lines. If both
lines of a couplet have the same words as another's, whatever their marks, SUBMIT gets `ERR repeated`, which
names the first such couplet. One line may be repeated. Only SUBMIT checks this, so a poem that was saved
doubled stays as it is, and can be revised. **Two different poems of one form, on one page, are filed as
one.** So after a refused SUBMIT, send NEW before pasting another poem.

**Pasting Urdu.** The marks that set a text's direction (U+061C, U+200E, U+200F, U+202A to U+202E and U+2066
to U+2069) are dropped from a name or a note, which is then treated as if only the rest had been typed. They
still count toward a command's 500 bytes. Other control characters are refused.

## Keys, answers and revisions
**Keys.** To hear back, a poet sets a key before they SUBMIT. It's 16 to 64 ASCII letters and digits.
Whoever has it or guesses it can read and revise its poems, so **choose a random one,** as from
`od -An -N16 -tx1 /dev/urandom | tr -d ' '`. **A lost key can't be recovered:** the desk only saves a
hash of it. A key crosses the network unencrypted, as the poems do.

**Look for `OK key set`** before you SUBMIT. Any other reply means that your key wasn't taken, and a mistyped
KEY command can leave the poem filed under an earlier key, or none.

While a connection's last KEY was refused, as `bad_key`, `revising` or `quota`, SUBMIT gets
`ERR key_refused`, even after NEW. The poet has to set a key, or send `KEY none` to go on without one.
MINE, STATUS and REVISE still use any earlier key, and a revision is never held back in this way.

| An editor's command | What it does |
|-|-|
| `INBOX [after-receipt]`, `ANSWERED [after-receipt]` | List the waiting poems, and the rest, 100 at a time. |
| `READ receipt` | Shows a poem, with `key: yes` or `no`, its `status:`, and any `note:`, `revises:` and `revised as:`. |
| `SELECT receipt [note]`, `DECLINE receipt [note]` | Answer a waiting poem. A note has 1 to 400 bytes, in any script. |
| `RETURN receipt note` | Answers a waiting poem by asking for a revision. The poem has to have been filed with a key. |
| `REMOVE receipt` | Deletes a poem and any answer, so its poet can't read them either. |

A poem is answered once. The very same answer and note get their OK again, and any other gets
`ERR answered`.

**Revisions.** REVISE checks a returned poem's lines as if they were typed under today's table, and
gets `ERR outdated` if they no longer pass. The revision lasts until a receipt or NEW. Meanwhile, SHOW
begins with `revises:`, KEY gets `ERR revising`, and the draft's commands work as ever. SUBMIT files it,
changed or not, as a waiting poem with a new receipt, and the old poem's status becomes `revised`. If
that one has meanwhile been removed or revised, the draft is filed as an ordinary poem. Once every line
of a revision has been withdrawn, another REVISE can take its place.

## Running a desk
EDITORS holds `name:token` pairs, with commas between them. Editors sign in on the same port as poets. There's
no TLS, so they should connect from the same machine or through a tunnel. The editor's table of meters is
meters.txt, which explains its own notation. The desk reads it at startup.

Allow the desk 1 GB of memory. It holds the saved poems there too, and a full inbox of the largest ones takes
about 500 MB. With less, it may refuse poems sooner, or cut off a poet who has a long draft.

Take a backup before you upgrade, since an older build won't start on data that has keys or answers. Poems
that were saved before the desk had keys are waiting, and have none.

Today's desk has these limits.
- **Anyone who can reach it can fill its inbox,** from one address in 50 hours, or from 50 addresses at once.
  It holds 10,000 poems, answered or not. It then refuses new ones until editors remove some, one at a time.
- **Idle poets can keep the editors out.** With 1 GB and the table that ships, it holds 345 connections, and
  poets can take them all.
- **Poets behind one gateway share their quotas.** An address may submit 200 times an hour, and set 200 keys.
  Repeats of a poem or a key count too.
- **A removed poem can still be read in the data folder,** even after a clean stop. In one trial, it was gone
  after the next start.
- **Once a revision is removed, its original can't be revised again.**
- **The table's `hindi` row has no `- = -` foot,** so a line that needs one doesn't fit that meter.

## What a poet can learn of the inbox
Only editors can answer or remove poems. **The holder of a key** can list its poems, and read all that
an editor can of each: its lines, whether it's waiting, selected, declined, returned or revised, and
any note. They aren't told which editor answered. Any other poem gets the same `ERR no_poem` as one that
doesn't exist, and KEY doesn't say whether a key is known, though MINE then shows if it has poems.

The one other reply that depends on the inbox is SUBMIT's, and it tells anyone this much:
- **Whether that very poem is waiting, under the same key or with none both times.** Whoever submits
  its exact name and marked lines in that way gets its old receipt, on any connection. That makes it
  safe to submit again after a lost reply. If the poem has no key, it also lets someone who has the
  name and the lines confirm that they were sent, and that no editor has answered or removed them yet.
  A wrong guess is filed as a new poem, if there's room.
- **Otherwise, whether the inbox is full.** So someone who fills it learns how many poems were kept.
- **If it isn't, how many poems have ever been filed,** since receipts count up from 1.

The desk doesn't hide how long a reply takes, or that it couldn't save, as when its disk or its
memory is full.

## What's proved, and what's only tested
A proved rule holds for every table and every command, once they've been read, as long as the desk doesn't
crash or run out of time or memory. A rule that's only tested has held for the cases that the tests try.
`stet prove` checks the proofs, and `stet prove --list-claims` prints exactly what they say.

### An accepted poem has its form
- At least one of the table's meters fits every line. No long or flexible syllable fits as an uncounted one.
- The rhyme and any refrain end both opening lines, and the second line of each later couplet.
- It has just the draft's lines, in order, and no couplet repeats another.
- A line that's typed whole is kept as it was typed, apart from its spacing.

Reading the table, which lines the notation allows and which letters are vowels are only tested.

### The desk is fair to a draft
- While there's room and nothing else is under repair, a line that keeps the poem's form is taken.
- A line that's off meter is compared with a pattern that needs the fewest changes, of those that remain.
- WITHDRAW takes out just its line, and restores exactly the meters that this line alone had ruled out.
- MOVE never adds, loses or rewords a line, and keeps each couplet together.
- A refused command on the draft, or a refused SUBMIT, leaves the lines and any repair alone.
- If a new page is sent only LINEs and unreadable rows, it can't be submitted unless it has every one that
  had text, in order.
- REVISE puts just the lines of the key's own returned poem on a blank page, and the rules above hold for it.

How a repair is laid out and how FIX splices in its syllables are only tested. So is the fact that SUBMIT files
a poem, and REVISE takes one up, when nothing is wrong with it.

### The inbox keeps what it confirms
These proofs take the store's word for what it saves.
- A receipt, or the OK for an answer, is only given once the store has confirmed that poem or answer.
- A poem that's already waiting keeps its receipt, and no receipt is used twice.
- A saved poem only changes by getting one answer, and then, if it was returned, by being linked to one revision.
- Only a signed-in editor removes a poem, and REMOVE deletes no poem but the one that it names.

It's only tested that all this survives a crash or a failing disk, that a confirmed REMOVE was saved, and that
older data still opens.

### A poet's poems are private
- Apart from a revision, a poem is only filed as its connection's last KEY asked, or with no key if there was none.
- MINE finds only the key's own poems. STATUS and REVISE treat anyone else's as one that doesn't exist.
- Unless the save fails, SUBMIT tells no more of the inbox than the three things above.
- No command but those four reaches the inbox without an editor's sign-in.

These proofs go by a key's hash. It's only tested that this is a SHA-256 hash of the whole key, that a key is never
printed, logged or saved, and that only the right tokens sign in.

### The rest is only tested
- Tests check how a row is read as a command and its arguments, and that this very command is run and answered.
- They check that a connection keeps its draft, its key and any `ERR left_out` from one command to the next.
- They check the replies' wording, the order of refusals, and that the lists of poems leave none out.
- They check the quotas, the dropping of direction marks, and that there's memory for the longest replies.

`stet test --scripts` runs the tests. They compare random dialogues with a slow model, and a stranger's whole
dialogue under two different inboxes. They also simulate crashes, bad disks, and people who act at once.
