# Ghazal Submission Desk

A TCP server that checks an Urdu ghazal line by line, before an editor reads it. It learns the
meter, rhyme (qafiya) and refrain (radif) from the opening couplet, and holds each later couplet to
them. Accepted poems are saved for the editors.

    stet build
    export EDITORS="hali:$(od -An -N16 -tx1 /dev/urandom | tr -d ' ')"
    tmp/main --listen 127.0.0.1:7040 --meters meters.txt --data data

EDITORS holds `name:token` pairs, with commas between them. meters.txt is the editor's table, and
explains its own notation. It's read at startup. There's no TLS, so editors should connect from the
same machine or through a tunnel.

## A dialogue
Connect with any line-based client, such as `nc 127.0.0.1 7040`. Here, `>` marks what the poet types.

    OK Ghazal submission desk. HELP lists the commands.
    > LINE di-le~ naa=daan= tu-jhe~ hu-aa= kyaa= hai~
      meters: khafif
    OK line 1
    > LINE aa=khi-r is= dar= kii= da-vaa= kyaa= hai~
      closest: khafif
      no.      1    2     3      4        5     6    7     8      9
      line     aa=  khi-  r is=  dar=     kii=  da-  vaa=  kyaa=  hai~
      pattern  =    -     =      =     -  =     -    =     =      =
      departs                          ^
      meter: a short syllable is missing after syllable 4
    REPAIR line 2: FIX it, type the LINE again or DROP it.
    > FIX 4 dar=d-
      now: aa=khi-r is= dar=d- kii= da-vaa= kyaa= hai~
      meters: khafif
      rhyme: -aa
      refrain: kyaa hai
    OK line 2
    > SUBMIT Asad <asad@example.com>
    OK receipt 1
    > QUIT
    BYE Khuda hafiz.

**Syllables.** Each one is its letters and then a mark: `=` for long, `-` for short or `~` for
flexible, which can be either. Spaces divide words. If a word's last consonant is said with the next
word's vowel, leave it unmarked, as in `aa=khi-r is=`. Use ASCII letters and apostrophes, and spell a
sound the same way each time. Capitals are different letters, so `kaaT` doesn't rhyme with `baat`.

**Rhyme and refrain.** The refrain is all the whole words that end both opening lines, and there may
be none. The rhyme is the longest ending that the two words before it share, from a vowel on.

| Command | What it does |
|-|-|
| `LINE syllables` | Fills the poem's first gap, or else adds a line. A line that fails goes under repair. |
| `FIX n[-m] syllables` | Replaces syllable n, or n to m, of the line under repair, with any number of syllables or none, and tries it again. |
| `DROP` | Gives up the line under repair. |
| `WITHDRAW n` | Takes out line n, and names the meters that this restores. It leaves a gap. |
| `SHOW`, `METERS` | Show the poem so far, and the table with the meters that remain. |
| `SUBMIT name` | Saves the poem for the editors, and starts a blank page. |
| `NEW`, `HELP`, `QUIT` | Start again, list the commands, and leave. |
| `EDITOR token` | Signs in, for `INBOX [after-receipt]` (100 at a time), `READ receipt` and `REMOVE receipt`. |

A reply is any number of indented lines, and then one that begins with `OK`, `REPAIR`, `ERR word` or
`BYE`. A poem that hasn't been submitted lasts only as long as its connection. NOTES.md has the
limits and the smaller rules.

## What's proved
These hold for every table and every line, once they've been read, in calls that return.
- An accepted poem has at least one of the table's meters that fits every line. It has just the
  lines of the poet's draft, in their order, and a draft of whole couplets with an opening is always
  accepted.
- Its refrain ends both opening lines and the second line of each later couplet, and the word before
  the refrain has the rhyme.
- Withdrawing a line restores exactly the meters that it alone had ruled out, and moves no other line.
- While there's room, a line is taken exactly when the poem keeps a meter, and the rhyme and refrain
  of its opening, with it. A line that isn't taken changes nothing.
- Of the patterns that a repair compares, it picks one that needs the fewest syllables changed, added
  or removed. It sets the whole line beside the whole pattern, with just that many departures.

Two rules are checked on every save: a saved poem is never edited, and a receipt is never used twice.

The rest is only tested. That includes reading the table and the syllables, which words count as
rhyming, which gap a line fills, that a repair compares just the remaining meters' patterns, the
replies' words, editors' sign-in, and that a poem with a receipt survives a crash and is filed once.
The tests compare random dialogues with a slow model, and simulate crashes, bad disks and poets who
submit at once.
