# Reviews

## 2027-01-08, at ed551c5
**No bug was found.** Everything below was tried on the built server, over real sockets.

### What was tried
- **The rules together.** 180,000 random LINEs, MOVEs, WITHDRAWs and SUBMITs, under a table of four
  overlapping meters, matched a model written for this review. They included 2,665 moves that changed
  the rhyme or refrain, 2,809 refused openings, and 2,116 poems filed, read, returned and put back by REVISE.
- **Odd input.** MOVE with 0, 2^63, signs, Urdu digits and tabs. FIX past a line's ends, and of all its
  syllables. Commands of 499 to 502 and 100,000 bytes. A paste with CRLF whose sender closes at once.
  Tables that are empty, cut short, nested, or have a BOM or CRLF.
- **Strangers and races.** Editors' commands with no token, keys that differ by one character or by case,
  and twelve revisions of one poem at once. A flood of repairs delayed another poet by 70 ms at most. One
  address that held 8,134 connections kept nobody else out.
- **Restarts.** Sixteen kills and stops, while sixteen clients were submitting, returning and revising,
  lost none of 3,619 receipts, and no confirmed answer or link. A second server was refused the same data,
  even through a link. A journal that was halved, removed or had a bit flipped got exit code 4. One with
  ten bytes cut off after a kill lost its last change, and the log said so. REVISE under a table that no
  longer fits got `ERR outdated`.
- **The limits.** A full inbox of the largest poems took 530 MB, and reopened in 1.5 s.

### For the owner to decide
README.md or NOTES.md allows each of these, but each could hurt a user. The worst are first. The lines are:

    G1  di-le~ naa=daan= tu-jhe~ hu-aa= kyaa= hai~
    G2  aa=khi-r is= dar=d- kii= da-vaa= kyaa= hai~
    G3  ham= hain~ mush=taa=q- au=r- vo~ be=zaa=r-
    G4  yaa= i-laa=hii~ ye~ maa=j-raa= kyaa= hai~
    G5  main~ bhii~ munh= men~ za-baa=n- rakh=taa~ huun~
    G6  kaa=sh- puu=chho~ ki- mud=da-'aa= kyaa= hai~

1. **Anyone can fill the inbox.** Fifty addresses filed G1 and G2 10,000 times, under different names, in
   0.6 s. Even a revision then got `ERR inbox_full`. Editors can only remove poems one at a time.
2. **A pasted poem can be filed with lines missing.** Paste G1 to G6 and SUBMIT, with a no-break space
   after the word LINE for G4 and G5. Those two get `ERR unknown`, but SUBMIT gets a receipt, and the
   editor reads G3 and G6 as one couplet. A tab after LINE loses its line in the same way.
3. **A pasted poem can be filed with no key.** `KEY my-secret-key-0123456` gets `ERR bad_key`, and the
   poem after it gets a receipt. Its poet can never read that poem's answer.
4. **MOVE can take away the poem's refrain.** Send G1, G2,
   `ham= ne~ maa=naa= ki- kuchh= na-hiin= ye~ mai~` and G4. `MOVE 1 2` is taken, and *-aa kyaa hai* becomes
   the rhyme *-ai*, with no refrain. The listing shows the new form, but doesn't say that it changed. This
   belongs with the open question in NOTES.md.
5. **An opening can set too long a rhyme.** With `ha-vaa=` for G1's `hu-aa=`, G2 sets *-avaa*, and Ghalib's
   own G4 is refused. The poet has no way to say that the rhyme is *-aa*.
6. **A refused MOVE ends `ERR left_out`.** After 101 LINEs, SUBMIT is refused. `MOVE 51 2` gets
   `ERR no_couplet`, and SUBMIT then files the first 100, though the poem was never shown.
7. **Sending a poem again is only safe until it's answered.** Once it's returned, the same name, key and
   lines get a second receipt. An unchanged revision of the first then gets that receipt too, with no link.
8. **Removing a revision strands its original.** That stays `revised`, and REVISE gets `ERR not_returned`.
9. **A line with a short word too many passes.** G5 with ` ki-` at its end is taken as khafif, and filed.
10. **Urdu text with a right-to-left mark (U+200F) is refused** as a name or a note, and the reply doesn't
    point to the invisible character. Yet a name that's just a no-break space is taken.

## 2027-01-08, at ca48349
**No bug was found.** This review looked where the one above didn't, again on the built server.

### What was tried
- **Repairs.** 61,000 repairs and 32,000 FIXes by number, under the shipped table and 150 random ones,
  matched a model written for this review. It checked the notation, the spliced line, the closest pattern
  and its ties, the columns, and each departure and `note:`. Thirteen openings by Ghalib, Mir, Momin and
  Iqbal got their meters, rhymes and refrains.
- **The editors' side.** 60,000 random steps of submitting, answering, removing, revising, reading and
  listing matched a second model, through 60 restarts. When eight editors raced to answer each of 200
  poems, just one got an OK. Urdu names and notes came back exactly, and control characters were refused.
  A poem from before there were keys kept its receipt, and could be answered.
- **A failing disk.** While writes failed, SUBMIT, SELECT and REMOVE got `ERR not_saved`. The desk then
  recovered by itself, and a revision kept its link. Saves were also refused once the data was removed or
  replaced while in use. For about 10 ms after its folder was moved, poems still got receipts. They were
  saved in the moved folder, and not in a copy that had taken its place.
- **Memory.** In 1 GB, 10,000 of the largest poems were filed, returned, removed and filed again, and a
  kill while the journal was being rewritten lost none. In 128 MB, new poems and answers were refused
  after 1,909 poems, but the desk restarted, and REMOVE worked.
- **Real time.** Drafts outlasted 29 minutes of silence, and lines that took four minutes to arrive. The
  5- and 30-minute limits were on time. A client that sent 100,000 commands and read late got every reply.

### For the owner to decide
None of these breaks a stated rule, but each could hurt a user. The worst are first, and the lines are as above.

1. **Pasting a poem again after a refused SUBMIT files it doubled.** Paste G1 to G4 and `SUBMIT Asad` while
   the disk is failing. The reply says "It's safe to send it again". The same paste, on that connection,
   later gets a receipt for eight lines. So it does after `ERR bad_name`, and a second poem with the same
   meter, rhyme and refrain is joined to the first. A poet can't take a filed poem back.
2. **Idle poets can shut out the editors.** With the 1 GB that README.md advises, the desk has 345 places.
   Fifty addresses took them all, each connection sending just G1 and G2. Every newcomer then got
   `BYE The desk is busy`, so no editor could sign in. README.md and NOTES.md don't give this limit.
3. **The shipped `hindi` row has no `- = -` foot,** which Mir sometimes uses. So
   `ba-hut= li-ye~ tas=bii=h- phi-re~ ham= pah=naa~ hai~ zun=naa=r- ba-hut=` goes under repair. A row with
   `(= =|= - -|- = -)` for all seven feet has over 4,096 patterns, and the desk won't start with it.
4. **Repeats use up an address's quotas.** After one poem is sent 200 times, it gets `ERR quota` and not its
   receipt. After 200 connections set the same key, so does KEY. Poets behind one gateway share both
   quotas, so one who polls for an answer can keep the others from reading theirs.
5. **`SELECT 5 6` selects only poem 5, with the note "6".** Its poet sees that note, and it can't be changed.
6. **REMOVE doesn't erase at once.** After a REMOVE and a clean stop, the poet's name was still readable
   in the data folder.
