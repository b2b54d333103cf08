# Reviews

These have been mended since: the first review's bugs 1, 2 and 5, the second's bugs 1, 3 and 4 and the first half of its bug 2, and a ruling to withhold that lapses into Produce.

## 2027-01-09, of c5ff987

I drove the built site in Chromium, and read its downloads. I tried late marks, reissues, changed rulings, splits, filled blanks, odd text, second reviews, odd settings, two tabs, a backup that was cut short or restored twice, a killed browser, printing the sheets, 16,000 documents in one volume, and 2,000 questions in one family.

I also took 91 random matters through 252 deliveries, and checked the index and the private table. No number was skipped, repeated or changed, no family was parted, no private field was in its own row or copied by filling, and no page that all its reviewers marked Redact went in full.

The columns below are `Page,Break,Parent,Decision,Reason,Private,Title,From`.

### Bugs, worst first

1. **A private field goes out in another document's reason, with no warning.**
   - Input: read `e,Y,,Withhold,Legal advice,Title,Project Owl,` and `a,Y,e,Withhold,Attached to Project Owl,,Chart,`, and lock.
   - Right: a warning. README.md says that the page warns if "a reason that's shown repeats the field".
   - Seen: none, at Placeholders or at Handover. The log has e's title as "[Private]", and "Attached to Project Owl" in the next row.
   - A reissue likewise shows a reason that the page had hidden. Read `e,Y,,Withhold,Legal advice,,Mail,Ann Roe` and `a,Y,e,Withhold,Prepared for Ann Roe,,Chart,`, tick the box that fills blanks, and lock. Read them again with `From` in e's Private cell, and a's reason in delivery 1 rightly becomes "[Private]". Reissue, and lock. With no warning, PROD000004 has From as "[Private]" and the reason "Prepared for Ann Roe", which is on its sheet too.

2. **A ruling that agrees with what was delivered can't be seen or undone.**
   - Input: read `a,Y,,Produce,,,Memo,`, and lock. Read that row and a second review, `a,Y,,Withhold,Legal advice,,Memo,`. At Conflicts, click Produce, as by a slip.
   - Right: the ruling can be undone or changed, like any other. README.md says that "each choice is reversed where it was made", and nothing has been locked since.
   - Seen: the card goes at once, with its Undo, and no stage shows the ruling. A reload, or reading the export again, doesn't bring it back. So there's no way to rule Withhold, get the note to ask for PROD000001 back, or reissue it, short of altering the reviews or restoring an earlier backup. The same happens on ruling Withhold for a document that was delivered as withheld.

3. **The note doesn't ask for a private field back if its document is now left out.**
   - Input: read `a,Y,,Withhold,Advice,,Project Owl,`, and lock. Read `a,Y,,Leave out,,Title,Project Owl,`.
   - Right: the note says to ask for PROD000001 back, as it does if the second row says Withhold. The other side has a title that's now private, and README.md, as reviewed, asks back any document that "showed a field of their own that's now private".
   - Seen: delivery 1's title becomes "[Private]", so the mark counts. But the note says only "PROD000001 had a placeholder, but is now left out." It's the same if Leave out is a ruling.

4. **After a browser crash, the previous export is back, with no notice.**
   - Input: read `a,Y,,Produce,,,Owl,`, and wait two minutes. Read `a,Y,,Withhold,Advice,Title,Owl,`, and tick the box that fills blanks. Kill Chromium 4 seconds later, and open the page again.
   - Right: the second export, or a notice that it was lost. README.md promises a notice for anything that isn't saved, and there was none before or after.
   - Seen: the draft has PROD000001 as Produced, "Owl", ready to lock. The later tick did survive, which makes the matter look up to date.
   - The window is short. An export of 4,001 pages survived a kill after 20 seconds, but not if another had been read 8 seconds before it. A normal quit lost nothing, and a locked delivery survived a kill.

5. **A long redacted document with a reason for each page breaks all of Handover's warnings.**
   - Input: one document of 4,000 pages, whose page N is Redact with the reason "Bank details of employee no. N", counting from 10000. Add `w,Y,,Withhold,Advice,Title,Owl,` and `r,Y,,Produce,,,RE: Owl,`. Open Handover.
   - Right: "r shows the private title of w.", as with 3,500 pages. This is well inside README.md's limits.
   - Seen: "Something went wrong." (`RangeError: Invalid string length`), and no warning, before or after locking or a reload. Locking and the downloads still work.

### For the owner to decide

These aren't in README.md:

- **A second review can put a page out of order.** If the first review lists p1 and p3, and the second lists p1, p2 and p3, they're numbered p1, p3, p2, with no warning.
- **The warning about a reply knows only Re, Fw and Fwd.** With the private title "Owl", there's none for "[EXTERNAL] RE: Owl", "AW: Owl", "RE : Owl" or "Owl.pdf".
- **A reviewer's mark is forgotten if a new export drops it before the first lock.** The field then goes out, with no warning.
- **The files put an apostrophe in some cells,** so that a spreadsheet won't run them. The title "-- draft --" is `'-- draft --` in the index's file, and the To "Smith,-Jo" is `Smith,'-Jo`.

These are gaps that README.md names, and that could hurt. You've let all but the first stand before.

- **Nothing asks for a filled cell back** (question 3). If an attachment's own From is marked private after it went out filled, its note says only that it "has other details than it had".
- **A reply's title goes out with no warning** while the marked document is undecided, or if that went in an earlier batch and this export lacks it.
- **Splitting a withheld document and marking one part's From** lets the other part's reissue show that name, with no warning.
- **A ruling to produce an attachment of one withheld email** still stands when it's moved to another withheld email.
- **Ruling Redact sends a page that nobody reviewed in full.**
- **A short field can hide an innocent reason.** A late mark on the Custodian "Al" turns "Legal advice" into "[Private]" for good.
- **Two browsers that start from one backup** both give out the next number.

## 2027-01-09, a second review, of dcb18e6

The code is the same, so I looked where the first review didn't, and didn't try its bugs again. I drove the released site in Chromium, and read its downloads. I tried the same reviews in another order, rulings across several exports, stray quotation marks, opening a file against pasting it, damage of one letter, a blocked download, and printing long reasons.

I found nothing wrong with other encodings and separators, review numbers such as `__proto__`, a double click on a ruling, holding Enter on the lock, downloads from a filtered table, going Back to a tab that missed a late mark, New matter in another tab, 30 deliveries, 1,200 volumes, a backup of 16,000 pages, or merging 4,000 delivered documents into one.

The columns below are `Page,Break,Parent,Decision,Reviewer,Reason,Private,Title`, unless others are given.

### Bugs, worst first

1. **Two stray quotation marks send a withheld document as produced, with its private title, and lose a page.**
   - Input: with the columns `Page,Title,To,Break,Decision,Private`, read `a,"Project Owl,Cy,Y,Withhold,Title` and `b,Pipe 12","Roe, Ann",Y,Produce,`, and lock.
   - Right: the export is refused, as it is if b's To is `Ann`. README.md refuses one "in which a quoted cell seems to hold whole rows", and SPEC.md keeps a private field out of the index.
   - Seen: it's read, with no warning of this. The private table has `a,PROD000001,Produced`, and b isn't in it. The index's title begins "Project Owl,Cy,Y,Withhold,Title".

2. **The same reviews in another order change a locked index for good.**
   - Input: read `a,Y,,Produce,Ann,,,Memo` and `a,Y,,Withhold,Bo,Advice,Title,Memo`. Rule Produce, and lock. Read the same two rows with Bo's first.
   - Right: nothing changes. README.md has a ruling lapse if the "pages or decisions change", and neither did. It also says that a mark on a document that's to be produced hides nothing.
   - Seen: the family is in conflict again, and delivery 1's index has the produced title as "[Private]", where it had "Memo". It stays so after ruling Produce again, or after reading the first export again and restoring the backup from just after the lock.
   - Likewise, read `a,Y,,Withhold,Ann,Advice,,Memo` and `a,Y,,Withhold,Bo,Litigation,,Memo`, lock, and read them with Bo's first. The family is held back as changed, since it "has other details than it had".

3. **A ruling to produce stands after both reviewers have changed their decisions.**
   - Input: read `a,Y,,Produce,Ann,,,Memo` and `a,Y,,Withhold,Bo,Unsure,,Memo`, and rule Produce. Read `a,Y,,Produce,Bo,,,Memo` and `a,Y,,Withhold,Ann,Legal advice,Title,Memo`, and lock.
   - Right: the ruling lapses, by the same rule, as it does if Ann's row is first. Nobody has ruled on Ann's objection.
   - Seen: "No family is held back", and it goes as Produced, with its title.
   - A ruling that has lapsed also comes back. After that first ruling, read an export in which both say Withhold, and then one in which Cy says Produce and Di says Withhold. The family is Ready, with "You've ruled on this".

4. **A reissue shows a private title in its own reason, with no warning, if the export has blanked the title.** This is akin to the first review's bug 1, but needs only one document.
   - Input: read `a,Y,,Withhold,,Advice on Project Owl,,Project Owl`, and lock. Read `a,Y,,Withhold,,Advice on Project Owl,Title,`, and delivery 1's title and reason rightly become "[Private]". Reissue, and lock.
   - Right: "The reason for a repeats its private Title field.", as when the export keeps the title. README.md promises a warning if "a reason that's shown repeats the field", and the page has just hidden this reason for doing so.
   - Seen: no warning, at Placeholders or at Handover. The log has PROD000002 with the title "[Private]" and the reason "Advice on Project Owl".

5. **One damaged letter can lose every delivery with no warning, and a number is then given out twice.**
   - Input: read `a,Y,,Produce,,,,Memo`, and lock. Read `b,Y,,Produce,,,,Note`, and back up. In the file, change `"delivered"` to `"deliverad"`. Restore it in a fresh browser, and lock.
   - Right: it's refused as damaged. For the same damage in the browser's storage, README.md says that "the page stops".
   - Seen: "The backup was restored.", with no message about numbers, and b takes PROD000001, which was a's. The same change to the stored ledger gives "0 locked", with no notice, and the same repeat. Damage to `"private"` in a backup's choices drops your own marks, so the draft shows the title. I made this damage by hand, and it should be rare.

6. **An unchanged document counts as changed, if its file was opened once and is then pasted or edited.**
   - Input: a file with the columns `Page,Break,Parent,Decision,Private,Title,To` and the row `a,Y,,Produce,,Memo,"Ann⏎Bo"`, where ⏎ and each line's end are CR LF. Use Open a file, read it, and lock. Then paste the same text, or use Edit the current export to add an unrelated row.
   - Right: a is still delivered, as it is if the file is opened again.
   - Seen: it's held back, with "PROD000001 has other details than it had.", and an offer to reissue it under new numbers.

7. **A long reason prints over its sheet's number, and onto other documents' sheets.**
   - Input: three withheld documents. The second has 150 pages, whose page N has the reason "Legal advice about claim number N". Lock, and print the placeholder sheets.
   - Right: each sheet has only its own text, and a number that can be read.
   - Seen: PROD000002's heading is on PROD000001's sheet, its number is overprinted, and its last 45 reasons are on PROD000003's. With 100 pages, the text already reaches the number.

### For the owner to decide

These aren't in README.md:

- **New matter erases the matter even if its backup never arrives.** With the browser's downloads blocked, the record of deliveries was gone, and there was no file.
- **A locked delivery's page doesn't say that one of its documents is now withheld.** It offers the files with no warning, though they may not have been sent yet. The note to ask for it back is only at Conflicts, and it's gone once the reissue is locked.
- **You can't mark a delivered placeholder's field yourself** while its family is unchanged, since it has no card. You have to edit the export.
- **The warning about a private title names only the first reply.** With three that show it, two go unnamed.
- **Two reviews that disagree on a break are refused in only one order.** N and then Y is refused, but Y and then N is read as Y, with no warning.
- **Dropping two files on the form takes only the first,** and doesn't say so.
- **A reason isn't saved until you leave its box.** A reload before then brings back the reviewer's wording, with no notice.
- **The private table's file has review numbers such as `000123`, `1.10` and `3-4` just as they are,** so a spreadsheet is likely to turn them into numbers or dates. I didn't open it in one.
- **Late marks take room that "Limits" doesn't count.** Marking All on 16,000 delivered pages couldn't be saved. The notice did say so.

These are gaps that README.md names, and that could hurt:

- **Your ruling to withhold can lapse into Produce, with no question.** Rule Withhold on a document with one unreviewed page, and tick its title. If the next export has every page as Produce, the draft produces it, title and all, and nothing says that there was a ruling.
- **A properly quoted cell can be taken for whole rows.** With the columns `Page,To,Break,Decision`, the row `a,"Roe, Ann; Doe, Bo⏎Poe, Cy",Y,Produce` is refused, with advice to close a quotation mark that is closed.
