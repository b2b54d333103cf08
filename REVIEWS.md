# Reviews

## 2027-01-09, of c5ff987

I drove the built site in Chromium, and read its downloads. I tried late marks, reissues, changed rulings, splits, filled blanks, odd text, second reviews, odd settings, two tabs, a backup that was cut short or restored twice, a killed browser, printing the sheets, 16,000 documents in one volume, and 2,000 questions in one family.

I also took 91 random matters through 252 deliveries, and checked the index and the private table. No number was skipped, repeated or changed, no family was parted, no private field was in its own row or copied by filling, and no page that all its reviewers marked Redact went in full.

The columns below are `Page,Break,Parent,Decision,Reason,Private,Title,From`.

### Bugs, worst first

1. **A private field goes out in another document's reason, with no warning.**
   - Input: read `e,Y,,Withhold,Legal advice,Title,Project Owl,` and `a,Y,e,Withhold,Attached to Project Owl,,Chart,`, and lock.
   - Right: a warning. README.md says that the page warns if "a reason that's shown repeats the field".
   - Seen: none, at Placeholders or at Handover. The log has e's title as "[Private]", and "Attached to Project Owl" in the next row.
   - A reissue likewise shows a reason that the page had hidden. Read `e,Y,,Withhold,Legal advice,,Mail,Ann Roe` and `a,Y,e,Withhold,Prepared for Ann Roe,,Chart,`, tick the box that fills blanks, and lock. Read them again with `From` in e's Private cell, and a's reason in delivery 1 rightly becomes "[Private]". Reissue, and lock. With no warning, PROD000004 has From as "[Private]" and the reason "Prepared for Ann Roe", which is on its sheet too.

2. **A ruling that agrees with what was delivered can't be seen or undone.**
   - Input: read `a,Y,,Produce,,,Memo,`, and lock. Read that row and a second review, `a,Y,,Withhold,Legal advice,,Memo,`. At Conflicts, click Produce, as by a slip.
   - Right: the ruling can be undone or changed, like any other. README.md says that "each choice is reversed where it was made", and nothing has been locked since.
   - Seen: the card goes at once, with its Undo, and no stage shows the ruling. A reload, or reading the export again, doesn't bring it back. So there's no way to rule Withhold, get the note to ask for PROD000001 back, or reissue it, short of altering the reviews or restoring an earlier backup. The same happens on ruling Withhold for a document that was delivered as withheld.

3. **The note doesn't ask for a private field back if its document is now left out.**
   - Input: read `a,Y,,Withhold,Advice,,Project Owl,`, and lock. Read `a,Y,,Leave out,,Title,Project Owl,`.
   - Right: the note says to ask for PROD000001 back, as it does if the second row says Withhold. The other side has a title that's now private, and README.md, as reviewed, asks back any document that "showed a field of their own that's now private".
   - Seen: delivery 1's title becomes "[Private]", so the mark counts. But the note says only "PROD000001 had a placeholder, but is now left out." It's the same if Leave out is a ruling.

4. **After a browser crash, the previous export is back, with no notice.**
   - Input: read `a,Y,,Produce,,,Owl,`, and wait two minutes. Read `a,Y,,Withhold,Advice,Title,Owl,`, and tick the box that fills blanks. Kill Chromium 4 seconds later, and open the page again.
   - Right: the second export, or a notice that it was lost. README.md promises a notice for anything that isn't saved, and there was none before or after.
   - Seen: the draft has PROD000001 as Produced, "Owl", ready to lock. The later tick did survive, which makes the matter look up to date.
   - The window is short. An export of 4,001 pages survived a kill after 20 seconds, but not if another had been read 8 seconds before it. A normal quit lost nothing, and a locked delivery survived a kill.

5. **A long redacted document with a reason for each page breaks all of Handover's warnings.**
   - Input: one document of 4,000 pages, whose page N is Redact with the reason "Bank details of employee no. N", counting from 10000. Add `w,Y,,Withhold,Advice,Title,Owl,` and `r,Y,,Produce,,,RE: Owl,`. Open Handover.
   - Right: "r shows the private title of w.", as with 3,500 pages. This is well inside README.md's limits.
   - Seen: "Something went wrong." (`RangeError: Invalid string length`), and no warning, before or after locking or a reload. Locking and the downloads still work.

### For the owner to decide

These aren't in README.md:

- **A second review can put a page out of order.** If the first review lists p1 and p3, and the second lists p1, p2 and p3, they're numbered p1, p3, p2, with no warning.
- **The warning about a reply knows only Re, Fw and Fwd.** With the private title "Owl", there's none for "[EXTERNAL] RE: Owl", "AW: Owl", "RE : Owl" or "Owl.pdf".
- **A reviewer's mark is forgotten if a new export drops it before the first lock.** The field then goes out, with no warning.
- **The files put an apostrophe in some cells,** so that a spreadsheet won't run them. The title "-- draft --" is `'-- draft --` in the index's file, and the To "Smith,-Jo" is `Smith,'-Jo`.

These are gaps that README.md names, and that could hurt. You've let all but the first stand before.

- **Nothing asks for a filled cell back** (question 3). If an attachment's own From is marked private after it went out filled, its note says only that it "has other details than it had".
- **A reply's title goes out with no warning** while the marked document is undecided, or if that went in an earlier batch and this export lacks it.
- **Splitting a withheld document and marking one part's From** lets the other part's reissue show that name, with no warning.
- **A ruling to produce an attachment of one withheld email** still stands when it's moved to another withheld email.
- **Ruling Redact sends a page that nobody reviewed in full.**
- **A short field can hide an innocent reason.** A late mark on the Custodian "Al" turns "Legal advice" into "[Private]" for good.
- **Two browsers that start from one backup** both give out the next number.
