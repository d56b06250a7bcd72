# Reviews

## 2027-01-09, of 4aebfc2

I found one bug. It needs a second click while the page is still busy with the first.

### Bug: a click on a busy page acts on a row that wasn't showing yet

**Input.** Download drive 1, and make a file of 9,684 rows from it: its requests four times over,
and then its donations four times over, with a, b, c and d added to the ids of each copy. Leave
promised and handed_over blank. Load it, and try 5 coats in XL for −10 °C three times. A press now
keeps the page still for about 0.3 s here, and about 1 s with Chromium's CPU slowed four times, as a
stand-in for a phone. Start each case from there.

| | Clicks | Right answer | What it did |
|-|-|-|-|
| 1 | Filter Status to "Matched" and "A size up". Click "Hand over" for R0001a, and then, before the table changes, for R0002a. | R0002a is handed G0428a, as its row shows. | **R0004a**, whom nobody clicked, is handed G0560a. R0002a isn't marked. |
| 2 | Click "Hand over" for R0001a, and then, before the table changes, for R0010a, whose row shows G1283b. | R0010a is handed G1283b. | R0010a is handed **G1283a**. |
| 3 | With the CPU slowed, click "Hand over" for R0001a. It still says "Hand over" 0.7 s later, so click it again. | R0001a is handed over. | The second click is taken as **Undo**. Nothing is handed over, and there's no notice. |

Refusing the second click would be right too. The ticket says that a click on "Hand over" must give
"that request just the garment that its row showed", and change "no other handover". There's no
warning, and the wrong marks are in the download. In case 1 the filter also hides the wrongly marked
row, and the notice says 2 changes, as expected.

I saw cases 1 and 2 with the clicks 0.2 s apart at full speed, and 0.5 s apart with the CPU slowed.
Case 2 also happens with no trial: on that file, slowed four times and 0.2 s apart, and on drive 1's
own download, slowed six times and 0.1 s apart, where R0010 shows G1283 and gets G1308. These were
mouse events sent through DevTools without waiting for the page, and each second click's timestamp
is earlier than the table's first change. On drive 1 at full speed a press takes under 0.1 s, which
is too short for a person to hit.

### For the owner to decide

I saw each of these. None breaks a stated rule, but each could hurt a coordinator. The small file is
the one in the ticket's cases.

1. **Should a heading that's nearly right be refused?** In the small file, end A1's line with
   `no,C1,yes`, and spell the heading `handed over`. It loads with no warning and no handovers, and
   C1, which A1 took home, is promised to A3.
2. **Should a mistaken Undo be reversible?** End A2's line with `no,C1,yes`, and press its Undo. C1
   goes to A3, and A2 waits, with no button. Only loading a file puts the mark back.
3. **Should the invented drives mention unsaved handovers?** After "Back to the invented drives"
   there's no notice, and only the browser's Back returns to the loaded drive. The button on offer
   is "Load a drive", which drops the marks without asking.
4. **Should the notice go when a download wasn't saved?** With the browser set to refuse downloads,
   "Download now" saved nothing, and the notice went.
5. **Should a handover move fewer of the other promises?** On drive 1, handing R0001 the coat that
   it was promised changes 45 other promises, 11 of them to another depot's garment. The ticket
   allows it, but loads that were sorted from the last download are then out of date.
6. **Should a trial take away a real garment's button?** In the small file, choose Chingeltei, try
   1 coat in 122 for −40 °C, and clear the filter. A3, who is urgent and really has C1, gets the
   trial coat and no button. A2 gets C1 and a button that's refused. Undoing the trial mends both.
7. **Should a cell that holds whole rows get a warning?** In a CSV typed by hand, a bare `"` as a
   ditto mark in the notes of A2 and A3 makes A3's row part of A2's note. It loads without A3, and
   says "Every child has one that fits." That's valid CSV, and the form that a spreadsheet saves
   loads properly.

### What I tried, and found right

All of it was on the built site in Chromium. I had no real phone, screen reader or spreadsheet.

- 423 random small drives, with about 4,200 presses among trials and downloads, against a separate
  matcher. I compared who waits, each handover, the 146 refusals, the count of changes, the appeal's
  total and the download, and then the whole page with one loaded from the same handovers.
- 27 odd files: every line ending, a byte-order mark before quotes, cells of several lines, stray
  quotes, UTF-16, semicolons, an empty file, one cut short and one pasted twice. Ids that look like
  numbers or dates, differ only in case, or are in other alphabets came back from a download.
- Five files of about 10,000 rows, some made to need long chains of swaps. Each load, press and
  answered appeal took under 0.4 s. A file of 10,001 rows is refused.
- Held keys, double taps, a press while a search is pending, Back, and addresses edited by hand. A
  press doesn't move its button, at widths from 390 to 1,400 px.

## 2027-01-09, a second review, of c1b90f9

The code is as it was, so the bug above is still open. I found one more, which loses handovers.

### Bug: a visit to the invented drives can lose the handovers for good

**Input.** Open the page at its plain address, and load the small file in the ticket's cases. Hand
over A1 and A3. The page says that 2 changes haven't been downloaded. Then do either of these.

1. Press the browser's Back once, which shows invented drive 1, and click "Deels". A depot or "Who's
   competing" does the same harm. Back is also how one lets go of a filter, so this is just one
   press too many.
2. Press "Back to the invented drives", and click 49 filters there, at a person's pace. With 48, the
   loaded drive is still in Chromium's history.

**Right answer.** The coordinator can return to the loaded drive, or at least download it, with both
handovers. The ticket says that "the marks last through filters, a refused file and a visit to the
invented drives". README.md says that they "last until a reload, or until another file is loaded",
and the notice warns of only those two.

**What it did.** Neither Back nor Forward leads to the loaded drive any more, and nothing on the page
does. "Download the drive" saves invented-drive-1.csv. Typing `?drive=file` into the address asks for
the file, and loading it shows A1 and A3 as "Matched", so the coats that they took home count as
stock again. There's no warning at any step. Every handover since the last download is lost.

I saw case 1 by mouse and by emulated touch, and case 2 by mouse, with one handover. Forward straight
after Back does keep the marks. Question 3 above took it that Back always returns to them.

### More for the owner to decide

I saw each of these too.

8. **Should a "yes" on a donation's row get a warning?** In the small file, end C1's line with
   `,A1,yes`, as someone who ticks off the stock might. Those cells are ignored, as the guide says,
   so it loads with no warning, and C1 is promised to A3.
9. **Should the page say which columns it ignored?** A request with 3 under a `quantity` heading
   counts as one, and with one coat the page says "Nobody is waiting." A heading `urgent?` loads
   with no warning too, as in question 1.
10. **Should the search say when a request is under another garment?** In the small file, a search
    for A4 under Coats says "No results", though A4 has asked for a deel. At a depot that reads as
    if the family had made no request.
11. **Should ids that look like dates be marked in a download?** MAR12, JAN-05 and 12-JAN have no '.
    README.md warns that Excel may change them, but the page doesn't. I had no spreadsheet to try.

Two small things: a trial of 501 is refused with just "This isn't valid.", and no word of the limit.
With ids of 20 characters, in a window 1,024 or 1,220 px wide, "Hand over" is out of sight until the
table is scrolled sideways.

### What I tried, and found right

All of it was on the built site in Chromium, with no real phone, screen reader or other browser.

- About 1,900 steps on 88 random small drives, mixing filters, Back, "Every garment", the table's
  search and sort, and 125 presses. After each, the totals, the competition's figures and ribbons,
  the table's rows and the appeal on the clipboard agreed with a separate count of the download. As
  each drive loaded, nobody held a garment while a closer one in size, warmth or depot was spare.
- 23 more files, among them a million empty rows, 16,384 columns, 10 MB of notes, a bad quote on each
  of 10,000 rows, 200,000 rows and 30 MB of noise. Each was loaded or refused within 2.5 s.
- 4,000 odd ids, with 2,000 handovers, came back from a download unchanged.
- The table's sort by each column, searches with a plain hyphen or a plain u, hidden columns, and the
  keyboard's focus when a press moves or removes its row. Odd quantities in the trial form.
- 1,000 presses in a row on drive 1, which didn't slow the page or swell its memory.
