# Reviews

## 2027-01-09, of 4aebfc2

I found one bug. It needs a second click while the page is still busy with the first.

### Bug: a click on a busy page acts on a row that wasn't showing yet

**Input.** Download drive 1, and make a file of 9,684 rows from it: its requests four times over,
and then its donations four times over, with a, b, c and d added to the ids of each copy. Leave
promised and handed_over blank. Load it, and try 5 coats in XL for −10 °C three times. A press now
keeps the page still for about 0.3 s here, and about 1 s with Chromium's CPU slowed four times, as a
stand-in for a phone. Start each case from there.

| | Clicks | Right answer | What it did |
|-|-|-|-|
| 1 | Filter Status to "Matched" and "A size up". Click "Hand over" for R0001a, and then, before the table changes, for R0002a. | R0002a is handed G0428a, as its row shows. | **R0004a**, whom nobody clicked, is handed G0560a. R0002a isn't marked. |
| 2 | Click "Hand over" for R0001a, and then, before the table changes, for R0010a, whose row shows G1283b. | R0010a is handed G1283b. | R0010a is handed **G1283a**. |
| 3 | With the CPU slowed, click "Hand over" for R0001a. It still says "Hand over" 0.7 s later, so click it again. | R0001a is handed over. | The second click is taken as **Undo**. Nothing is handed over, and there's no notice. |

Refusing the second click would be right too. The ticket says that a click on "Hand over" must give
"that request just the garment that its row showed", and change "no other handover". There's no
warning, and the wrong marks are in the download. In case 1 the filter also hides the wrongly marked
row, and the notice says 2 changes, as expected.

I saw cases 1 and 2 with the clicks 0.2 s apart at full speed, and 0.5 s apart with the CPU slowed.
Case 2 also happens with no trial: on that file, slowed four times and 0.2 s apart, and on drive 1's
own download, slowed six times and 0.1 s apart, where R0010 shows G1283 and gets G1308. These were
mouse events sent through DevTools without waiting for the page, and each second click's timestamp
is earlier than the table's first change. On drive 1 at full speed a press takes under 0.1 s, which
is too short for a person to hit.

### For the owner to decide

I saw each of these. None breaks a stated rule, but each could hurt a coordinator. The small file is
the one in the ticket's cases.

1. **Should a heading that's nearly right be refused?** In the small file, end A1's line with
   `no,C1,yes`, and spell the heading `handed over`. It loads with no warning and no handovers, and
   C1, which A1 took home, is promised to A3.
2. **Should a mistaken Undo be reversible?** End A2's line with `no,C1,yes`, and press its Undo. C1
   goes to A3, and A2 waits, with no button. Only loading a file puts the mark back.
3. **Should the invented drives mention unsaved handovers?** After "Back to the invented drives"
   there's no notice, and only the browser's Back returns to the loaded drive. The button on offer
   is "Load a drive", which drops the marks without asking.
4. **Should the notice go when a download wasn't saved?** With the browser set to refuse downloads,
   "Download now" saved nothing, and the notice went.
5. **Should a handover move fewer of the other promises?** On drive 1, handing R0001 the coat that
   it was promised changes 45 other promises, 11 of them to another depot's garment. The ticket
   allows it, but loads that were sorted from the last download are then out of date.
6. **Should a trial take away a real garment's button?** In the small file, choose Chingeltei, try
   1 coat in 122 for −40 °C, and clear the filter. A3, who is urgent and really has C1, gets the
   trial coat and no button. A2 gets C1 and a button that's refused. Undoing the trial mends both.
7. **Should a cell that holds whole rows get a warning?** In a CSV typed by hand, a bare `"` as a
   ditto mark in the notes of A2 and A3 makes A3's row part of A2's note. It loads without A3, and
   says "Every child has one that fits." That's valid CSV, and the form that a spreadsheet saves
   loads properly.

### What I tried, and found right

All of it was on the built site in Chromium. I had no real phone, screen reader or spreadsheet.

- 423 random small drives, with about 4,200 presses among trials and downloads, against a separate
  matcher. I compared who waits, each handover, the 146 refusals, the count of changes, the appeal's
  total and the download, and then the whole page with one loaded from the same handovers.
- 27 odd files: every line ending, a byte-order mark before quotes, cells of several lines, stray
  quotes, UTF-16, semicolons, an empty file, one cut short and one pasted twice. Ids that look like
  numbers or dates, differ only in case, or are in other alphabets came back from a download.
- Five files of about 10,000 rows, some made to need long chains of swaps. Each load, press and
  answered appeal took under 0.4 s. A file of 10,001 rows is refused.
- Held keys, double taps, a press while a search is pending, Back, and addresses edited by hand. A
  press doesn't move its button, at widths from 390 to 1,400 px.
