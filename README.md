# Coats That Fit

This is a dashboard for a winter clothing drive in Ulaanbaatar. A drive can have more coats than
requests, and still have many children whom none of them fits. The page matches as many requests as
it can, shows the shortages that the totals hide, and writes an appeal for just what's missing.

It opens on an invented drive. A coordinator can load a real one from a spreadsheet, mark garments
as they go home, and download the plan. It runs in the browser, with no server. It's written in
Stet, whose pages are experimental, and it has only been tried in Chromium.

## Running a drive

Run `stet run --watch`, which needs Node 22.15 or later, and open http://127.0.0.1:8080.

**1. Load a file.** Save this as mine.csv, press "Load a drive", and choose it.

```csv
type,id,garment,size,warmth,district,urgent,promised,handed_over
request,A1,coat,110,-25,Chingeltei,no,,
request,A2,coat,122,-25,Bayangol,no,,
request,A3,coat,122,-40,Chingeltei,yes,,
request,A4,deel,M,-10,Khan-Uul,no,,
donation,C1,coat,122,-40,Bayangol,,,
donation,C2,coat,110,-25,Sukhbaatar,,,
donation,C3,coat,XL,-40,Khan-Uul,,,
donation,C4,coat,110,-10,Chingeltei,,,
```

**2. See who is matched.** The page says "4 coats for 3 requests. 1 child still has none that fits."
The table at its foot shows that A1 is promised C2, and A3 is promised C1. C1 would also fit A2, but
A3 is urgent, so A2 waits. C3 is too large, and C4 is too small. A4 is waiting under "Deels".

**3. Press "Copy the appeal".** You get this text.

```text
Wanted: 1 coat

We can't meet 1 request for children aged 5 to 9 in Ulaanbaatar, because nothing left on our shelves fits.

Coats:
- 1 × size 122, for −25 °C

One size larger, or a warmer one, will do as well. Please bring what you can to any of our depots.

We have enough coats in size XL, thank you.
```

**4. Press "Hand over" in A1's row** when that coat is collected. The row now says "Handed over",
and under the table the page says "1 change hasn't been downloaded."

**5. Press "Download the drive".** It saves drive-plan.csv. Next time, add any new rows to the end
of that file, and load it again.

```csv
type,id,garment,size,warmth,district,urgent,promised,handed_over,from_depot
"request","A1","coat","110","-25","Chingeltei","no","C2","yes","Sükhbaatar"
"request","A2","coat","122","-25","Bayangol","no","","no",""
"request","A3","coat","122","-40","Chingeltei","yes","C1","no","Bayangol"
"request","A4","deel","M","-10","Khan-Uul","no","","no",""
"donation","C1","coat","122","-40","Bayangol","","","",""
"donation","C2","coat","110","-25","Sükhbaatar","","","",""
"donation","C3","coat","XL","-40","Khan-Uul","","","",""
"donation","C4","coat","110","-10","Chingeltei","","","",""
```

**The page saves nothing by itself.** If you reload it, close its tab or leave for another site, you
lose any marks that weren't downloaded, and it doesn't ask first.

## Its rules

### Matching

- There are three garments, eleven sizes and three levels of warmth. The size above 158 cm is adult
  S. Requests are anonymous, so an age group goes by size.
- A garment fits if it's of the sort that was asked for, in that size or the next one up, and at
  least as warm. Whatever a file says, no garment is promised twice, or to someone it doesn't fit.
- What's been handed over stays with its request, even if someone urgent waits, and counts as
  matched in every figure. Everyone else is matched from the rest of the city's stock, whatever
  their promised cell says.
- As many requests are met as can be. Urgent ones come first, and then the rest in order of arrival.
  Children get no other priority.
- The matching prefers the right size, then the least spare warmth, and then the district's own
  depot. But someone may be given a size up, even if they asked earlier, so that one more is served.

### Filters and charts

- Choosing a shortage, a size, a depot or an age group narrows the charts to those requests and the
  stock that would fit them. For a depot, that's its district's requests and the stock left there.
  Choose it again, or go Back, to let go of it. A filter never changes anyone's garment.
- The competition's ribbons show who was really promised the stock, in the whole city, that would
  have fitted those who wait. They go by size, and by warmth too if a size is chosen. Point at one,
  or Tab to it, for its count. What a group "got" counts only the stock shown, as its label says. If
  nobody in the filter waits, there's no competition.
- Every sentence is true of an untidy drive, with too little stock, none spare, one request or none.
  Thousands have commas.

### The appeal

- An appeal is for the chosen garment or for all three, and can be copied or downloaded. It asks for
  exactly the filter's unmet requests, in the size and warmth that were requested.
- Its opening names any chosen size and warmth. It names an age group in the plural, even for one
  request.
- It says that it's only a part, and gives the city's figure, just when it asks for fewer than are
  waiting in the whole city for its garments.
- Just when it names a depot, it warns that gifts go to whoever is first in line, and may go to
  another district.
- It offers to take a warmer one if some line is for −10 or −25 °C, and a larger one if some line is
  below XL. It turns away a size only if even the warmest in that size is spare.
- The text of an invented drive's appeal says that it's invented, and gives the drive's number. A
  loaded drive's says nothing of that, or of its file.

### Trials

- You can try a donation, or suppose that the appeal is answered, to see how many it would help.
- A trial matches the whole city again. So the answer to one depot's appeal may go to people
  elsewhere who are ahead in line, and the page says when it does.
- An appeal counts trial garments as donated, and says so.
- Each drive keeps its own trials until a reload, and a file that's just been loaded has none.

### The table of requests

- The table has each request in the filter, with the garment that it's promised. In a window under
  1,024 px, a loaded drive's rows are cards, so that a garment and its button are in view together.
- If a search is a request's whole id, capitals aside, and the garment or any filter hides that row,
  the page says so and names its garment, even if other rows are found. One click goes to that
  garment, clears every filter, keeps the search and turns to the row's page.

### Handovers

- In a loaded drive, "Hand over" gives a request just the garment that its row shows, and changes no
  other handover. A trial garment doesn't exist, so its row has no button.
- Handing over never changes who is waiting, on the page or in the download. So it's refused, with
  the reason, if a trial has made room for it and someone would wait who otherwise wouldn't.
- "Undo" takes one mark off, whether it came from a click or from the file. That request and its
  garment are matched again with the rest, so the request may then wait.
- Under the table, whatever rows are showing, the page offers to put the last Undo's mark back, and
  names its request and garment. That leaves the handovers just as they were, even if someone else
  then waits again. The offer lasts until it's taken, the next "Hand over" or Undo takes effect, or
  another file is loaded. It isn't shown on the invented drives, but it outlasts a visit to them.
- After a press, the page shows what it would if the same handovers had been in the file, down to
  how many each trial helps. The table keeps its search, filters, sort and page, as far as rows
  remain.
- Under the table the page counts the requests, of any garment, whose handover differs from when the
  drive was last loaded or downloaded, and offers the download. With none, it says nothing.

### Quick presses

- A double click or a held key is one press, so it can't undo itself or mark the next row.
- The page can't tell which row a press on a busy page was meant for. So a press that began before
  the table's latest change was on the screen marks nothing, even if its own row stayed the same,
  and the page says so.
- A change counts as on the screen 0.2 s after the browser has painted it. From then on, a press
  acts on the new row, whether or not the person has noticed it.
- A click on any other control counts as a change, since it may move the table. Scrolling and
  resizing the window don't.
- If the table has moved, a late press may land on another control, which acts as usual. The page
  still says that it marked nothing, unless that's a field or is outside the table's panel.

### Moving between drives

- The address holds the filter and an invented drive's number, so a link shows someone else the same
  charts. It holds no trial, and of a file it only says `drive=file`.
- A file is never sent or stored. It and its marks stay in the tab's memory until you reload, leave
  or load another, so Back never returns to an earlier file. After a reload or from a link, the page
  asks for the file and shows no figures.
- Going to another drive keeps the garment and clears the other filters, unless you load the file
  that the page was asking for. "Back to the invented drives" goes to drive 1.
- The invented drives lead back to a loaded one by its file's name, whatever the browser's history
  holds. Beside "Load a drive" they also count its changes, if it has any, and offer its download.
  Downloading an invented drive saves none of those changes.

### Loading a file

A file is UTF-8 CSV, with a header and up to 10,000 rows, and its requests are in order of arrival.
These columns come in any order, and the last three may be missing. No other column is ever shown or
downloaded, so requests stay anonymous.

| Column | What it holds |
|-|-|
| type | request or donation |
| id | 1 to 20 letters, digits or inner hyphens, of any alphabet, and on no other row |
| garment | coat, trousers or deel |
| size | 86 to XL, as on the page |
| warmth | -10, -25 or -40, with either minus sign |
| district | one of the six, with ü or u, which for a donation is its depot |
| urgent | yes, no or blank, which means no |
| promised | a donation's id, or blank |
| handed_over | yes, no or blank, which means no |

- A donation's last three cells are ignored. So are empty rows, spaces around a cell, and capitals
  outside ids. A row may stop short, or end in extra blank cells.
- A heading's spaces and punctuation are ignored, so "Handed over" and "Urgent?" will do, but no
  other spelling is guessed at. Punctuation is Unicode's, and any other mark on an English keyboard.
- If there's no urgent column, or no handed_over column, the page says so, and what follows from it,
  until you dismiss that or another file loads.
- A bad file is refused whole, and the page stays as it was. Besides a bad cell, it's a fault to
  have one of the nine columns twice, anything beyond the header's last column, or a handover whose
  garment is missing, doesn't fit or was handed over on an earlier line.
- A refusal gives the first ten faults, each with the line on which its row starts. A reason never
  quotes the file, since a stray comma can move a name into any column. If a file isn't UTF-8 or has
  a bad header, just those faults are given. If it's too long, its handovers aren't checked.

### Downloading a drive

- A download has the whole drive and no trial, whatever the filter, and loads again as the same
  drive, handovers and plan. An invented drive's file name says that it's invented.
- It has the requests and then the donations, in the nine columns and then from_depot, which is
  where a request's promised garment was left.
- It puts a ' before an id that a spreadsheet would turn into a number, such as 007 or 1-2, and
  loading takes that off. An id such as MAR12 isn't marked, and Excel may take it for a date.

### Limits

- One row is one garment, so a quantity column is ignored. Only commas separate cells.
- In a file typed by hand, a bare " as a ditto mark can make one row part of another's cell.
- A trial can take a real garment's button until it's undone.
- One handover can move other promises to another depot, so loads sorted from an earlier download
  can go out of date.
- With long ids, "Hand over" can need a sideways scroll.

## What's proved, and what's only tested

The proofs hold for any drive, but **they cover what's worked out, and not the screen.** It's only
tested that the page shows those answers and words, that each chart counts by the right filter, and
that each button acts on the right row, drive and plan. Only the matching is proved to finish, and
the other proofs say what an answer is, if one is given. Each point below is proved, apart from the
gaps that it names.

### Proofs of the matching

- No garment is promised twice or to someone it doesn't fit, and a handover stays with its request,
  with any trials.
- No plan that keeps those rules meets more requests, or more urgent ones. Nobody waits while
  something that fits them is spare.
- Apart from handovers, nobody waits so that someone behind them in line can be served. Which
  garment each person gets is only tested.
- The matching always ends, and none of its own lookups can fail. Nothing is proved of its time or
  memory.

### Proofs of the filters and charts

- A filter takes in just the requests that agree with all that's chosen, and just the stock that
  would fit such a request, at the chosen depot if there is one. Each request is under one depot,
  one age group and one shortage. Putting the filter in the address and reading it back are only
  tested.
- A garment in view counts as spare just when nobody in the whole city is promised it. The counts of
  requests that are matched, a size up, handed over, waiting and waiting urgently are exact. So is
  the split between stock "promised to these requests" and "to others".
- The competition takes in just those who wait in the filter, and whoever holds or waits for stock
  that would fit them. Each holder is in just one ribbon, for the stock that they were really
  promised. How their requests are grouped, the bars and their labels are only tested.
- No claim can compare the page before and after a click, so the rule that a filter changes nobody's
  garment is shown in parts. The plan reads nothing of the address but the drive, and no other code
  can make or edit a plan, except to write a download or check a handover during a trial. Choosing a
  filter keeps the drive, the trials and the file, and only `session` may change the address. This
  trusts Stet's router and its experimental model of pages. A button that chose a filter and also
  took out a trial would only be caught by the tests.

### Proofs of the appeal

- There's an appeal just when someone in the filter is waiting. Its quantities equal the unmet
  requests, in all and for each size and warmth. Its title, its opening's total, size and warmth,
  and each line's urgent count are exact too. The opening's urgent count, and its words for the
  people and the place, are only tested.
- It says that it's a part, warns about other districts, and offers to take a larger or a warmer
  one, each just when it should. It gives the city's exact figure, and says how many trial garments
  it counts. The warning's wording is only tested.
- No size is picked for "we have enough" while someone waits who could wear it. That sentence, and
  that it names any size, are only tested.
- Its text has each line once, with its own figures, and every paragraph. It says that the drive is
  invented just when it is.
- "Suppose it's answered" adds just what the appeal asked for, at its depot if it has one. A trial
  changes no request and no real donation. How many a trial helps is only tested.

### Proofs of files and handovers

- No file can get a garment promised twice, or to someone it doesn't fit. That a good file loads at
  all, that ids don't repeat, and each fault's line and reason are only tested.
- Each handover in a file is traced to the donation with the id that it gives, and none is made up.
  Reading the cells, and putting what was found in the drive, are only tested.
- Handing over gives a request the garment that it's promised at that moment, and never a trial's.
  Undo takes that mark off, and neither changes another handover. That these are the request and
  garment that the row showed is only tested. That the plan is this drive's is checked on every
  press.
- Handing over never changes who is waiting, and is only refused during a trial, when it would
  change who waits in the real drive. During a trial, that is checked on every press.
- Putting a mark back leaves the handovers just as they were before that Undo. The offer comes with
  each Undo, goes when it's taken or something is handed over, and outlasts a download or a refused
  handover. That it names this request and garment, and goes with its file, is only tested.
- The count of changes is just the requests whose handover differs from the last load or download.
  That it starts again at those times, and at no other, is only tested. The page can't tell whether
  the browser saved a download.
- A download has no trial garment. A request's row has its id, says whether it's handed over, and
  has the id and depot of the garment that the download's plan promises it. That this plan is the
  one that the page shows without trials is only tested. So are the other cells, the columns' order,
  that every row is there, and that the file loads again as the same drive.
- The compiler checks that the page can't make a request, load from an address or use the browser's
  storage. That a file stays out of the page's address and its links is only tested.

### What else is only tested

The limits on a trial's quantity and a drive's number are checked as the page runs. Tests alone
show each of these things.

- The page matches the drive that it names, with that drive's trials.
- The matching prefers the closest fit and depot, and everyone without a handover gets just what
  they would if the handovers weren't in the drive.
- Invented drives have both a surplus and a shortage, and five of them keep their plans.
- After a press, the page shows what it would if the handovers had been in the file, and the table
  keeps its place. The buttons work by keyboard and by touch.
- A press on a busy page does what its row showed, or nothing.
- The invented drives lead back to a loaded one, and each change of drive keeps the garment.
- The table's search finds what its rows show, and leads to a hidden request.
- The right headings are read, and the page says when a column is missing.
- What's drawn is right. Tests click through filters on five invented drives and a loaded one, each
  with a trial, and compare the figures, the appeal and the table's first page with a plain count
  of a plan that was made before any click. Others read the bars and ribbons back.
- No panel covers another as the page scrolls, and Tab reaches every tooltip.
- A file of 10,000 rows loads in good time. Measured by hand in Chromium, the slowest of seven files
  of about that size, most of them made to be hard, took 0.7 s. On two such files a press took 0.1
  to 0.5 s, and up to 1.7 s with three trials to count again.

## Working on it

    stet prove          # proves the claims
    stet test           # runs the tests
    stet test --scripts # also runs test/busy_page.mjs on the built site
    stet release        # writes the site to site/dist

The tests need Node 22.15 or later, and Chromium, either as `chromium` on the PATH or named by
CHROME_PATH. A page test waits for each change to be drawn, so test/busy_page.mjs drives Chromium
itself to press buttons on a busy page. **It starts Chromium without its sandbox,** and opens only
this page.

The code is in site/src, with each file's tests and styles beside it.

| Part | Files |
|-|-|
| The matching | `clothes`, `drive`, `plan`, `matching`, `search`, `travel`, `optimal`, `invent`, `trial` |
| Filters and figures | `filter`, `address`, `tally`, `contest`, `ribbons`, `entries` |
| The appeal's words | `needs`, `letter` and its parts in letter/, `prose` |
| Files and handovers | `layout`, `sheet`, `rows`, `cells`, `loading`, `loaded`, `download` |
| The state, which views reach through `session` | `session`, `kept_trials`, `kept_file` |
| The table's views and state | `ledger`, `listing`, `lookup`, `handing_over`, `putting_back`, `presses` |
| The other views | `app`, `headline`, `rail`, `groups`, `summary`, `shortage_grid`, `size_chart`, `competition`, `appeal`, `trial_form`, `file_bar` |

The tests share their data in examples.tests, act on the page through steps.tests, and read it back
through shown.tests. plain.tests and the spec functions repeat some of the code's work on purpose,
so never merge them with what they check.

The page uses Stet's look, data table, tabs, toasts, tooltips, icons and the file button of uploads.
The charts are drawn by hand, since Stet has no part for them. The grid of shortages isn't a data
table, because it's a chart whose cells are buttons, lined up with the size chart, and it has no
rows to sort or search. The guide's columns are a list of definitions, for that last reason. The
guide and a file's faults aren't in a dialog, so that the page can be used while they're showing.
The offer to put a mark back isn't a toast, because the next press has to withdraw it. The queue of
uploads is left out, since nothing is sent.
