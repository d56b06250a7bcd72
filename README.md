# Coats That Fit

A dashboard for a winter clothing drive in Ulaanbaatar. It opens on an invented drive, which has more
coats than requests, and yet about a hundred children have none that fits. The page matches as many
requests as it can, shows the shortages that the totals hide, and writes an appeal for just what's
missing. A coordinator can load a real drive from a spreadsheet, and download its plan.

It runs in the browser, with no server. It's written in Stet, whose pages are experimental, and it
has only been tried in Chromium.

    stet run --watch    # serves it at http://127.0.0.1:8080, and needs Node 22.15 or later
    stet test           # runs the tests, a few of them in Chromium
    stet test --scripts # also presses buttons on a busy page, in the built site
    stet prove          # proves the claims
    stet release        # writes the site to site/dist

## Using it

- **Choose a shortage, a size, a depot or an age group.** The charts narrow to those requests and
  the stock that would fit them. Choose it again, or go Back, to let go of it.
- **See who's competing.** Ribbons show where the stock went that would have fitted those who wait.
  Point at one, or Tab to it, for its count.
- **Copy or download the appeal,** for one garment or for all three.
- **Try a donation,** or suppose that the appeal is answered, to see how many it would help.
- **Check any figure** in the table of requests, which has the garment that each was promised.
- **Run a real drive.** Load your sheet, and press "Hand over" in a request's row when its garment
  is collected, or "Undo" if it comes back. Download the drive to keep those marks, add new rows,
  and load it again.

The address holds the drive's number and the filter, so a link shows someone else the same charts.
For a loaded drive it only says `drive=file`, so they need the file too.

## Its rules

An appeal is read away from the page, so it has to be true on its own.

- **An appeal says when it's only a part.** If it asks for fewer than are waiting in the whole city
  for the garments that it covers, which are the chosen one or all three, it says so and gives the
  city's figure. Otherwise it says nothing of that. Its opening names any chosen size and warmth.
- **A depot doesn't keep the answer to its appeal.** Stock is shared across the city, with urgent
  requests first. So an appeal that names a depot, and no other, says that gifts go to whoever is
  first in line, and may go to another district.
- **An appeal counts trial donations,** and says so.
- **An appeal only offers to take what exists:** a warmer one if some line is for −10 or −25 °C, and
  a larger one if some line is below XL.
- **An invented drive's appeal says that it's invented** when it's copied or downloaded, with the
  drive's number. A loaded drive's says nothing of that, or of its file.

On the page itself:

- **The competition shows the stock that was really promised,** by size, and by warmth too if a size
  is chosen. What a group "got" counts only the stock shown, and its label says so.
- **A group in which nobody waits shows no competition.**
- **A search never denies a request that exists.** If it's a request's whole id, capitals aside, and
  the garment or any filter hides that row, the page says so and names its garment, even if other
  rows are found. One click goes to that garment, clears every filter, keeps the search and turns to
  the row's page.
- **Trials last until a reload, and stay out of links.**
- **Every sentence is true of an untidy drive,** with too little stock, none spare, one request or
  none. Thousands have commas.

Of a real drive:

- **What's been handed over stays with its request,** through any trial or filter, even if someone
  urgent waits. Everyone else is matched from the rest, whatever their promised cell says, and no
  plan that keeps the handovers meets more requests, or more urgent ones. A handover counts as
  matched in every figure.
- **No file can get a garment promised twice, or to someone it doesn't fit.**
- **A bad file is refused whole,** with the line and the reason for its first ten faults, and the
  page stays as it was. A handover is a fault if its garment is missing, doesn't fit, or was handed
  over on an earlier line.
- **The page says when a file has no urgent column, or no handed_over column,** and what follows from
  that, until it's dismissed or another file is loaded. A refused file doesn't count as another.
- **The file stays in the tab's memory.** It isn't sent, stored or put in the address, so after a
  reload or from a link the page asks for it, and shows no figures. It starts with no trials.
- **Requests stay anonymous.** No other column of a file is shown or downloaded.
- **A download has the whole drive and no trial,** whatever the filter, and loads again to give the
  same drive, handovers and plan. An invented drive's file name says that it's invented.

Of the buttons in a loaded drive's table:

- **"Hand over" gives a request just the garment that its row shows,** and changes no other
  handover. Others may then be promised a different garment.
- **Handing over never changes who is waiting,** on the page or in the download. So it's refused,
  with the reason, if a trial has made room for it and someone would wait who otherwise wouldn't.
- **A trial garment can't be handed over,** since it doesn't exist. Its row has no button.
- **"Undo" takes one mark off,** whether it came from a click or from the file. That request and its
  garment are matched again with the rest, so the request may then wait.
- **The last Undo can be put back.** Under the table the page offers that, by the request's and the
  garment's ids, whatever rows are showing. It leaves the handovers just as they were before that
  Undo, even if someone else then waits again. The offer lasts until it's taken, the next "Hand
  over" or Undo takes effect, or another file is loaded. So it outlasts a refused press, a download
  and a visit to the invented drives, though it isn't shown there.
- **The page shows what it would if the same handovers had been in the file,** down to how many each
  trial helps. The table keeps its search, filters, sort and page, as far as rows remain.
- **The page says what would be lost.** Under the table it counts the requests, of any garment, whose
  handover differs from when the drive was last loaded or downloaded, and offers the download. With
  none, it says nothing. The marks last until a reload, or until another file is loaded.
- **The invented drives lead back to a loaded one,** by its file's name and with its marks and trials,
  whatever the browser's history holds. Beside "Load a drive" they also count its changes, if it has
  any, and offer its download. Downloading an invented drive saves none of them.
- **A press does what its row showed, or else nothing.** The page can't tell which row a press on a
  busy page was meant for, so it has one rule: a press that began before the table's latest change
  was on the screen marks nothing, and the page says so, even if its own row stayed the same.
  - A change counts as on the screen 0.2 s after the browser has painted it. From then on, a press
    acts on the new row, whether or not the person has noticed it.
  - A click on any other control counts as a change, since it may move the table. Scrolling and
    resizing the window don't.
  - If the table has moved, such a press may land on another control, which acts as usual. The page
    still says that it marked nothing, unless that's a field or is outside the table's panel.
- **A double click or a held key is one press,** so it can't undo itself or mark the next row.
- **In a window under 1,024 px, a loaded drive's rows are cards,** so that a garment and its button
  are in view together.

## The file

It's UTF-8 CSV, with a header and up to 10,000 rows, and its requests are in order of arrival. The
columns come in any order, and the last three may be missing.

| Column | Holds |
|-|-|
| type | request or donation |
| id | 1 to 20 letters, digits or inner hyphens, on no other row |
| garment | coat, trousers or deel |
| size | 86 to XL, as on the page |
| warmth | -10, -25 or -40, with either minus sign |
| district | One of the six, with ü or u. For a donation, its depot |
| urgent | yes, no or blank (no) |
| promised | A donation's id, or blank |
| handed_over | yes, no or blank (no) |

A donation's last three cells are ignored. So are empty rows, spaces around a cell, and case outside
ids. In a heading, all spaces and punctuation are ignored too, so "Handed over" and "Urgent?" will
do, but no other spelling is guessed at. A download has the requests and then the donations, in
those nine columns and then from_depot, which is where a request's promised garment was left.

The ticket left these open:

- A heading's punctuation is Unicode's, and any other mark on an English keyboard, such as + or $.
- An id's letters and digits may be of any alphabet.
- A download puts a ' before an id that a spreadsheet would turn into a number, such as 007 or 1-2,
  and loading takes it off. An id such as MAR12 isn't marked, and Excel may take it for a date.
- A row may stop short or end in extra blank cells. It's a fault to have anything beyond the
  header's last column, or to have one of the nine columns twice.
- A fault's line is the line of the file on which its row starts. Its reason never quotes the file,
  since a stray comma can move a name into any column.
- If a file isn't UTF-8 or has a bad header, just those faults are given. If it's too long, its
  handovers aren't checked.
- Loading keeps the garment and clears the other filters, unless the page was asking for the file.
  The page holds one file at a time, so Back never returns to an earlier one.
- "Back to the invented drives" goes to drive 1. That and the way back keep the garment, and clear
  the other filters. A loaded drive downloads as drive-plan.csv.
- Closing the tab, or leaving the page for another site, counts as a reload.

## Limits

- One row is one garment, so a quantity column is ignored. Only commas separate cells.
- In a file typed by hand, a bare " as a ditto mark can make one row part of another's cell.
- A trial can take a real garment's button until it's undone.
- One handover can move other promises to another depot, so loads sorted from an earlier download
  can go out of date.
- With long ids, "Hand over" can need a sideways scroll.

## What's proved, and what's tested

The rules below are proved for any drive. **The proofs cover what's worked out, and not the screen.**
It's only tested that the page shows those answers and words, that each chart counts by the right
filter, and that each button acts on the right row, drive and plan. Other gaps are beside their rule.

| The matching | Not proved | Where |
|-|-|-|
| No garment is promised twice. | | `plan` |
| A promised garment is of the sort that was asked for, in that size or the next one up, and at least as warm. | | `plan`, `clothes` |
| A garment that's been handed over stays with its request, with any trials. | | `plan`, `trial` |
| No plan that keeps those three rules meets more requests, or more urgent ones. Nobody waits while something that fits them is spare. | | `matching`, `optimal` |
| Apart from handovers, nobody waits so that someone behind them in line can be served. The line has urgent requests first, and then goes by arrival. | Which garment each person gets is only tested. | `matching`, `optimal` |
| The matching always ends, and none of its own lookups can fail. | Nothing is proved of its time or memory. | `matching`, `search`, `plan`, `travel` |

| Files and handovers | Not proved | Where |
|-|-|-|
| No file can get a garment promised twice, or to someone it doesn't fit. | That a good file loads at all, that ids don't repeat, and each fault's line and reason are only tested. | `loading`, `sheet` |
| Each handover in a file is traced to the donation with the id that it gives, and none is made up. | Reading the cells, and putting what was found in the drive, are only tested. | `loading` |
| Handing over gives a request the garment that it's promised at that moment, and never a trial's. Undo takes that mark off. Neither changes another handover, though others may then be promised a different garment. | That these are the request and garment that the row showed is only tested, as is the refusal of a press on a busy page. That the plan is this drive's is checked on every press. | `loaded`, `sheet` |
| Handing over never changes who is waiting. It's only refused during a trial, when it would change who waits in the real drive. | During a trial, who waits in the real drive is checked on every press. | `loaded`, `optimal` |
| Putting a mark back leaves the handovers just as they were before that Undo. The offer comes with each Undo, and goes when it's taken or something is handed over. A download or a refused handover leaves it. | That the page's offer names this request and garment, and goes with its file, is only tested. | `loaded`, `sheet` |
| The count of changes is just the requests whose handover differs from the last load or download. | That the count starts again at a load or a download, and at no other time, is only tested. The page can't tell whether the browser saved a download. | `loaded` |
| A download has no trial garment. A request's row has its id, says whether it's handed over, and has the id and depot of the garment that the download's plan promises it. | That this plan is the one that the page shows without trials is only tested. So are the other cells, that every row is there, and that the file loads again as the same drive. | `sheet`, `download` |

| Filters and charts | Not proved | Where |
|-|-|-|
| Choosing a filter doesn't change anyone's garment. | See below. | `session`, `address`, `app` |
| A filter takes in just the requests that agree with all that's chosen, and just the stock that would fit such a request, at the chosen depot if there is one. Each request is under one depot, one age group and one shortage. | Putting the filter in the address, and reading it back, are only tested. | `filter` |
| Under any filter, a garment in view counts as spare just when nobody in the whole city is promised it. | | `tally` |
| The counts of requests are exact: matched, a size up, handed over, waiting, and waiting urgently. So is the split between stock "promised to these requests" and "to others". | | `tally` |
| The competition takes in just those who wait in the filter, and whoever holds or waits for stock that would fit them. | How their requests are grouped is only tested. | `contest` |
| Each holder in the competition is counted in just one ribbon. It's for the size that they were really promised, and for its warmth too if a size is chosen. | The bars and their labels are only tested. | `contest`, `ribbons` |

| The appeal | Not proved | Where |
|-|-|-|
| Its quantities equal the filter's unmet requests, in all and for each size and warmth, for one garment or for all three. Its title, its opening's total and each line's urgent count are exact too. There's an appeal just when someone in the filter is waiting. | The opening's urgent count, and its words for the people and the place, are only tested. | `needs`, `letter` |
| It says that it's a part just when it asks for fewer than wait in the whole city for its garments, and then gives the city's exact figure. Its opening names any chosen size and warmth. | | `letter` |
| It warns that gifts may go to another district just when it names a depot. | The warning's wording is only tested. | `letter` |
| It offers to take a larger one, or a warmer one, just when there is one for some line. | | `letter` |
| If it counts trial garments, it says so, and how many. | | `letter` |
| It never says "we have enough" of a size while someone is waiting who could wear it. | The choice of sizes is proved, and the sentence is only tested. So is that it names any. | `letter` |
| The text to copy or download has each line once, with its own figures, and every paragraph. It says that the drive is invented just when it is. | | `letter` |
| "Suppose it's answered" adds just what the appeal asked for, at its depot if it has one. A trial changes no request and no real donation. | How many a trial helps is only tested. | `trial`, `letter` |

The compiler checks that the page can't make a request, load from an address or use the browser's
storage (package.stet). That a file stays out of the page's address and its links is only tested.

No claim can compare the page before and after a click, so the rule that a filter changes nobody's
garment is shown in parts:

- The plan reads nothing of the address but the drive. No other code can make or edit a plan, except
  to write a download or to check a handover during a trial. The compiler checks both.
- Choosing a filter (`session.choose`) never changes the trials or the file, and goes to an address
  with the same drive. Only `session` may tell the router to change the address.
- This trusts Stet's router, and its experimental model of pages. A button that chose a filter and
  also took out a trial would only be caught by the tests.

Only the matching is proved to finish. The other proofs say what an answer is, if one is given. The
limits on a trial's quantity and a drive's number are checked as the page runs. These too are only
tested:

- That the page matches the drive that it names, with that drive's trials.
- That the page shows after a press what it would if the handovers had been in the file. A press
  changes the same sheet that a file is read into, and tests compare the two pages.
- That a press on a busy page does what its row showed, or nothing. test/busy_page.mjs sends clicks,
  taps and keys to Chromium behind each sort of change, since a page test waits for each to be drawn.
- That the invented drives lead back to a loaded one, and that a search leads to a hidden request.
- Which headings are read, and that the page says when a column is missing.
- That the table keeps its place after a press, and that the buttons work by keyboard and by touch.
- That the matching prefers the right size, then the least spare warmth, then the district's own depot.
- That everyone without a handover gets just what they would if the handovers weren't in the drive.
- That invented drives have both a surplus and a shortage, and that five of them keep their plans.
- That a file of 10,000 rows loads in good time. Measured by hand in Chromium, the slowest of seven
  files of about that size, most of them made to be hard, took 0.7 s. A press matches the drive
  again, which on two such files took 0.1 to 0.5 s, and up to 1.7 s with three trials to count again.
- All that's drawn. Page tests click through filters on five invented drives and a loaded one with
  handovers, each with a trial. After each click they compare the headline, the totals, the charts'
  figures, the appeal's lines and the table's first page with a plain count (`plain.tests`) of a
  plan that was made before any click.
  Others read the bars and ribbons back, and compare them with counts that were made separately.
- That no panel covers another as the page scrolls, that Tab reaches every tooltip, and that the
  table's search finds what its rows show.

## What the brief left open

- There are three garments, eleven sizes and three levels of warmth. An age group goes by size,
  since requests are anonymous. The size above 158 cm is adult S.
- Choosing a depot shows its district's requests and the stock that was left there, and the
  competition for them is still citywide.
- Urgent requests come first, and then the order of arrival. Children get no other priority.
- Someone may be given one size up, even if they asked earlier, when that lets one more be served.
- An appeal asks for the size and warmth that were requested. It turns away a size only if even the
  warmest in that size is spare.
- An appeal for one request still names its age group in the plural, as in "1 request for children
  under 5".
- A trial donation matches the whole city again, which a filter never does. So the answer to one
  depot's appeal may go to people elsewhere who are ahead in line, and the page says when it does.

## The code

It's all in site/src.

| Part | Files |
|-|-|
| The rules, with no vars or views | `clothes`, `drive`, `plan`, `matching`, `search`, `travel`, `optimal`, `filter`, `tally`, `needs`, `letter`, `trial`, `contest`, `ribbons`, `address` |
| The file | `sheet`, `rows`, `cells`, `loading`, `loaded`, `download` |
| Other plain functions | `invent` |
| The state | `session`, `kept_trials`, `kept_file` |
| The views | `app`, `headline`, `rail`, `groups`, `summary`, `shortage_grid`, `size_chart`, `competition`, `appeal`, `trial_form`, `ledger`, `presses`, `file_bar` |

It uses Stet's look, data table, tabs, toasts, tooltips, icons and the file button of uploads. The
charts are drawn by hand, since Stet has no part for them. The grid of shortages isn't a data table,
because it's a chart whose cells are buttons, lined up with the size chart's columns, and it has no
rows to sort or search. The guide's columns are a list of definitions, for that last reason. The
guide and a file's faults aren't in a dialog, so that the page can be used while they're showing.
The offer to put a mark back isn't a toast with a button, because the next press has to withdraw it.
The queue of uploads is left out, since nothing is sent.
