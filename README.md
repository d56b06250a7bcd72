# Coats That Fit

A dashboard for an invented winter clothing drive in Ulaanbaatar. The drive has more coats than
requests, and yet about a hundred children have none that fits. The page matches as many requests as
it can, shows the shortages that the totals hide, and writes an appeal for just what's missing.

It runs in the browser, with no server. It's written in Stet, whose pages are experimental, and it
has only been tried in Chromium.

    stet run --watch    # serves it at http://127.0.0.1:8080, and needs Node 22.15 or later
    stet test           # runs the tests, a few of them in Chromium
    stet prove          # proves the claims
    stet release        # writes the site to site/dist

## Using it

- **Choose a shortage, a size, a depot or an age group.** The charts narrow to those requests and
  the stock that would fit them. Choose it again, or go Back, to let go of it.
- **See who's competing.** Ribbons show where the stock went that would have fitted those who wait.
- **Copy or download the appeal,** for one garment or for all three.
- **Try a donation,** or suppose that the appeal is answered, to see how many it would help.
- **Check any figure** in the table of requests, which has the garment that each was promised.

The address holds the drive's number and the filter, so a link shows the same thing to someone else.
It doesn't hold trial donations, which last until the page is reloaded.

## Its rules

These are proved, for any drive:

| Rule | Where |
|-|-|
| No garment is promised twice. | `plan.stet` |
| A promised garment is of the sort that was asked for, in that size or the next one up, and at least as warm. | `plan.stet`, `clothes.stet` |
| No plan that keeps those two rules meets more requests, or more urgent ones. Nobody waits while something that fits them is spare. | `matching.stet`, `optimal.stet` |
| Under any filter, a garment is counted as spare only if no request in the whole city is promised it. | `tally.stet` |
| The appeal's quantities equal the filter's unmet requests, in all and for each size and warmth. With nothing chosen, that's every unmet request for the garment. | `needs.stet`, `filter.stet` |

The proofs are about calls that return. These are only tested:

- That the matching ends, and that it goes by order of arrival among equally urgent requests. It's
  compared with a brute-force search on small drives.
- That it prefers the right size, then the least spare warmth, then the district's own depot.
- Which requests and stock a narrowed filter takes in, the split between "promised to these
  requests" and "promised to others", and the counts of urgent and size-up requests.
- The competition, the appeal's wording, trial donations, and that invented drives have both a
  surplus and a shortage.
- All that's drawn. Page tests read the figures, bars and ribbons back, and compare them with counts
  that were made separately from the drive's requests.

## What the brief left open

- There are three garments, eleven sizes and three levels of warmth. An age group goes by size,
  since requests are anonymous. The size above 158 cm is adult S.
- Stock is shared across the city. Choosing a depot shows its district's requests and the stock that
  was left there, and the competition for them is still citywide.
- Urgent requests come first, and then the order of arrival. Children get no other priority.
- Someone may be given one size up, even if they asked earlier, when that lets one more be served.
- An appeal asks for the size and warmth that were requested. It turns away a size only if even the
  warmest in that size is spare.
- A trial donation matches the whole city again, which a filter never does. So the answer to one
  depot's appeal may go to people elsewhere who are ahead in line, and the page says when it does.

## The code

It's all in site/src.

| Part | Files |
|-|-|
| The rules, with no vars or views | `clothes`, `drive`, `plan`, `matching`, `search`, `travel`, `optimal`, `filter`, `tally`, `needs` |
| Other plain functions | `invent`, `contest`, `ribbons`, `letter`, `trial`, `address` |
| The state | `session` |
| The views | `app`, `headline`, `rail`, `groups`, `summary`, `shortage_grid`, `size_chart`, `competition`, `appeal`, `trial_form`, `ledger` |

It uses Stet's look, data table, tabs, toasts, tooltips and icons. The charts are drawn by hand, since
Stet has no part for them. The grid of shortages isn't a data table, because it's a chart whose cells
are buttons, lined up with the size chart's columns, and it has no rows to sort or search.
