# Log Price and Cutting Grid

A web page that shows a logging contractor which logs a mill's prices would really produce. It has
no server, and keeps your work in the browser. It's written in Stet, whose pages are experimental
and have been tried mostly in Chromium.

- **Prices.** Type or paste prices into each grade's grid of lengths against small-end diameters.
  Every sample stem is recut after each edit, and a matching grid fills with the logs. Beside it is
  how far each uncut length's price must rise. Pick any cell to ask the same of that cell alone.
- **Stems.** Enter each stem's taper, and type its rotten or crooked stretches or drag along its
  picture to mark them.
- **Crew guide.** Print a card of logs in order of preference. The page says how much of the best
  value a crew would keep by following it.

It opens on a made-up mill and stand. The top bar has Undo, saves and opens the job as a file, and
starts a blank one.

    stet run --watch    # serves it at http://127.0.0.1:8080 (needs Node 22.15 or later)
    stet test           # most of the page tests need Chromium
    stet prove
    stet release        # writes the site to site/dist

## What the brief left open

- Measures are metric, and prices are in dollars a cubic meter. Cuts fall on whole centimeters.
- A log is paid on its nominal length, by Smalian's formula to the nearest liter, and then to the
  nearest cent. Its trim takes wood, and counts as part of the log, but isn't paid for.
- A log is in the highest class that its small end reaches. If that cell is blank or 0, the mill
  doesn't buy it in that grade. So a blank last row caps a grade's size.
- A stem tapers evenly between its diameters. A swelling counts as no thicker than the wood below.
- Logs are at least one saw cut apart. Waste costs nothing, and may be anywhere along the stem.
- An *unwanted* length is one that no sample stem gives. Its rise is added to each of its prices
  that isn't blank, and is the least at which cutting it earns *more*. Just below that, it may tie.
- When a grade is edited, a length or class that stays keeps its prices. So does one that's
  *corrected*: if as many were added as removed between two that stayed, or beyond the first or last
  that stayed, they pair off in order. Any other is new. So changing 4.9 m to 5.0 m keeps its prices
  if the same save adds 6.7 m, but not if it adds 5.2 m, since either could be the correction. A new
  length starts blank. A new class starts with the prices of the class that its least diameter used
  to fall in, or blank if it's below them all.
- A job may have 6 grades, each of 12 lengths and 24 classes, and 100 stems of up to 100 m and
  300 cm. Prices go up to $99,999.99, and a rise stops there.

## The rules, and what's proved

These are proved for every price list and stem within those limits. The files are in site/src.

| Rule | Where |
|-|-|
| Logs, saw cuts and waste add up exactly to each stem's length, with no gap or overlap. | pieces.stet |
| No log includes a defect that its grade forbids. | promises.stet |
| No log is thinner, anywhere along it, than the class that it's paid for. | promises.stet |
| Raising a price, or filling in a blank one, never lowers a stem's best value. | promises.stet |
| No other way of cutting a stem earns more than the one that's found. The search always ends, and never panics. | cutting.stet |
| A stem's rise makes it worth more and gets that log cut, and no smaller rise makes it worth more. If the page finds none, no price would. | rise.stet, proofs/rise.stet |
| The first rise that's offered for a length is the least of the stems' own. | ladder.stet |
| The cuts that the card is scored on obey the same rules of grade, class and saw cut. | card.stet |

The proofs take three formulas as given: the diameter between two measurements, a log's volume, and
its payment. That those are the right formulas is only tested, against answers worked out by hand.
The best value is also compared with a slow search of every cutting, on small generated stems.

These are only tested too:
- the sums in the grid of logs and in the totals, and how many stems a larger rise wins over
- the order of the card, which is a rule of thumb and may not be the best card there is
- all that the page does and shows, including its forms, drawings, Undo, files and printout. The
  printout was tried with Chromium's print styles, and not on paper

## The code

The rules have no vars or views: units, stem, stem_edits, mill, logs, cutting, pieces, harvest,
rise, ladder and card. The state is in desk (the job and Undo), board (the grid's cursor) and
screens. The views begin at app.stet, and most have a style sheet and tests of the same name.

The page uses Stet's look, extra/data_table and its grid, extra/undo, icons, uploads' file button,
and the widgets for dialogs, toasts, tabs, menus, tooltips, shortcuts and MultiSelect. It leaves two
parts that might have fitted:
- The taper and the defects are rows of plain fields, and not a data_table grid. That checks an
  entry against its own row, and these have to be checked against their neighbors and the stem.
- There's no extra/sortable, since the order of stems and grades only ever settles a tie.
