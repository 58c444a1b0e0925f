# Log Price and Cutting Grid

A web page that shows a logging contractor which logs a mill's prices would really produce. It has
no server, and keeps your work in the browser. It's written in Stet, whose pages are experimental
and have been tried mostly in Chromium.

- **Prices.** Type or paste prices into each grade's grid of lengths against small-end diameters.
  Every sample stem is recut after each edit, and a matching grid fills with the logs. Beside it is
  how far each uncut length's price must rise. Pick any cell to ask the same of that cell alone.
- **Stems.** Enter each stem's taper, and type its rotten or crooked stretches or drag along its
  picture to mark them. Say how many trees it stands for, so that the figures are those of the whole
  sale. Or paste all the stems from a cruise sheet.
- **Crew guide.** Print a card of logs in order of preference. The sheet says how much of the best
  value a crew would keep by following it, and warns if that's under 90%.

Values are after your own handling cost per log, if you give one under "Mill and saw".

It opens on a made-up mill and stand. The top bar has Undo, saves and opens the job as a file, and
starts a blank one. It asks before it replaces a job of your own.

    stet run --watch    # serves it at http://127.0.0.1:8080 (needs Node 22.15 or later)
    stet test           # most of the page tests need Chromium
    stet prove
    stet release        # writes the site to site/dist

## Entries

- A price is saved when it's left, by touch, mouse or key. If it's refused, the page says so, where
  you then are. Going to another cell or grade drops it, and otherwise it stays open to be
  corrected.
- An open price is dropped, with a message, if any tab changes its grade's lengths or classes,
  removes that grade or one before it, or undoes such a change.
- Opening a job in any tab, or undoing that, drops whatever is being typed, in dialogs too.
- A stem's field is saved as it's left. If it's refused, even for being blank, the page says why,
  where you then are. It names the stem, unless the entry wasn't a number. A new diameter or defect
  is only saved by its button or Enter, and the page says so if its stem is left first.
- A press on a stem's picture marks nothing until it has moved 10 px along the stem. A second
  finger, anywhere on the page, calls the marking off, and a pinch zooms.

## Trees

- A stem stands for a whole number of trees, from 0 to 9,999. It's 1 for a new stem, and in jobs that
  were saved without it. A duplicate keeps it.
- A stem of n trees gives the sale's figures, rises and card just as n copies of it would. Its own
  picture, logs and value are those of one tree, and changing the number recuts nothing.
- A stem of 0 trees is cut and drawn, and marked as left out. It has no part in the figures, the
  rises or the guide, and a picked cell's logs aren't outlined on it. The totals then say, for
  instance, "8 trees from 8 of 10 stems".
- The rises on offer are the least that win any tree, at least half of those that can be won, and
  all of them. If one stem alone would give the log first, it's named.

## The cruise sheet

- Its columns are Stem, Trees, At (m), Diameter (cm), Defect and To (m), with tabs between them.
  Anything further right is a fault, and missing cells at a row's end are blank.
- A row gives a diameter at At, or "rot" or "crook" in any case from At to To, or both. A row that
  gives neither is a fault, even if it has a name and trees. So is a To without a defect.
- Rows with exactly the same name are one stem, in any order, and a blank name is that of the row
  above. Stems come in the order in which they first appear. Rows that give a stem's trees have to
  agree, and if none does, it has 1.
- Spaces around a cell are skipped, and so is a line with only blank cells. So is the whole of the
  first row that isn't blank, if it begins Stem, Trees, in any case. Line numbers count every line.
- Names, numbers and stems have the same limits as when typed. A name has up to 30 characters, and a
  number has no comma. Quotation marks are just part of a name.
- Any fault refuses the whole sheet, as does having no stems. The first ten are listed, each with its
  line or its stem, and the text stays to be put right.
- Before anything changes, the page says how many stems and trees it read, and names each stem that
  has a swelling. Adding them is refused if the job has exactly the same name. Adding or replacing is
  refused past 100 stems, is one step of Undo, and leaves the mill alone.

## Handling

- "Mill and saw" has one handling cost for every log, from $0.00 to $99.99. It's typed as a price is,
  so a blank or a dash is $0.00. Anything else is refused with a reason, and nothing in that form is
  saved. It's $0.00 in the sample, in a blank job, and in jobs that were saved without it.
- A log's *value* is what the mill pays for it, less that cost. Every value on the page is made of
  those, and the mill's prices stay as they were typed.
- The best cuts and the rises go by that value, so changing the cost recuts the stems. A higher cost
  favors fewer and longer logs. A log that would lose money is left as waste, and one that just
  breaks even may be cut.
- A crew has no prices, so a line of the card allows a small end only if a log of that length and
  size, with no taper, would fetch at least the cost. **That passes over a few tapered logs that
  would just have paid.** The best cuts still take them.
- A least small end that has to rise goes to the first whole centimeter, or start of a class, that
  pays. So a length may have several lines, or none. If there are prices but no line is left, the
  sheet says that no size is sure to cover its handling.
- Unless the cost is $0.00, it's shown beside the saw cut and trim, and the totals give the whole
  sale's handling. They, a stem's list of logs and the grid of logs in dollars say that their values
  are after handling.

## What the brief left open

- Measures are metric, and prices are in dollars a cubic meter. Cuts fall on whole centimeters.
- A price that's typed or pasted may have one dollar sign before it, and spaces around either. A
  lone "-" is a blank, with or without the sign. A sign by itself is refused, and so is a comma.
- A block of two or more columns that's pasted on the class names needs, in every row, one column
  for the names, which is skipped, and one for each length. Any other is refused whole. An empty
  line leaves its class as it was.
- A log is paid on its nominal length, by Smalian's formula to the nearest liter, and then to the
  nearest cent. Its trim takes wood, and counts as part of the log, but isn't paid for.
- A log is in the highest class that its small end reaches. If that cell is blank or 0, the mill
  doesn't buy it in that grade. So a blank last row caps a grade's size.
- A stem tapers evenly between its diameters. A swelling counts as no thicker than the wood below,
  as on a harvester.
- A log's *real small end* is the thinner of its two ends, trim included, on the taper as it was
  entered. If that's in another class than the log is paid in, the Stems screen and the guide's
  examples say so, as in "really 51 cm". If that class is blank for its length, they add that the
  mill may refuse it, and it's counted beside the totals. No cut, value, rise or card depends on it.
- A stem can't be shortened into a defect. The defect has to be shortened or removed first.
- Logs are at least one saw cut apart. Waste costs nothing, and may be anywhere along the stem.
- An *unwanted* length is one that none of the trees gives. Its rise is added to each of its prices
  that isn't blank, and is the least at which cutting it earns *more*. Just below that, it may tie,
  and so be cut for no gain.
- When a grade is edited, a length or class that stays keeps its prices. So does one that's
  *corrected*: if as many were added as removed between two that stayed, or beyond the first or last
  that stayed, they pair off in order. Any other is new. So changing 4.9 m to 5.0 m keeps its prices
  if the same save adds 6.7 m, but not if it adds 5.2 m, since either could be the correction. A new
  length starts blank. A new class starts with the prices of the class that its least diameter used
  to fall in, or blank if it's below them all. The page doesn't ask first, so swapping 6.1 m for an
  unrelated 12 m gives that 6.1 m's prices.
- The card lists the grades by their median price, or by what their logs fetch after handling if
  that earns more. A grade's lengths go by their volume in the best cuts, and then by their highest
  price. Up to four lines then move ahead of their grade, or for one class ahead of everything, if
  each earns another half a percent. A line is left off if one above it fits wherever it would.
- The card's share of the best value is printed on the sheet, rounded down to a tenth of a percent.
  Under 90%, there's a warning beside the sheet and on it. If the card has lines but the best
  cuts give no logs, both say that it hasn't been tried. If they come to $0.00, there's no share.
  Nothing stops a card from being printed.
- A job may have 6 grades, each of 12 lengths and 24 classes, and 100 stems of up to 100 m and
  300 cm. Prices go up to $99,999.99, and a rise stops there.
- The job is kept in the browser's local storage, so a crash of the browser may lose the last
  minute's edits.
- Tabs share one job. "Edit grade" starts again in one if another changes that grade's name,
  lengths, classes or defects, and a stem's fields do if another changes how many stems there are.

## Limits

REVIEWS.md has an example of each.

- **The card's share assumes that the crew ignores swellings,** though its steps tell them to check
  the small end. A crew that measures one may cut other logs, or none, and the share doesn't say so.
- **One narrow place lowers the value of all the wood above it.** Those logs are marked with their
  real size, but the totals don't say how much more they might fetch.
- **Editing a grade's classes can remove its size cap without a word.** If one save moves the blank
  last class and adds another, both may count as new, and start with prices. Check the last row.
- **The rises are slow for a large mill.** With 100 stems they take 47 s for 72 lengths, and 225 s
  at every limit. Each edit starts them again.
- **A pasted row of length headings is taken as prices if the block fits.** The rows under it then
  move down a class, which can remove a cap. Leave the headings out.
- **Tab stays in a row's last cell,** so the next price that's typed replaces that one.
- **A half-entered defect or diameter passes to another stem if a cruise sheet replaces the stems
  with just as many,** in this tab or another. It's saved there if it's then added.

## The rules, and what's proved

These are proved for every price list, handling cost and stem within a job's limits. The files are in
site/src.

| Rule | Where |
|-|-|
| On every stem that the page shows, logs, saw cuts and waste add up exactly to its length, with no gap or overlap. | harvest.stet, pieces.stet |
| Wood between or beyond the logs is a saw cut if it's within a saw's width of one, and waste if it isn't. There's a full saw cut between any two logs. The three lengths that are reported are the sums of those pieces. | pieces.stet |
| No log includes a defect that its grade forbids. | promises.stet |
| No log is thinner, anywhere along it, than the class that it's paid for. | promises.stet |
| A log is paid in the highest class that its small end reaches, and never at a blank cell. | promises.stet |
| Raising a price, or filling in a blank one, never lowers a stem's best value. | promises.stet |
| No other way of cutting a stem earns more after handling than the one that's found. | cutting.stet |
| No log of the best cuts costs more to handle than the mill pays for it. A higher handling cost never raises a stem's best value. | promises.stet |
| Any logs, the card's included, are worth what the mill pays for them, less one handling cost for each. So at $0.00 they're worth just what it pays. | promises.stet |
| The sale's handling is that cost for each log of each tree. It and the sale's value add up exactly to what the mill pays for those logs. | harvest.stet |
| Each log is listed with its column's length and its small end, which is in its row's class. Its volume follows from its ends and that length, and its value is that volume at its cell's price, to the nearest cent, less the handling cost. | harvest.stet, logs.stet |
| A log is marked with its real small end just when that's in another class. It's marked as one that the mill may refuse just when that class is blank for its length. Just those logs are counted, once for each tree, and their stems are named unless they have 0 trees. | doubts.stet, harvest.stet |
| The counts, volumes and values in the grid of logs and in the totals are the sums of the best cuts' logs, once for each tree. | harvest.stet |
| Those figures, the waste, the number of logs that may be refused and what any card earns are just what they would be with n copies of each stem of n trees, even when n is 0. | copies.stet |
| A stem tapers evenly between its diameters, rounded down to a millimeter. | stem.stet |
| Adding, changing or removing one diameter or defect leaves the others, and the stem's trees, as they were. Moving a defect's start leaves its end, or past its end takes it along, as far as the top. | stem.stet, stem_edits.stet |
| When a grade is edited, each cell gets the price that's described under "What the brief left open", and is otherwise blank. | mill.stet |
| A stem's rise makes it worth more and gets that log cut, and no smaller rise makes it worth more. If the page finds none, no rise would make it worth more. | rise.stet, proofs/rise.stet |
| A stem is found to be beyond any price just when no prices for that length or cell, even in its blanks, would make it worth more. | rise.stet |
| The rises on offer are the least that win one tree, at least half of those that can be won, and all of them. A rise wins a stem's trees once it reaches that stem's own rise, and each of them then gives the log. | ladder.stet, proofs/rise.stet |
| A rise lowers no price, and changes none outside its length or cell. Raising a length leaves its blanks blank. That the whole rise is added to each of its prices is only tested. | rise.stet |
| The mill buys every size that a line of the card allows, and with no taper it would cover its handling. The sizes that are left in a class run from its start or its first whole centimeter that pays, and the card allows no others. | paying.stet, proofs/card.stet |
| Wherever a log of a size that's left could begin, some line fits. With no handling cost, that's any log that the mill buys. | card.stet, proofs/card.stet |
| No log that the card cuts is worth less than $0.00, on any stem. So a card never earns less than that. | promises.stet, card.stet |
| The card is scored on the cuts that its steps give: the first line that fits, or else move up. They obey the same rules of grade, class and saw cut. | card.stet |
| A card is found to be weak just when its share, rounded down to a tenth of a percent, is under 90%. | card.stet |
| Once a sheet's lines are read as rows, it's taken just when it has some, none is at fault, and each name's rows agree on their trees and make a stem. There's then one stem for each name, with just the diameters, defects and trees that its rows give. Reading the lines is only tested. | cruise.stet |
| A stem is found to have a swelling just when one of its diameters is thicker than one below it. | stem.stet |
| A sheet's stems are all added after the job's, or all replace them, and the mill stays as it was. That's refused just when it would pass 100 stems, or add a name that the job has. So a sheet can't be added twice running. | job.stet |
| Opening a file or starting again only replaces a job once you've agreed, unless it's the sample or the blank one, unchanged. Telling whether it's unchanged is only tested. | app.stet |
| Cutting a stem, finding a rise, and writing and scoring the card always end, and never panic. | harvest.stet, rise.stet, card.stet |

Where the proofs stop:
- They count a swelling as no thicker than the wood below it. So above a narrow place, a log is never
  below its class, but may really be above it. It's then marked, but the best cuts, the values, the
  rises and the card all go by the thinner size. The mill may pay more for that log or refuse it, and
  a crew that measures it may take another line of the card, and so keep a different share.
- They take Smalian's formula as given. It's only tested, by hand and against floating point.
- They cover the functions that work the figures out. That the page passes them the right job, and
  shows their answers in the right places, is only tested.
- They trust Stet's own libraries, and don't say how long anything takes. Some times are given below.
- The limits on a job are checked at run time, as it's typed or read from a file or the browser's
  storage. The totals and the card rely on the limits of 100 stems and 9,999 trees.

**How near the card comes to the best value is only tested.** It's a rule of thumb, and may not be
the best card there is, so the page gives its score. On the sample's stems, card.tests holds
it to these shares, and other prices or stems may do worse:

| The sample's prices | The card keeps at least |
|-|-|
| as they are | 98.7% |
| with any one cell blank or at $20 | 98% |
| with any one cell at $123, $200 or $1,000 | 96%, 92% or 65% |
| with any one length raised by $20, $40, $60 or $150 | 95% |
| with any one grade scaled, in six steps from 30% to 400% | 95% |
| with handling at $0.50, $2, $5, $12, $20 or $40 | 98.6%, 98%, 98%, 97%, 95% or 95% |

These are only tested too:
- reading what's typed or pasted, and putting a grade's lengths and classes in order
- that the card's lines for stems of n trees are those for n copies
- which stem is named as giving a log first, and that the guide leaves out stems of 0 trees
- the order of a sheet's stems, and the faults that are listed for one that's refused
- which cells a paste changes, and that a refused one changes nothing
- when a card is said not to have been tried, and why one has no lines
- that a handling cost of $0.00 settles ties and orders the card as before there was one
- that with no stems, the card never prefers a length to one of its grade that pays more in every
  class, where that one is sure to cover its handling
- which changes to a diameter are refused
- which stems are marked as recut
- that an entry is saved where it was typed, or else reported, and what marks a stem's picture.
  Touch was emulated in Chromium, and no real phone was tried. That a pinch zooms was only seen by
  eye
- which cells count toward a length's or a grade's total
- all that the page does and shows, including its forms, drawings, Undo, files, other tabs and
  printout. The printout was tried with Chromium's print styles, and not on paper

Nine tests compare the code with plain models:
- the best value, with a slow search of every cutting, on small generated stems and handling costs
- a grade's prices, after every change among six lengths and classes
- the saved job, after pasting blocks of one or two rows and up to five columns on six selections
- what counts as a price, with the grid's own reading of a number, on short entries
- what counts as a handling cost, with what counts as a price, on those entries
- the marks and the count that the page shows, on stems that swell and narrow at random
- the card and the totals, with those for copies of the sample's stems, up to nine of each
- the rises on offer, with a sorted list that has an entry for each tree
- the stems of 2,000 sheets whose rows are mixed together, about half of them faulty

## How long it takes

These were measured in Chromium, and not all on one machine.

| What | With | Time |
|-|-|-|
| An edit | 100 stems of 25 m, and 18 lengths | 0.1 s |
| An edit | every limit | 3 s |
| Pasting a whole grid | every limit | 14 s |
| Changing the handling cost, which recuts every stem | every limit | 8 s |
| Changing a stem's trees | every limit | 20 ms |
| Opening the job | every limit | 9 to 14 s |
| The unwanted lengths' rises, which start again after each edit | 100 stems, and the sample's mill | 1 s |
| The same | 100 stems, and 72 lengths | 47 s |
| The same | every limit | 225 s |
| Opening the crew guide | 100 stems | up to 3 s |
| The same | six full grades too, with every other class blank | 17 to 31 s |
| The same | six full grades, each class of which only just covers its handling | 11 s |
| Reading a cruise sheet, and then taking it in | 2,600 rows | 0.1 s and 0.5 s |
| The same | 100,000 rows | 3 s and 5 s |

The page still answers while the rises are worked out, with pauses of up to 2 s. The slow guide holds
it up, but is left as it is, since no mill prices that way. After the sheet of 100,000 rows, the job
was so large that changing a stem's trees did work out the same cuts again, in 2 s.

## The code

The rules have no vars or views: units, stem, stem_edits, mill, logs, cutting, pieces, doubts,
harvest, rise, ladder, paying, card, cruise_rows, cruise and job. The state is in desk (the job and
Undo), board (the grid's cursor and entry) and screens. The views begin at app.stet, and most have a
style sheet and tests of the same name.

The page uses Stet's look, extra/data_table and its grid, extra/undo, icons, uploads' file button,
and the widgets for dialogs, toasts, tabs, menus, tooltips, shortcuts and MultiSelect. It leaves four
parts that might have fitted:
- The taper and the defects are rows of plain fields, and not a data_table grid. That checks an
  entry against its own row, and these have to be checked against their neighbors and the stem.
- There's no extra/sortable, since the order of stems and grades only ever settles a tie.
- A cruise sheet is pasted in a plain field, and not extra/code_view's, which has line numbers. That
  keeps Tab for itself until Escape, which closes the dialog, so no key would reach the buttons.
- Its rows aren't split by data_table's clipboard_text. That joins the lines between two quotation
  marks into one cell, which could swallow rows and would put the line numbers out.
