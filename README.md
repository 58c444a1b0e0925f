# Log Price and Cutting Grid

This web page shows a logging contractor which logs a mill's prices would really produce. You type
the prices into a grid of log lengths against small-end diameters, and enter some sample stems.
After every edit, the page finds the most valuable cuts for each stem. It also says how far an
unwanted length's price must rise before it's cut, and prints a guide for the crew.

It has no server, and keeps your work in the browser. It's written in Stet, whose pages are
experimental and have been tried mostly in Chromium.

## Try it

You need Stet, and Node 22.15 or later. Run this here, and then open http://127.0.0.1:8080.

    stet run --watch

The page opens on a sample job, whose ten stems are worth $1,263.34.

1. **Change a price.** In Sawlog's "Mill prices", double-click the 98.00 under 4.3 m, in the row for
   24–28 cm. Change it to `110`, and press Enter.
2. **See the stems recut.** The sale is now worth $1,271.24, and "Logs produced" has 4 logs in that
   cell. Under "Best cuts", Stem 7 and Stem 9 have a thin bar that shows where their logs were.
3. **Read a rise.** No stem gives a 6.1 m sawlog, so it's under "Unwanted lengths". It needs +$1.44
   a cubic meter, and Stem 3 would give it first.
4. **Print the guide.** Open "Crew guide". Its card lists logs in order of preference, beginning
   with Sawlog 4.9 m, and a crew that follows it keeps 98.2% of the best value. Press Print.

For your own job, choose "Start a blank job" from the menu at the top right. Type or paste your
prices, and set the saw cut, trim and handling cost by the button beside the mill's name. Under
"Stems", enter each stem's taper and its rotten or crooked stretches, or paste a cruise sheet. Undo
takes back an edit. Download saves the job as a file, and Open reads it back.

## What's proved, and what's only tested

Stet's compiler proves the main promises for every price list, handling cost and stem within a job's
limits. No other cuts would earn more, and each log meets its grade and class. The lengths and the
money add up exactly. Raising a price never lowers a stem's best value, a rise is the least that
earns more, and the card cuts no log at a loss. Below, each rule that's proved says so, and names
its files in site/src.

**Everything else is only tested.** That includes all that the page does and shows, so the proofs
don't say that it passes the right job to the rules, or puts their answers in the right places. It
also includes reading what's typed or pasted, the formula for a log's volume, and how near the card
comes to the best value. Touch was emulated in Chromium, and that a pinch zooms was only seen by
eye. No real phone or printer was tried.

The proofs count a swelling as no thicker than the wood below it, which has the costs that are given
under [Limits](#limits). They trust Stet's own libraries, and don't say how long anything takes. A
job's limits are checked as it's typed or read.

## The rules

### The job

- A *job* is one mill and its stems. It may have 6 grades, each of 12 lengths and 24 classes, and
  100 stems of up to 100 m and 300 cm. Measures are metric, and prices are in dollars a cubic meter,
  up to $99,999.99.
- The job is kept in the browser's local storage, and all its tabs share it. A crash of the browser
  may lose the last minute's edits.
- Opening a file or starting again only replaces a job once you've agreed, unless it's the sample or
  the blank one, unchanged. *Proved in app.stet, apart from telling whether it's unchanged.*
- Cutting a stem, finding a rise, and writing and scoring the card always end, and never panic.
  *Proved in tickets.stet, rise.stet, card_writer.stet and card.stet.*

### Prices and grades

- A price that's typed or pasted may have one dollar sign before it, and spaces around either. A 0
  or a lone "-" is a blank, with or without the sign. A sign by itself is refused, and so is a
  comma.
- A block of two or more columns that's pasted on the class names needs, in every row, one column
  for the names, which is skipped, and one for each length. Any other is refused. An empty line
  leaves its class as it was. A paste that's refused for any reason changes nothing.
- When a grade is edited, a length or class that stays keeps its prices. So does one that's
  *corrected*: if as many were added as removed between two that stayed, or beyond the first or last
  that stayed, they pair off in order. Any other length starts blank. Any other class starts with
  the prices of the class that its least diameter used to fall in, or blank if it's below them all.
  *Proved in mill.stet, apart from putting the lengths and classes in order.*

  So changing 4.9 m to 5.0 m keeps its prices if the same save adds 6.7 m, but not if it adds 5.2 m.
  The page doesn't ask first, so swapping 6.1 m for an unrelated 12 m gives that 6.1 m's prices.

### Stems

- A stem tapers evenly between its diameters, rounded down to a millimeter. It's found to have a
  *swelling* just when a diameter is thicker than one below it. As on a harvester, no wood counts as
  thicker than the wood below. *Proved in stem.stet.*
- Adding, changing or removing one diameter or defect leaves the others, and the stem's trees, as
  they were. Moving a defect's start leaves its end, or past its end takes it along, as far as the
  top. *Proved in stem_edits.stet.*
- A stem can't be shortened into a defect. The defect has to be shortened or removed first.
- A drag along a stem's picture marks a defect, once it has moved 10 px. A second finger, anywhere
  on the page, calls the marking off, and a pinch zooms.
- A stem stands for a whole number of *trees*, from 0 to 9,999. That's 1 for a new stem or one that
  was saved without it, and a duplicate keeps it. The stem's own picture, logs and value are those
  of one tree, so changing the number recuts nothing.
- A stem of 0 trees is cut and drawn, and marked as left out. It has no part in the rises or the
  guide, and a picked cell's logs aren't outlined on it. The totals then say, for instance, "8 trees
  from 8 of 10 stems".

### Logs and their value

- A log is paid on its nominal length, by Smalian's formula to the nearest liter. Its trim takes
  wood, and counts as part of the log, but isn't paid for.
- A log is paid in the highest class that its small end reaches, and never at a blank cell, so a
  blank last row caps a grade's size. It's nowhere thinner than that class, and includes no defect
  that its grade forbids. *Proved in promises.stet.*
- Each log is listed with its column's length and its small end. Its volume follows from its ends
  and that length. Its *value* is that volume at its cell's price, to the nearest cent, less one
  handling cost. The card's logs are valued in the same way. *Proved in tickets.stet, logs.stet and
  promises.stet.*
- The *handling cost* is the same for every log, from $0.00 to $99.99, and is typed as a price is.
  If it's refused, nothing in its form is saved. It's $0.00 in the sample, in a blank job, and in a
  job that was saved without it.
- Every value on the page is after handling, and the prices stay as they were typed. Unless the cost
  is $0.00, it's shown beside the saw cut and trim, and the totals give the whole sale's handling.
  They, a stem's list of logs and the grid of logs in dollars then say that they're after handling.
- A log's *real small end* is the thinner of its two ends, trim included, on the taper as it was
  entered. A log is marked with it, as in "really 51 cm", just when that's in another class than the
  log is paid in. It's marked as one that the mill may refuse just when that class is blank for its
  length. Just those logs are counted, once for each tree, and their stems are named unless they
  have 0 trees. *Proved in doubts.stet and sale.stet.*
- Those marks are on the Stems screen and the guide's examples, and the count is beside the totals.
  No cut, value, rise or card depends on them.

### The best cuts and the totals

- Cuts fall on whole centimeters. Waste costs nothing, and may be anywhere along the stem. A higher
  handling cost favors fewer and longer logs.
- No other way of cutting a stem is worth more than the one that's found, and none of its logs loses
  money, though one may just break even. *Proved in cutting.stet and promises.stet.*
- Raising a price, or filling in a blank one, never lowers a stem's best value. A higher handling
  cost never raises it. *Proved in promises.stet.*
- Logs, saw cuts and waste add up exactly to each stem's length, with no gap or overlap, and the
  three lengths that are reported are their sums. There's a full saw cut between any two logs. Other
  wood is a saw cut if it's within a saw's width of a log, and waste if it isn't. *Proved in
  pieces.stet and tickets.stet.*
- The counts, volumes and values in the grid of logs and the totals are the sums of the best cuts'
  logs, once for each tree. The sale's handling is the cost for each of those logs. It and the
  sale's value add up exactly to what the mill pays. *Proved in sale.stet and proofs/sale.stet,
  apart from which cells count toward a length or a grade.*
- A stem of n trees counts just as n copies of it would, even when n is 0. That holds for those
  sums, the waste, the logs that may be refused, and what a card earns if all its lines pay. *Proved
  in copies.stet.* The rises and the card's lines are those of the copies too, which is only tested.

### Rises

- An *unwanted* length is one that none of the trees gives, and the page finds a rise for each. It
  also finds one for a picked cell that gives no logs, even a blank one.
- A rise lowers no price, and changes none outside its length or cell. Raising a length leaves its
  blanks blank. *Proved in rise.stet.* The whole rise is added to each of its other prices, as far
  as the highest price, which is only tested.
- A stem's rise is the least that makes it worth *more*, and at that or any larger rise it gives the
  log. If no rise is found, none would make the stem worth more. It's said to be beyond any price
  just when no prices for that length or cell would, even in its blanks. *Proved in rise.stet and
  proofs/rise.stet.*

  Just below that rise, the log may tie, and so be cut for no gain.
- A rise wins a stem's trees once it reaches that stem's own rise. The rises on offer are the least
  that win one tree, at least half of those that can be won, and all of them. *Proved in
  ladder.stet.*
- If one stem alone would give the log first, it's named.

### The crew's card

- Each *line* of the card is a length of one grade, and a range of small ends. The crew takes the
  first line that fits, or else moves up the stem. The card is scored on those cuts, which obey the
  same rules of grade, class and saw cut as the best cuts. *Proved in card.stet and line.stet.*
- A crew has no prices, so every line has to *pay*: it allows only *paying sizes*. In a cell that
  the mill buys, those run from the start of its class, or else its first whole centimeter, at which
  a log with no taper would cover its handling. So on any stem, the card cuts no log at a loss.
  Wherever a log of a paying size could begin, some line fits, and with no handling cost that's any
  log that the mill buys. *Proved in paying.stet, card.stet, proofs/card_writer.stet and
  promises.stet.*

  The card passes over a few tapered logs that would just have paid, but the best cuts take them.
- A length may have several lines, or none. If there are prices but no lines, the sheet says that no
  size is sure to cover its handling.
- The card lists the grades by their median price, or by what their logs fetch after handling if
  that earns more. A grade's lengths go by their volume in the best cuts, and then by their highest
  price. So with no stems, a length is never preferred to one of its grade that pays more in every
  class, where that one is sure to cover its handling. Up to four lines then move ahead of their
  grade, or for one class ahead of everything, if each earns another half a percent. A line is left
  off if one above it fits wherever it would.
- The sheet gives the card's share of the best value, rounded down to a tenth of a percent, unless
  the best cuts come to $0.00.
- A card is found to be *weak* just when that share is under 90%. *Proved in card.stet.*
- A weak card has a warning, beside the sheet and on it. If a card has lines but the best cuts give
  no logs, both places say that it hasn't been tried. Nothing stops a card from being printed.

The card's order is a rule of thumb. On the sample's stems, card_writer.tests holds it to these
shares, and other prices or stems may do worse.

| The sample's prices | The card keeps at least |
|-|-|
| as they are | 98.7% |
| with any one cell blank or at $20 | 98% |
| with any one cell at $123, $200 or $1,000 | 96%, 92% or 65% |
| with any one length raised by $20, $40, $60 or $150 | 95% |
| with any one grade scaled, in six steps from 30% to 400% | 95% |
| with handling at $0.50, $2, $5, $12, $20 or $40 | 98.6%, 98%, 98%, 97%, 95% or 95% |

### Cruise sheets

- The columns are Stem, Trees, At (m), Diameter (cm), Defect and To (m), with tabs between them.
  Anything further right is a fault, and missing cells at a row's end are blank.
- A row gives a diameter at At, or "rot" or "crook" in any case from At to To, or both. A row that
  gives neither is a fault, even if it has a name and trees. So is a To without a defect.
- A blank name is that of the row above. Names and numbers have the same limits as when they're
  typed, so a name has up to 30 characters, and a number has no comma. Quotation marks are part of a
  name.
- Spaces around a cell are skipped, and so is a line with only blank cells. So is the first row that
  isn't blank, if it begins Stem, Trees, in any case.
- Rows with exactly the same name make one stem, in any order, with just the diameters, defects and
  trees that they give. If none gives its trees, it has 1. A sheet is taken just when it has some
  rows, none is at fault, and each name's rows agree on their trees and make a stem. *Proved in
  cruise.stet, once the lines have been read as rows.*
- A refused sheet stays to be put right. Its first ten faults are listed, each with its stem or its
  line, counting every line.
- Before anything changes, the page says how many stems and trees it read, and names each stem that
  has a swelling. The stems come in the order in which they first appear, as one step of Undo.
- They're all added after the job's stems, or all replace them, and the mill stays as it was. That's
  refused just when it would pass 100 stems, or add exactly a name that the job has. So a sheet
  can't be added twice running. *Proved in job.stet.*

### Entries that are half typed or refused

- A price or a stem's field is saved when it's left, by touch, mouse or key. If it's refused, the
  page says why, wherever you then are.
- A refused price stays open to be corrected, until you go to another cell or grade.
- A stem's field can't be blank. One that's refused gets a notice, which names the stem unless the
  entry wasn't a number. For a diameter or a defect, the reason is shown beside the fields too.
- A new diameter or defect is only saved by its button or Enter, and the page says so if its stem is
  left first.
- What's being typed is dropped when its place changes, in this tab or another, and even if it's
  Undo that changes it.
  - Opening a job drops everything, in dialogs too.
  - A price is dropped, with a message, if its grade's lengths or classes change, or that grade or
    one before it is removed.
  - "Edit grade" starts again then too, or if its grade's name or defects change.
  - A stem's fields start again if the number of stems changes.

## Limits

- **One narrow place lowers the value of all the wood above it.** A sound 15 m stem of 52, 23, 50
  and 40 cm at 0, 1, 2 and 15 m is valued as if it were 23 cm from 1 m up. Its logs are marked with
  their real size, but the totals don't say how much more the mill might pay.
- **The card's share assumes that the crew ignores swellings,** though its steps tell them to check
  the small end. Where a log that counts as 39 cm is really 51 cm, a crew that measures it may cut
  another log, or none. The share doesn't say so.
- **Editing a grade's classes can remove its size cap without a word.** In the sample's Pallet,
  change the class 40 to 38 and add 32 in one save. Both count as new, so the blank last row gets
  prices. Check the last row after such an edit.
- **The rises are slow for a large mill,** as the times below show, and each edit starts them again.
- **A pasted row of length headings is taken as prices if the block fits.** So 2.5 m becomes $2.50,
  and the rows under it move down a class, which can remove a cap. Leave the headings out.
- **Tab stays in a row's last cell,** so the next price that's typed replaces that one.
- **A half-entered defect or diameter passes to another stem if a cruise sheet replaces the stems
  with just as many,** in this tab or another. It's saved there if it's then added.

## How long it takes

These were measured in Chromium, and not all on one machine.

| What | With | Time |
|-|-|-|
| An edit | 100 stems of 25 m, and 18 lengths | 0.1 s |
| An edit | every limit | 3 s |
| Pasting a whole grid | every limit | 14 s |
| Changing the handling cost, which recuts every stem | every limit | 8 s |
| Changing a stem's trees | every limit | 20 ms |
| The same, which then works out the cuts again | a sheet of 100,000 rows | 2 s |
| Opening the job | every limit | 9 to 14 s |
| The unwanted lengths' rises | 100 stems, and the sample's mill | 1 s |
| The same | 100 stems, and 72 lengths | 47 s |
| The same | every limit | 225 s |
| Opening the crew guide | 100 stems | up to 3 s |
| The same | six full grades too, with every other class blank | 17 to 31 s |
| The same | six full grades, each class of which only just covers its handling | 11 s |
| Reading a cruise sheet, and then taking it in | 2,600 rows | 0.1 s and 0.5 s |
| The same | 100,000 rows | 3 s and 5 s |

The page still answers while the rises are worked out, with pauses of up to 2 s. Writing the card
does hold it up, but is only slow for price lists that no mill would have.

## The code

    stet test       # runs the tests, most of which need Chromium
    stet prove      # checks the proofs
    stet release    # writes the site to site/dist

The code is in site/src, and each file begins by saying what it's for.

| Part | Files |
|-|-|
| What a job is | units, mill, stem, stem_edits, job, sample |
| Reading what's typed or pasted | entries, refusal, cruise_rows, cruise |
| Cutting a stem | logs, cutting, pieces, doubts, tickets, marks |
| The totals and the rises | area, sale, rise, ladder |
| The card | paying, line, card, card_writer |
| Proofs that have no code | promises, copies, and those in proofs/ |
| The page's state | desk (the job and Undo), screens, board (the grid's cursor) |
| Saving and dropping entries | price_entry, stem_editor, half_typed |

The views begin at app.stet, and most have a style sheet and tests of the same name. The tests share
fixtures.tests and page_helpers.tests. Several compare the code with a slow, plain model, such as a
search of every cutting. Keep each model and spec function apart from the code that it checks.

The page uses Stet's look, extra/data_table and its grid, extra/undo, icons, uploads' file button,
and the widgets for dialogs, toasts, tabs, menus, tooltips, shortcuts and MultiSelect. It leaves
four parts that might have fitted:
- The taper and the defects are rows of plain fields, and not a data_table grid. That checks an
  entry against its own row, and these have to be checked against their neighbors and the stem.
- There's no extra/sortable, since the order of stems and grades only ever settles a tie.
- A cruise sheet is pasted in a plain field, and not extra/code_view's, which has line numbers. That
  keeps Tab for itself until Escape, which closes the dialog, so no key would reach the buttons.
- Its rows aren't split by data_table's clipboard_text. That joins the lines between two quotation
  marks into one cell, which could swallow rows and would put the line numbers out.
