# Reviews

## 2027-01-09, of 247749e

One bug was found, and it's a small one. All of this was done on the built page, in Chromium.

**Tried, and found right.**
- 120 random jobs against a separate model, with swellings, ties, top prices, handling, and 0 to
  9,999 trees: each stem's value, the totals, 224 unwanted lengths' rises, the open stem's lengths,
  and the card's earnings and warning when its printed lines are followed.
- Odd prices, costs and measures, typed and pasted. Blocks with headings, names or a bad cell. Cruise
  sheets with a byte order mark, other line ends, quotes, a totals row, or the same rows twice.
- Double clicks, Undo under a dialog, two tabs, a frozen tab, the Back button, full storage, files
  that are old, cut short or break a rule, and 20 random sessions.
- The guide as an A4 PDF, with a grade's name of 40 characters and with a card of 74 lines.

### Bug: a refused price moves to another length or grade, and is saved there

**Input.** On the sample, click Sawlog 3.7 m at 20–24 cm, and type `99,5`. In a second tab, use Edit
grade to add the length 2.5 to Sawlog. Back in the first, correct the entry to `99.5`, and press Enter.

**Right answer.** The entry starts again. README.md says that what's being typed in one tab does, if
another changes that grade's lengths. Failing that, 99.50 belongs to 3.7 m, for a sale of $1,277.51.

**What it did.** The entry stayed open, but now under 3.1 m, while its message still said "3.7 m: This
isn't in the right format." Enter changed 3.1 m from 68.00 to 99.50, and left 3.7 m at 78.00. The sale
was $1,271.11.

The same happens in one tab, if the length is added while the entry is open. Removing Sawlog instead,
in either tab, saves the price in Pallet 3.1 m at 18–24 cm. The entry also stays open when another
mill's file is opened. A valid entry is saved in its own cell when the tab is left, and isn't affected.

### For the owner to decide

README.md names each of these as a choice or a gap, but each could hurt a user.

1. **The card cuts logs that lose money.** This is README.md's open question. On the sample it keeps
   48.3% with handling at $20, and at $40 it earns −$493.14 where the best cuts earn $408.32. Both get
   the warning, but the page has no better card to offer.
2. **The card's share assumes that the crew ignores swellings, but its steps tell them to check the
   small end.** Take a 5.21 m stem of 55, 39, 52 and 51 cm at 0, 1, 2 and 5.21 m, rotten up to 2 m and
   crooked above, with 40 trees. The sheet says that the card keeps 100.0%, of $917.60. A crew that
   measures finds that no line fits, and cuts nothing. The totals and the example do say that the mill
   may refuse the log, but the share has no such note.
3. **One narrow place lowers the value of all the wood above it.** A sound 15 m stem of 52, 23, 50 and
   40 cm at 0, 1, 2 and 15 m is valued at $91.38. The card's logs, measured as they really are, would
   fetch $282.04. The logs are marked "really 47.6 cm" and so on, but the totals say nothing.
4. **Editing a grade's classes can remove its cap without a word.** In Pallet, change 40 to 38 and add
   32 in one save. The blank last row becomes 60, 62 and 56, so the mill seems to buy any size.
5. **The rises are slow for a large mill.** With 100 stems like the sample's and 6 grades of 12
   lengths, 11 unwanted lengths all said "Recutting…" for 47 s. At every limit, 8 of them did for
   225 s. The page still answers meanwhile, but each edit starts them again. With the sample's mill,
   the same 100 stems took about 1 s.

## 2027-01-09, of 18208f0

This review looked where the one above didn't, mostly at touch, the keys and the Stems screen. It
found three bugs, and the first loses prices in ordinary use on a phone or tablet. The code hasn't
changed since that review, so its bug and questions stand. All of this was done on the built page, in
Chromium. Touch was emulated, and no real phone was tried.

**Tried, and found right.**
- The rises of 142 picked cells against a separate model, with handling, trees, and other saw cuts and
  trims.
- Copying and clearing cells, pasting blanks, and blocks that run off the grid or into an open entry.
- A grade's lengths when they're pasted, repeated, or saved without Enter.
- A stem's fields with odd numbers, or left for Undo or Duplicate, or while another tab removes a row.
- Scrolling over a stem's picture and double taps, on a phone.
- A grade of 24 classes and 12 lengths, a stem of 193 logs, a slow load, a saved job that's cut short,
  German and Arabic browsers, and the guide's print styles in dark mode.

### Bug 1: on a touch screen, a typed price is lost when a cell in another row is tapped

**Input.** On the sample, with a touch screen, tap Sawlog 3.7 m at 20–24 cm, and change 78.00 to `99`.
Then tap the cell below it.

**Right answer.** The price is 99.00, and the sale is $1,276.99. That's what happens with a mouse, with
Enter, or with a tap in the same row or outside the grid.

**What it did.** The cell went back to 78.00 with no message, and the sale stayed at $1,263.34. From
one cell, a tap on each of the 35 cells in other rows lost the price, class names included. It
happened at a phone's size and a tablet's, and in a scratch page test that used `tab.tap`.

In a blank job, tapping down the 4.9 m column to type 76, 92, 104, 114, 120 and 122, and then pressing
Enter, saved only the 122. Filling the grid row by row kept every price.

### Bug 2: pinching to zoom on a stem's picture marks it as rotten

**Input.** On a phone 390 px wide, open the sample's Stem 1. Put two fingers on the middle of its
picture, 40 px apart, and spread them sideways to 170 px.

**Right answer.** The stem stays as it was, since a pinch isn't a drag along it. The same pinch on the
mill's name zooms the page.

**What it did.** It didn't zoom, and saved rot from 6.80 to 11.70 m. The sale fell from $1,263.34 to
$1,189.59. A tap that slid by 2 px also saved rot, from 10.60 to 10.70 m, for a sale of $1,249.67. The
rot is drawn and listed, so it can be seen and removed.

### Bug 3: a stem's entry is refused without a word if it's left for another stem or screen

**Input.** On the sample's Stem 1, which is 26.40 m long, change the end of its rot to `26.5`. Without
pressing Enter, click Stem 2 or Crew guide.

**Right answer.** The page says that the entry was refused. A click on the mill's name instead gives
"The stem ends at 26.40 m." A refused `3,5`, or 12000 trees, is still reported after a click on Stem 2.
A valid entry is saved by that click, so silence looks like success.

**What it did.** It said nothing, and the rot still ended at 1.40 m. So a stem that was meant to be
rotten throughout still counted for $224.40. Changing its top's place to `20`, which is below the
diameter before it, was dropped in the same way.

### For the owner to decide

1. **A pasted row of headings is taken as prices, if the block fits.** In Pallet, click the first
   class name. Paste the row `Small end, 2.5, 3.1, 3.7` and its three priced rows under it, with tabs
   for the commas. 13–18 cm becomes $2.50, $3.10 and $3.70, the other prices move down a class, and
   the cap at 40 cm is gone. The page says "Changed 12 cells. 4 cells can't be edited." README.md says
   that the names are skipped, so nothing checks them.
2. **Tab stays in a row's last cell, so the next price replaces it.** Type seven prices from Sawlog's
   first cell, with Tab after each. The seventh replaces the sixth, and the second row is unchanged.
3. **A half-entered defect can pass to another stem.** Type a new defect on Stem 1. In another tab,
   replace the ten stems with a sheet of ten others. Back in the first, Enter adds it to the new first
   stem. README.md only has the fields start again when the number of stems changes.
