# Reviews

## 2027-01-09, of 247749e

One bug was found, and it's a small one. All of this was done on the built page, in Chromium.

**Tried, and found right.**
- 120 random jobs against a separate model, with swellings, ties, top prices, handling, and 0 to
  9,999 trees: each stem's value, the totals, 224 unwanted lengths' rises, the open stem's lengths,
  and the card's earnings and warning when its printed lines are followed.
- Odd prices, costs and measures, typed and pasted. Blocks with headings, names or a bad cell. Cruise
  sheets with a byte order mark, other line ends, quotes, a totals row, or the same rows twice.
- Double clicks, Undo under a dialog, two tabs, a frozen tab, the Back button, full storage, files
  that are old, cut short or break a rule, and 20 random sessions.
- The guide as an A4 PDF, with a grade's name of 40 characters and with a card of 74 lines.

### Bug: a refused price moves to another length or grade, and is saved there

**Input.** On the sample, click Sawlog 3.7 m at 20–24 cm, and type `99,5`. In a second tab, use Edit
grade to add the length 2.5 to Sawlog. Back in the first, correct the entry to `99.5`, and press Enter.

**Right answer.** The entry starts again. README.md says that what's being typed in one tab does, if
another changes that grade's lengths. Failing that, 99.50 belongs to 3.7 m, for a sale of $1,277.51.

**What it did.** The entry stayed open, but now under 3.1 m, while its message still said "3.7 m: This
isn't in the right format." Enter changed 3.1 m from 68.00 to 99.50, and left 3.7 m at 78.00. The sale
was $1,271.11.

The same happens in one tab, if the length is added while the entry is open. Removing Sawlog instead,
in either tab, saves the price in Pallet 3.1 m at 18–24 cm. The entry also stays open when another
mill's file is opened. A valid entry is saved in its own cell when the tab is left, and isn't affected.

### For the owner to decide

README.md names each of these as a choice or a gap, but each could hurt a user.

1. **The card cuts logs that lose money.** This is README.md's open question. On the sample it keeps
   48.3% with handling at $20, and at $40 it earns −$493.14 where the best cuts earn $408.32. Both get
   the warning, but the page has no better card to offer.
2. **The card's share assumes that the crew ignores swellings, but its steps tell them to check the
   small end.** Take a 5.21 m stem of 55, 39, 52 and 51 cm at 0, 1, 2 and 5.21 m, rotten up to 2 m and
   crooked above, with 40 trees. The sheet says that the card keeps 100.0%, of $917.60. A crew that
   measures finds that no line fits, and cuts nothing. The totals and the example do say that the mill
   may refuse the log, but the share has no such note.
3. **One narrow place lowers the value of all the wood above it.** A sound 15 m stem of 52, 23, 50 and
   40 cm at 0, 1, 2 and 15 m is valued at $91.38. The card's logs, measured as they really are, would
   fetch $282.04. The logs are marked "really 47.6 cm" and so on, but the totals say nothing.
4. **Editing a grade's classes can remove its cap without a word.** In Pallet, change 40 to 38 and add
   32 in one save. The blank last row becomes 60, 62 and 56, so the mill seems to buy any size.
5. **The rises are slow for a large mill.** With 100 stems like the sample's and 6 grades of 12
   lengths, 11 unwanted lengths all said "Recutting…" for 47 s. At every limit, 8 of them did for
   225 s. The page still answers meanwhile, but each edit starts them again. With the sample's mill,
   the same 100 stems took about 1 s.
