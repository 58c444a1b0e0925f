// Why a crew that follows the card never passes over a size that's sure to pay.
part of card_writer

// A line allows a small end only if the mill buys it, and it would pay with no taper.
pub proof fn every_size_on_the_card_pays(mill: Mill, stems: [CutStem], small_end: Diameter) {
  require stems.size <= max_stems
  claim every line in write_card(mill, stems).lines {
    if line.least <= small_end < line.ceiling() {
      mill.grades[line.grade].row_for(small_end) is some(row)
        and is_paying_size(mill, Cell { grade: line.grade, row, column: line.column }, small_end)
        and payment(
          smalian(small_end, small_end, line.length(mill)),
          mill.grades[line.grade].prices[row][line.column],
        ) >= mill.handling
    }
  }
}

// Wherever a log of a paying size could begin, some line of the card fits.
pub proof fn the_card_wastes_no_log(mill: Mill, stems: [CutStem], profile: Profile, log: Log) {
  require stems.size <= max_stems and is_sound(mill, profile, log)
  require mill.handling == 0 or is_paying_size(mill, log.cell, profile.diameters[log.end])
  claim write_card(mill, stems).first_that_fits(profile, log.start) is not none

  prove is_paying_size(mill, log.cell, profile.diameters[log.end])

  if write_card(mill, stems).lines.first_where(it => stands_for(mill, it, log.cell)) is some(line) {
    a_line_fits_where_its_cell_would(mill, profile, line, log)
  }
}

proof fn a_line_fits_where_its_cell_would(mill: Mill, profile: Profile, line: Line, log: Log) {
  require is_sound(mill, profile, log) and line.pays(mill) and stands_for(mill, line, log.cell)
  require is_paying_size(mill, log.cell, profile.diameters[log.end])
  claim line.log_at(mill, profile, log.start) is not none

  // The line's log ends no higher up the stem, so it's no thinner, and has no other defects.
  end = log.start + line.length(mill) + mill.trim
  prove line.least <= profile.diameters[end] < line.ceiling()
}

// The card is complete for the cells that come before this grade, column and row.
spec fn is_complete_before(mill: Mill, lines: [Line], grade: Int, column: Int, row: Int) -> Bool {
  every cell: Cell {
    if least_paying(mill, cell) is not none
        and (cell.grade < grade
          or (cell.grade == grade
            and (cell.column < column or (cell.column == column and cell.row < row)))) {
      any line in lines { stands_for(mill, line, cell) }
    }
  }
}

// Each line still stands for what it did, and the last now stands for this cell.
proof fn one_more_cell(mill: Mill, before: [Line], after: [Line], cell: Cell) {
  require is_complete_before(mill, before, cell.grade, cell.column, cell.row)
  require before.size <= after.size
    and every i in 0..before.size { shadows(mill, after[i], before[i]) }
  require after.size > 0 and stands_for(mill, after[after.size - 1], cell)
  claim is_complete_before(mill, after, cell.grade, cell.column, cell.row + 1)
}

proof fn shadows_keep_it_complete(mill: Mill, ranked: [Line], kept: [Line]) {
  require (every line in ranked { line.is_for(mill) }) and every line in kept { line.is_for(mill) }
  require every line in ranked {
    any earlier in kept { shadows(mill, earlier, line) }
  }

  claim if is_complete(mill, ranked) { is_complete(mill, kept) }
}
