// Says how far the price of each uncut length, and of the picked cell, would have to rise.
import widgets/toasts
import ./area { Area }
import ./board
import ./desk
import ./ladder { Rung, Threshold, rungs }
import ./mill { Cell }
import ./rise { is_beyond_price, is_raised, least_rise, raised }
import ./sale { tally }
import ./words

pub view Needs() {
  live uncut = List
    .filled_by(board.rules.lengths.size, column => Size(column))
    .filter(column => tally(desk.stems, area: Area { grade: board.grade, column }).logs == 0)

  <section class="panel needs" tabindex="-1">
    <header>
      <hgroup>
        <h2>"Unwanted lengths"</h2><p>"The least rise per m³ that makes it earn more."</p>
      </hgroup>
    </header>
    if desk.stems.is_empty() {
      <p class="muted">"Add a stem to find out."</p>
    } else if desk.counted.is_empty() {
      <p class="muted">"Every stem is left out. Give one some trees to find out."</p>
    } else {
      if @uncut.is_empty() {
        <p class="muted">"Every length of this grade is being cut."</p>
      }
      <div class="lengths">
        for column in @uncut key (board.grade, column) {
          <Need
            target={Area { grade: board.grade, column }}
            name={length_name(column)}
            class="length"
          />
        }
      </div>
    }
  </section>
}

// This has a line to itself, so that the page doesn't jump as the person moves among the cells.
pub view PickedCell() {
  if board.cell is some(cell) {
    <Picked cell={cell}/>
  } else {
    <div class="picked">
      <p>
        "Click a price and type a new one, or paste a block from a spreadsheet. Every stem is recut at once."
      </p>
    </div>
  }
}

view Picked(cell: Cell) {
  live sold = tally(desk.stems, area: Area.of(cell))

  if @sold.logs == 0 {
    <Need target={Area.of(cell)} name={cell_name(cell)} class="picked"/>
  } else {
    <div class="picked">
      <h3>{cell_name(cell)}</h3>
      <p>
        "{@sold.logs.with_noun("log", "logs")}, {words.cubic_meters(@sold.liters)} m³, "
        "{words.money(@sold.value)}. Outlined on the stems below."
      </p>
    </div>
  }
}

// The least rise of each stem that has one, and whether all the stems are beyond any price.
data Findings { thresholds: List<Threshold> = [], is_hopeless: Bool = true }

view Need(target: Area, name: Str, ...div) {
  var findings: Findings? = none

  // This takes several recuts of every stem, so it pauses now and then to let the person type.
  task work_out {
    restart on desk.job, target

    @findings = none
    await next_draw()
    var found = Findings {}, pause_at = Clock.monotonic() + 12ms
    for cut in copy desk.counted {
      profile = cut.profile
      if least_rise(desk.mill, profile, target) is some(rise) {
        found.thresholds.push(Threshold {
          stem: profile.stem.name,
          trees: profile.stem.trees,
          rise,
        })
      }

      found.is_hopeless = found.is_hopeless and is_beyond_price(desk.mill, profile, target)
      if Clock.monotonic() > pause_at {
        await sleep(1ms)
        pause_at = Clock.monotonic() + 12ms
      }
    }

    @findings = found
  }

  <div class="need" ...>
    <h3>{name}</h3>
    if @findings is some(known) {
      <Answer
        target={target}
        name={name}
        thresholds={known.thresholds}
        is_hopeless={known.is_hopeless}
      />
    } else {
      <p class="muted">"Recutting…"</p>
    }
  </div>
}

view Answer(target: Area, name: Str, thresholds: [Threshold], is_hopeless: Bool) {
  live steps = rungs(thresholds)

  if @steps.first() is some(first) {
    <strong class="rise">{words.money_change(first.rise)}</strong>
    <button class="small primary" aria-label="Raise {name}" on.click={raise(target, name, first)}>
      "Raise"
    </button>
    <p class="first">"{first_to_change(thresholds, first)} would give it first."</p>
    if @steps.size > 1 {
      <div class="more">
        for rung in @steps[1..] key rung.rise {
          <button class="small" on.click={raise(target, name, rung)}>
            "{rung.trees.with_noun("tree", "trees")} at {words.money_change(rung.rise)}"
          </button>
        }
      </div>
    }
  } else if not desk.mill.cells_of(board.grade).any(cell => is_raised(desk.mill, target, cell)) {
    <p>"It has no prices yet."</p>
  } else if is_hopeless {
    <p>"No price would get this from these stems."</p>
  } else {
    <p>"No rise would get this, but pricing its blank cells could. Pick one to see."</p>
  }
}

fn first_to_change(thresholds: [Threshold], first: Rung) -> Text {
  [only] = thresholds.filter(it => it.rise == first.rise)
    else return first.trees.with_noun("tree", "trees")
  only.stem
}

fn raise(target: Area, name: Str, rung: Rung) {
  desk.change(job => job.mill = raised(job.mill, target, rung.rise))
  toasts.show("Raised {name} by {words.money(rung.rise)} per m³.")
}

fn length_name(column: Size) -> Text { "{words.meters(board.rules.lengths[column])} m" }

fn cell_name(cell: Cell) -> Text {
  "{length_name(cell.column)} at {words.class_name(board.rules, cell.row)}"
}
