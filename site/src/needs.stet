// Says how far the price of each uncut length, and of the picked cell, would have to rise.
import widgets/toasts
import ./board
import ./desk
import ./harvest { Area, tally }
import ./ladder { Rung, rungs }
import ./mill { Cell }
import ./rise { Target, is_beyond_price, least_rise, raised }
import ./units { Price }
import ./words

pub view Needs() {
  live uncut = List
    .filled_by(board.rules.lengths.size, column => Target { grade: board.grade, column })
    .filter(it => tally(desk.stems, area: Area { grade: it.grade, column: it.column }).logs == 0)

  <section class="panel needs" tabindex="-1">
    <header>
      <hgroup>
        <h2>"Unwanted lengths"</h2><p>"The least rise per m³ that makes it earn more."</p>
      </hgroup>
    </header>
    if desk.stems.is_empty() {
      <p class="muted">"Add a stem to find out."</p>
    } else {
      if @uncut.is_empty() {
        <p class="muted">"Every length of this grade is being cut."</p>
      }
      <div class="lengths">
        for target in @uncut key (target.grade, target.column) {
          <Need target={target} class="length"/>
        }
      </div>
    }
  </section>
}

// This has a line to itself, so that the page doesn't jump as the person moves among the cells.
pub view PickedCell() {
  if board.cell is some(cell) {
    <Picked cell={cell}/>
  } else {
    <div class="picked">
      <p>
        "Click a price and type a new one, or paste a block from a spreadsheet. Every stem is recut at once."
      </p>
    </div>
  }
}

view Picked(cell: Cell) {
  live sold = tally(desk.stems, area: Area.of(cell))
  live target = Target { grade: cell.grade, column: cell.column, row: cell.row }

  if @sold.logs == 0 {
    <Need target={@target} class="picked"/>
  } else {
    <div class="picked">
      <h3>{name_of(@target)}</h3>
      <p>
        "{@sold.logs.with_noun("log", "logs")}, {words.cubic_meters(@sold.liters)} m³, "
        "{words.money(@sold.value)}. Outlined on the stems below."
      </p>
    </div>
  }
}

// Each stem's least rise, and whether all the stems are beyond any price.
data Findings { rises: List<Price?> = [], is_hopeless: Bool = true }

view Need(target: Target, ...div) {
  var findings: Findings? = none

  // This takes several recuts of every stem, so it pauses now and then to let the person type.
  task work_out {
    restart on desk.job, target

    @findings = none
    await next_draw()
    var found = Findings {}, pause_at = Clock.monotonic() + 12ms
    for profile in copy desk.profiles {
      found.rises.push(least_rise(desk.mill, profile, target))
      found.is_hopeless = found.is_hopeless and is_beyond_price(desk.mill, profile, target)
      if Clock.monotonic() > pause_at {
        await sleep(1ms)
        pause_at = Clock.monotonic() + 12ms
      }
    }

    @findings = found
  }

  <div class="need" ...>
    <h3>{name_of(target)}</h3>
    if @findings is some(known) {
      <Answer target={target} rises={known.rises} is_hopeless={known.is_hopeless}/>
    } else {
      <p class="muted">"Recutting…"</p>
    }
  </div>
}

view Answer(target: Target, rises: [Price?], is_hopeless: Bool) {
  live steps = rungs(rises)

  if @steps.first() is some(first) {
    <strong class="rise">{words.money_change(first.rise)}</strong>
    <button
      class="small primary"
      aria-label="Raise {name_of(target)}"
      on.click={raise(target, first)}
    >
      "Raise"
    </button>
    <p class="first">"{first_to_change(rises, first)} would give it first."</p>
    if @steps.size > 1 {
      <div class="more">
        for rung in @steps[1..] key rung.rise {
          <button class="small" on.click={raise(target, rung)}>
            "{rung.stems} stems at {words.money_change(rung.rise)}"
          </button>
        }
      </div>
    }
  } else if not desk.mill.cells_of(target.grade).any(cell => target.covers(desk.mill, cell)) {
    <p>"It has no prices yet."</p>
  } else if is_hopeless {
    <p>"No price would get this from these stems."</p>
  } else {
    <p>"No rise would get this, but pricing its blank cells could. Pick one to see."</p>
  }
}

fn first_to_change(rises: [Price?], rung: Rung) -> Text {
  if rung.stems > 1 { return "{rung.stems} stems" }
  at = rises.find(some(rung.rise)) else panic("a rung is some stem's rise")
  desk.job.stems.get(at)?.name else ""
}

fn raise(target: Target, rung: Rung) {
  desk.change(job => job.mill = raised(job.mill, target, rung.rise))
  toasts.show("Raised {name_of(target)} by {words.money(rung.rise)} per m³.")
}

fn name_of(target: Target) -> Text {
  grade = desk.mill.grades[target.grade]
  length = "{words.meters(grade.lengths[target.column])} m"
  if target.row is some(row) { "{length} at {words.class_name(grade, row)}" } else { length }
}
