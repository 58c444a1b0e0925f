// The grades' tabs, and the chosen grade's prices.
import browser
import icons { Icon }
import extra/data_table/grid
import widgets/tabs
import ./board
import ./desk
import ./harvest { Area, tally }
import ./log_grid { LogGrid }
import ./grade_form { GradeForm }
import ./mill { max_grades }
import ./needs { Needs, PickedCell }
import ./words

type Form = closed | adding | editing

var form = Form.closed

pub view Pricing() {
  // The grade's form starts again if another tab changes any of these, but not for a price.
  live layout = (board.rules.name, board.rules.forbids, board.grid_number)

  <section
    class="pricing grade-{board.grade}"
    aria-label="Prices and logs"
    style.--lengths={board.rules.lengths.size}
  >
    <header>
      <GradeTabs/>
      <button
        class="ghost small"
        disabled={desk.mill.grades.size == max_grades}
        on.click={@form = :adding}
      >
        <Icon name={icons.plus}/>"Add grade"
      </button>
      <small class="key">"Percentages are of the volume."</small>
    </header>
    <tabs.Panel id="grades" class="boards">
      <PriceGrid/>
      <LogGrid/>
      <Needs/>
      <PickedCell/>
    </tabs.Panel>
    match @form {
      :closed => {}
      :adding => <GradeForm grade={none} on.close={@form = :closed}/>
      :editing => <GradeForm key={@layout} grade={board.grade} on.close={@form = :closed}/>
    }
  </section>
}

view GradeTabs() {
  live grades = List.filled_by(desk.mill.grades.size, grade => Size(grade))
  live all_liters = tally(desk.stems).liters

  <tabs.Tabs
    id="grades"
    aria-label="Grades"
    items={@grades}
    selected={board.grade}
    on.select={board.choose_grade(value)}
  >
    view label(grade) {
      <span class="swatch grade-{grade}"></span>
      <span>{desk.mill.grades.get(grade)?.name else ""}</span>
      <small>{words.percent(tally(desk.stems, area: Area { grade }).liters, @all_liters)}</small>
    }
  </tabs.Tabs>
}

view PriceGrid() {
  <section class="panel prices">
    <header>
      <hgroup>
        <h2>"Mill prices"</h2>
        <p>"$ per m³. {words.defect_rule(board.rules)}. A blank isn't bought."</p>
      </hgroup>
      <button class="small" on.click={@form = :editing}>"Edit grade"</button>
    </header>
    // An `on.paste` or an `on.mousedown` here would only run once the grid had acted on it.
    //
    // A tap's mousedown comes after its pointerup, so the grid takes it for a drag that never ends.
    // The next finger would extend that drag, which drops the price that's being typed.
    <div
      role="presentation"
      on.mount={
        element.on_paste(board.check_paste, capture: true)
        element.on_mousedown(board.check_press, capture: true)
      }
      on.pointerenter={if event.touch { board.cursor.end_drag() }}
      on.click={if event.touch { board.begin_typing() }}
    >
      <grid.Grid table={board.table} cursor={board.cursor} label="Prices" class="matrix pin-first"/>
    </div>
  </section>
}
