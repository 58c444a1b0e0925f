// The grades' tabs, and the chosen grade's prices.
import extra/data_table/grid
import widgets/tabs
import ./board
import ./desk
import ./harvest { Area, tally }
import ./log_grid { LogGrid }
import ./needs { Needs }
import ./words

pub view Pricing() {
  <section
    class="pricing grade-{board.grade}"
    aria-label="Prices and logs"
    style.--lengths={board.rules.lengths.size}
  >
    <header><GradeTabs/></header>
    <tabs.Panel id="grades" class="boards">
      <PriceGrid/>
      <LogGrid/>
      <Needs/>
    </tabs.Panel>
  </section>
}

view GradeTabs() {
  live grades = List.filled_by(desk.mill.grades.size, grade => Size(grade))
  live all_liters = tally(desk.stems).liters

  <tabs.Tabs
    id="grades"
    aria-label="Grades"
    items={@grades}
    selected={board.grade}
    on.select={board.choose_grade(value)}
  >
    view label(grade) {
      <span class="swatch grade-{grade}"></span>
      <span>{desk.mill.grades.get(grade)?.name else ""}</span>
      <small title="Share of the volume">
        {words.percent(tally(desk.stems, area: Area { grade }).liters, @all_liters)}
      </small>
    }
  </tabs.Tabs>
}

view PriceGrid() {
  <section class="panel prices">
    <header>
      <hgroup>
        <h2>"Mill prices"</h2>
        <p>"$ per m³. Type or paste. A blank isn't bought."</p>
      </hgroup>
    </header>
    <grid.Grid table={board.table} cursor={board.cursor} label="Prices" class="matrix pin-first"/>
  </section>
}
