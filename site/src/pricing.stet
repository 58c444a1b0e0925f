// The grades' tabs, and the chosen grade's prices.
import icons { Icon }
import widgets/tabs
import ./area { Area }
import ./board
import ./desk
import ./grade_form { GradeForm }
import ./half_typed
import ./log_grid { LogGrid }
import ./mill { max_grades }
import ./needs { Needs, PickedCell }
import ./price_grid { PriceGrid }
import ./sale { tally }
import ./words

type Form = closed | adding | editing

var form = Form.closed

pub view Pricing() {
  <section
    class="pricing grade-{board.grade}"
    aria-label="Prices and logs"
    style.--lengths={board.rules.lengths.size}
  >
    <header>
      <GradeTabs/>
      <button
        class="ghost small"
        disabled={desk.mill.grades.size == max_grades}
        on.click={@form = :adding}
      >
        <Icon name={icons.plus}/>"Add grade"
      </button>
      <small class="key">"Percentages are of the volume."</small>
    </header>
    <tabs.Panel id="grades" class="boards">
      <MillPrices/>
      <LogGrid/>
      <Needs/>
      <PickedCell/>
    </tabs.Panel>
    match @form {
      :closed => {}
      :adding => <GradeForm grade={none} on.close={@form = :closed}/>
      :editing => <GradeForm
        key={half_typed.grade_key}
        grade={board.grade}
        on.close={@form = :closed}
      />
    }
  </section>
}

view GradeTabs() {
  live grades = List.filled_by(desk.mill.grades.size, grade => Size(grade))
  live all_liters = tally(desk.stems).liters

  <tabs.Tabs
    id="grades"
    aria-label="Grades"
    items={@grades}
    selected={board.grade}
    on.select={board.choose_grade(value)}
  >
    view label(grade) {
      <span class="swatch grade-{grade}"></span>
      <span>{desk.mill.grades.get(grade)?.name else ""}</span>
      <small>{words.percent(tally(desk.stems, area: Area { grade }).liters, @all_liters)}</small>
    }
  </tabs.Tabs>
}

view MillPrices() {
  <section class="panel prices">
    <header>
      <hgroup>
        <h2>"Mill prices"</h2>
        <p>"$ per m³. {words.defect_rule(board.rules)}. A blank isn't bought."</p>
      </hgroup>
      <button class="small" on.click={@form = :editing}>"Edit grade"</button>
    </header>
    <PriceGrid/>
  </section>
}
