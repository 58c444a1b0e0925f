// A dialog for a grade's name, lengths, diameter classes and forbidden defects.
import widgets/combobox { MultiSelect, Option }
import widgets/dialog
import ./board
import ./desk
import ./entries { diameter_allowing_extra_zeros, length_allowing_extra_zeros }
import ./mill { Grade, max_classes, max_grades, max_lengths }
import ./refusal { Refusal }
import ./stem { Flaw }
import ./words

// With no `grade`, this adds one.
pub view GradeForm(grade: Size?, on.close) {
  live before = if grade is some(index) { desk.mill.grades.get(index) } else { none }

  var name = @before?.name else ""
  var lengths = chips((@before?.lengths else []).map(length => words.meters(length)))
  var classes = chips((@before?.classes else []).map(least => words.centimeters(least)))
  var forbids: List<Flaw> = @before?.forbids else Flaw.all
  var problem: Text? = none

  fn save() {
    layout = read_layout(@name, @forbids, @lengths, @classes) catch refusal {
      @problem = refusal.reason
      return
    }

    if grade is some(index) and @before is some(earlier) {
      desk.change(job => job.mill.grades[index] = layout.priced_like(earlier))
    } else if desk.mill.grades.size < max_grades {
      desk.change(job => job.mill.grades.push(layout))
      board.choose_grade(desk.mill.grades.size - 1)
    }

    on.close()
  }

  fn remove(index: Size) {
    desk.change(job => _ = job.mill.grades.remove(index))
    on.close()
  }

  <dialog.AlertDialog aria-labelledby="grade-title" on.close={on.close()}>
    <form on.submit={save()}>
      <h2 id="grade-title">
        if grade is none { "New grade" } else { "Edit grade" }
      </h2>
      <label>"Name" <input maxlength="40" value={edit @name}/></label>
      <Chips id="lengths" label="Log lengths in meters" chosen={edit @lengths}>
        "Press Enter after each one, or paste a row of them. Leave out the trim. "
        "Write 4.9, since 4,9 is two lengths."
      </Chips>
      <Chips id="classes" label="Small-end classes in centimeters" chosen={edit @classes}>
        "The least diameter of each. To cap the size, add a class and then clear its prices."
      </Chips>
      <fieldset>
        <legend>"Defects that this grade forbids"</legend>
        for flaw in Flaw.all {
          <label>
            <input
              type="checkbox"
              checked={@forbids.has(flaw)}
              on.change={@forbids =
                Flaw.all.filter(it => if it == flaw { checked } else { @forbids.has(it) })}
            />
            {flaw.label}
          </label>
        }
      </fieldset>
      if @problem is some(reason) { <p class="alert danger" role="alert">{reason}</p> }
      <footer>
        if grade is some(index) and desk.mill.grades.size > 1 {
          <button type="button" class="ghost danger apart" on.click={remove(index)}>
            "Remove grade"
          </button>
        }
        <button type="button" on.click={on.close()}>"Cancel"</button>
        <button class="primary">"Save"</button>
      </footer>
    </form>
  </dialog.AlertDialog>
}

view Chips(id: HtmlName, label: Str, edit chosen: List<Option>, children: view()) {
  <div class="field">
    <label for={id}>{label}</label>
    <MultiSelect
      id={id}
      allows_custom={true}
      options={[]}
      chosen={@chosen}
      on.change={@chosen = value}
    />
    <small>children()</small>
  </div>
}

fn chips(texts: [Text]) -> List<Option> { texts.map(text => Option { value: text, label: text }) }

fn read_layout(name: Str, forbids: [Flaw], lengths: [Option], classes: [Option]) -> Grade {
  if name.is_blank() { fail Refusal { reason: "Give the grade a name." } }
  columns = lengths.map(chip => length_allowing_extra_zeros(chip.value)
    else fail Refusal { reason: "“{chip.value}” isn't a length from 0.5 to 25 m." })
  rows = classes.map(chip => diameter_allowing_extra_zeros(chip.value)
    else fail Refusal { reason: "“{chip.value}” isn't a diameter from 0.1 to 300 cm." })

  Grade.blank(name.trim(), forbids, columns, rows) else fail Refusal {
    reason: "A grade needs 1 to {max_lengths} lengths, and 1 to {max_classes} classes.",
  }
}
