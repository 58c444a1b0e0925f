// The fields for a stem's taper and defects. Each entry is kept as the person leaves it.
import icons { Icon }
import ./entries { Centimeters, Meters, diameter_from_field, position_from_field }
import ./refusal { Refusal }
import ./remove_button { RemoveButton }
import ./stem { Flaw, Profile, Reading, Stem }
import ./stem_editor { stem_editor }
import ./stem_edits
import ./words

// A field that isn't optional would go back from a blank without a word.
fn filled<T: Copy>(entry: T?) -> T { entry else fail Refusal { reason: "It can't be blank." } }

pub view Taper(index: Size, profile: Profile) {
  live editor = stem_editor(index, profile.stem)
  var new_at: Meters? = none
  var new_diameter: Centimeters? = none

  fn add() {
    (some(at), some(diameter)) = (@new_at, @new_diameter) else return
    is_added = @editor.save_new_row(it => stem_edits.add_reading(it, Reading {
      at: position_from_field(at),
      diameter: diameter_from_field(diameter),
    }))

    if is_added { (@new_at, @new_diameter) = (none, none) }
    Window.focus("new-reading")
  }

  <section class="panel taper" tabindex="-1">
    <header>
      <hgroup><h2>"Taper"</h2><p>"Diameters under the bark, from the butt up."</p></hgroup>
    </header>
    <div class="entry heads" aria-hidden="true">
      <span>"At, m"</span><span>"Diameter, cm"</span>
    </div>
    for row, reading in profile.stem.readings key row {
      <div class="entry">
        <input
          inputmode="decimal"
          aria-label="Place {row + 1}"
          disabled={row == 0}
          value={some(Meters.units(reading.at))}
          on.change={@editor.save_or_notify(it => stem_edits.change_reading(it, row, Reading {
            ..reading,
            at: position_from_field(filled(value)),
          }))}
        />
        <input
          inputmode="decimal"
          aria-label="Diameter {row + 1}"
          value={some(Centimeters.units(reading.diameter))}
          on.change={@editor.save_or_notify(it => stem_edits.change_reading(it, row, Reading {
            ..reading,
            diameter: diameter_from_field(filled(value)),
          }))}
        />
        if row > 0 and profile.stem.readings.size > 2 {
          <RemoveButton
            label="Remove diameter {row + 1}"
            on.remove={@editor.save(it => stem_edits.remove_reading(it, row))}
          />
        }
      </div>
      if profile.diameters[reading.at] < reading.diameter {
        <p class="swelling warning">
          "Thicker than the wood below it, so it counts as {words.centimeters(profile.diameters[reading.at])} cm."
        </p>
      }
    }
    <NewRow editor={@editor} noun="diameter" on.add={add()}>
      <input
        id="new-reading"
        inputmode="decimal"
        aria-label="New place"
        placeholder="m"
        required
        value={edit @new_at}
      />
      <input
        inputmode="decimal"
        aria-label="New diameter"
        placeholder="cm"
        required
        value={edit @new_diameter}
      />
    </NewRow>
    <Problem editor={@editor}/>
  </section>
}

pub view Defects(index: Size, stem: Stem) {
  live editor = stem_editor(index, stem)
  var new_flaw = Flaw.rot
  var new_from: Meters? = none
  var new_to: Meters? = none

  fn add() {
    (some(from), some(to)) = (@new_from, @new_to) else return
    is_added = @editor.save_new_row(
      it => stem_edits.add_defect(it, @new_flaw, position_from_field(from), position_from_field(to))
    )
    if is_added { (@new_from, @new_to) = (none, none) }
  }

  <section class="panel defects" tabindex="-1">
    <header>
      <hgroup>
        <h2>"Defects"</h2><p>"Rotten or crooked stretches, in meters from the butt."</p>
      </hgroup>
    </header>
    for row, defect in stem.defects key row {
      <div class="entry">
        <select
          aria-label="Defect {row + 1}"
          value={defect.flaw}
          on.change={@editor.save_or_notify(
            it => stem_edits.change_defect(it, row, value, defect.from, defect.to)
          )}
        >
          <FlawOptions/>
        </select>
        <input
          inputmode="decimal"
          aria-label="Start of defect {row + 1}"
          value={some(Meters.units(defect.from))}
          on.change={@editor.save_or_notify(
            it => stem_edits.move_defect_start(it, row, position_from_field(filled(value)))
          )}
        />
        <input
          inputmode="decimal"
          aria-label="End of defect {row + 1}"
          value={some(Meters.units(defect.to))}
          on.change={@editor.save_or_notify(
            it => stem_edits.change_defect(
              it,
              row,
              defect.flaw,
              defect.from,
              position_from_field(filled(value)),
            )
          )}
        />
        <RemoveButton
          label="Remove defect {row + 1}"
          on.remove={@editor.save(it => stem_edits.remove_defect(it, row))}
        />
      </div>
    }
    <NewRow editor={@editor} noun="defect" on.add={add()}>
      <select aria-label="New defect" value={edit @new_flaw}><FlawOptions/></select>
      <input
        inputmode="decimal"
        aria-label="Start of new defect"
        placeholder="from"
        required
        value={edit @new_from}
      />
      <input
        inputmode="decimal"
        aria-label="End of new defect"
        placeholder="to"
        required
        value={edit @new_to}
      />
    </NewRow>
    <Problem editor={@editor}/>
  </section>
}

// Unlike the rows above it, this isn't saved by being left.
view NewRow(editor: stem_editor, noun: Str, children: view(), on.add) {
  task notify_if_left {
    _exit = on_exit(() => editor.leave_new_row(noun))

    // `on_exit` runs when this task ends. So it waits for ever, and only ends when the row goes.
    await until false
  }

  <form class="entry" on.input={editor.begin_new_row()} on.submit={on.add()}>
    children()
    <button class="icon" aria-label="Add {noun}" data-tip="Add"><Icon name={icons.plus}/></button>
  </form>
}

view Problem(editor: stem_editor) {
  if editor.problem is some(reason) { <p class="alert danger" role="alert">{reason}</p> }
}

view FlawOptions() {
  for flaw in Flaw.all { <option value={flaw.name}>{flaw.label}</option> }
}
