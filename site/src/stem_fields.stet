// The fields for a stem's taper and defects. Each entry is kept as the person leaves it.
import icons { Icon }
import widgets/toasts
import ./desk
import ./entries { Centimeters, Meters, Refusal, diameter_of, position_of }
import ./stem { Flaw, Profile, Reading, Stem }
import ./stem_edits
import ./words

// Returns the reason, if the change is refused.
pub fn change_stem(index: Size, make_change: fn(Stem) -> Stem fails Refusal) -> Text? {
  changed = make_change(desk.job.stems[index]) catch refusal { return refusal.reason }
  desk.change(job => job.stems[index] = changed)
  none
}

// A field saves as it's left, which may be for another stem or screen. So its refusal has to be
// shown there, and name the stem.
pub fn report_lost_entry(stem: Stem, reason: Str) {
  toasts.show("{stem.name}'s entry wasn't kept. {reason}", kind: :error)
}

// A field that isn't optional would go back from a blank without a word.
fn filled<T: Copy>(entry: T?) -> T { entry else fail Refusal { reason: "It can't be blank." } }

pub view Taper(index: Size, profile: Profile) {
  var problem: Text? = none
  var new_at: Meters? = none
  var new_diameter: Centimeters? = none
  var is_adding = false

  fn apply(make_change: fn(Stem) -> Stem fails Refusal) {
    @problem = change_stem(index, make_change)
  }

  fn enter(make_change: fn(Stem) -> Stem fails Refusal) {
    apply(make_change)
    if @problem is some(reason) { report_lost_entry(profile.stem, reason) }
  }

  fn add() {
    (some(at), some(diameter)) = (@new_at, @new_diameter) else return
    apply(it => stem_edits.add_reading(it, Reading {
      at: position_of(at),
      diameter: diameter_of(diameter),
    }))

    if @problem is none { (@new_at, @new_diameter, @is_adding) = (none, none, false) }
    Window.focus("new-reading")
  }

  <section class="panel taper" tabindex="-1">
    <header>
      <hgroup><h2>"Taper"</h2><p>"Diameters under the bark, from the butt up."</p></hgroup>
    </header>
    <div class="entry heads" aria-hidden="true">
      <span>"At, m"</span><span>"Diameter, cm"</span>
    </div>
    for row, reading in profile.stem.readings key row {
      <div class="entry">
        <input
          inputmode="decimal"
          aria-label="Place {row + 1}"
          disabled={row == 0}
          value={some(Meters.units(reading.at))}
          on.change={enter(it => stem_edits.change_reading(it, row, Reading {
            ..reading,
            at: position_of(filled(value)),
          }))}
        />
        <input
          inputmode="decimal"
          aria-label="Diameter {row + 1}"
          value={some(Centimeters.units(reading.diameter))}
          on.change={enter(it => stem_edits.change_reading(it, row, Reading {
            ..reading,
            diameter: diameter_of(filled(value)),
          }))}
        />
        if row > 0 and profile.stem.readings.size > 2 {
          <Remove
            label="Remove diameter {row + 1}"
            on.remove={apply(it => stem_edits.remove_reading(it, row))}
          />
        }
      </div>
      if profile.diameters[reading.at] < reading.diameter {
        <p class="swelling warning">
          "Thicker than the wood below it, so it counts as {words.centimeters(profile.diameters[reading.at])} cm."
        </p>
      }
    }
    <NewRow stem={profile.stem} noun="diameter" is_begun={edit @is_adding} on.add={add()}>
      <input
        id="new-reading"
        inputmode="decimal"
        aria-label="New place"
        placeholder="m"
        required
        value={edit @new_at}
      />
      <input
        inputmode="decimal"
        aria-label="New diameter"
        placeholder="cm"
        required
        value={edit @new_diameter}
      />
    </NewRow>
    if @problem is some(reason) { <p class="alert danger" role="alert">{reason}</p> }
  </section>
}

pub view Defects(index: Size, stem: Stem) {
  var problem: Text? = none
  var new_flaw = Flaw.rot
  var new_from: Meters? = none
  var new_to: Meters? = none
  var is_adding = false

  fn apply(make_change: fn(Stem) -> Stem fails Refusal) {
    @problem = change_stem(index, make_change)
  }

  fn enter(make_change: fn(Stem) -> Stem fails Refusal) {
    apply(make_change)
    if @problem is some(reason) { report_lost_entry(stem, reason) }
  }

  fn add() {
    (some(from), some(to)) = (@new_from, @new_to) else return
    apply(it => stem_edits.add_defect(it, @new_flaw, position_of(from), position_of(to)))
    if @problem is none { (@new_from, @new_to, @is_adding) = (none, none, false) }
  }

  <section class="panel defects" tabindex="-1">
    <header>
      <hgroup>
        <h2>"Defects"</h2><p>"Rotten or crooked stretches, in meters from the butt."</p>
      </hgroup>
    </header>
    for row, defect in stem.defects key row {
      <div class="entry">
        <select
          aria-label="Defect {row + 1}"
          value={defect.flaw}
          on.change={enter(it => stem_edits.change_defect(it, row, value, defect.from, defect.to))}
        >
          <FlawOptions/>
        </select>
        <input
          inputmode="decimal"
          aria-label="Start of defect {row + 1}"
          value={some(Meters.units(defect.from))}
          on.change={enter(it => stem_edits.move_defect_start(it, row, position_of(filled(value))))}
        />
        <input
          inputmode="decimal"
          aria-label="End of defect {row + 1}"
          value={some(Meters.units(defect.to))}
          on.change={enter(
            it => stem_edits.change_defect(
              it,
              row,
              defect.flaw,
              defect.from,
              position_of(filled(value)),
            )
          )}
        />
        <Remove
          label="Remove defect {row + 1}"
          on.remove={apply(it => stem_edits.remove_defect(it, row))}
        />
      </div>
    }
    <NewRow stem={stem} noun="defect" is_begun={edit @is_adding} on.add={add()}>
      <select aria-label="New defect" value={edit @new_flaw}><FlawOptions/></select>
      <input
        inputmode="decimal"
        aria-label="Start of new defect"
        placeholder="from"
        required
        value={edit @new_from}
      />
      <input
        inputmode="decimal"
        aria-label="End of new defect"
        placeholder="to"
        required
        value={edit @new_to}
      />
    </NewRow>
    if @problem is some(reason) { <p class="alert danger" role="alert">{reason}</p> }
  </section>
}

// Unlike the rows above it, this isn't saved by being left.
view NewRow(stem: Stem, noun: Str, edit is_begun: Bool, children: view(), on.add) {
  task report_if_left {
    _exit =
      on_exit(() => if @is_begun { report_lost_entry(stem, "The new {noun} hadn't been added.") })

    await until false
  }

  <form class="entry" on.input={@is_begun = true} on.submit={on.add()}>
    children()
    <button class="icon" aria-label="Add {noun}" data-tip="Add"><Icon name={icons.plus}/></button>
  </form>
}

view FlawOptions() {
  for flaw in Flaw.all { <option value={flaw.name}>{flaw.label}</option> }
}

// The next row slides under the pointer, so the second click of a double click is ignored.
pub view Remove(label: Str, on.remove) {
  <button
    type="button"
    class="ghost icon"
    aria-label={label}
    data-tip="Remove"
    on.click={if event.click_count < 2 { on.remove() }}
  >
    <Icon name={icons.trash_2}/>
  </button>
}
