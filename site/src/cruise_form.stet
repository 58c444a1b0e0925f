// A dialog that reads stems from a pasted cruise sheet, and changes nothing until it's told to.
import widgets/dialog
import widgets/toasts
import ./cruise { read_cruise }
import ./cruise_example { CruiseExample }
import ./cruise_rows { Fault }
import ./desk
import ./job { Job }
import ./screens
import ./stem { Stem }
import ./words

const max_faults_shown = 10

type Placement = add | replace

// What the job would become, or why it can't.
type Offer = allowed(Job) | refused(Text)

fn offer(job: Job, stems: [Stem], placement: Placement) -> Offer {
  next = match placement {
    :add => job.adding(stems)
    :replace => job.replacing(stems)
  } catch refusal {
    return :refused(refusal.reason)
  }

  :allowed(next)
}

pub view CruiseForm(on.close) {
  var text = ""
  live cruise = read_cruise(@text)

  // These follow the job, which another tab may change while the dialog is open.
  live adding: Offer? = if @cruise is :read(stems) { offer(desk.job, stems, :add) } else { none }
  live replacing: Offer? = if @cruise is :read(stems) {
    offer(desk.job, stems, :replace)
  } else {
    none
  }

  fn accept(chosen: Offer?, first_stem: Size) {
    some(:allowed(next)) = chosen else return
    desk.change(job => job = next)
    screens.open_stem(first_stem)
    toasts.show("The sheet's stems are in the job. Undo brings back what you had.")
    on.close()
  }

  <dialog.AlertDialog class="cruise" aria-labelledby="cruise-title" on.close={on.close()}>
    <h2 id="cruise-title">"Paste a cruise sheet"</h2>
    <div class="sides">
      <section>
        <h3>"Your rows"</h3>
        <textarea
          aria-label="Cruise sheet"
          autofocus
          spellcheck="false"
          wrap="off"
          value={edit @text}
        ></textarea>
      </section>
      <section class="form">
        <h3>"For example"</h3>
        <CruiseExample/>
        <p class="muted">
          "A row gives a diameter, a defect or both. A blank name is that of the row above."
        </p>
      </section>
    </div>
    <div class="findings" role="status">
      if @text.is_empty() {
        <p class="muted">"Copy these six columns from your spreadsheet, and paste them above."</p>
      } else {
        match @cruise {
          :read(stems) => <Reading stems={stems}/>
          :refused(faults) => <Faults faults={faults}/>
        }
      }
      if @replacing is some(:refused(reason)) {
        <p class="alert danger obstacle">"These can't be added, or replace your stems. {reason}"</p>
      } else if @adding is some(:refused(reason)) {
        <p class="alert obstacle">"These can't be added, but can replace your stems. {reason}"</p>
      }
    </div>
    <footer>
      <button type="button" on.click={on.close()}>"Cancel"</button>
      <button disabled={@replacing is not some(:allowed(_))} on.click={accept(@replacing, 0)}>
        "Replace my stems"
      </button>
      <button
        class="primary"
        disabled={@adding is not some(:allowed(_))}
        on.click={accept(@adding, desk.job.stems.size)}
      >
        "Add to my stems"
      </button>
    </footer>
  </dialog.AlertDialog>
}

view Reading(stems: [Stem]) {
  live trees = stems.sum(stem => Int(stem.trees))
  live swollen = stems.filter(stem => stem.has_swelling())

  <p class="read">
    <strong>
      "Read {stems.size.with_noun("stem", "stems")} and {@trees.with_noun("tree", "trees")}."
    </strong>
    " Nothing has changed yet."
  </p>
  if not @swollen.is_empty() {
    <p class="alert warning swollen">
      "There's a swelling in {words.names(@swollen)}. Check the diameters, since no wood counts as "
      "thicker than the wood below it."
    </p>
  }
}

view Faults(faults: [Fault]) {
  <div class="alert danger faults">
    <p><strong>"This sheet can't be used, so nothing has changed."</strong></p>
    <ul>
      for i, fault in faults.first_items(max_faults_shown) key i {
        <li>
          if fault.line is some(line) { "Line {line}: " }
          {fault.reason}
        </li>
      }
    </ul>
    if faults.size > max_faults_shown {
      <p>"And {(faults.size - max_faults_shown).with_commas()} more."</p>
    }
  </div>
}
