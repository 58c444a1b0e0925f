// A dialog that starts a stem from its length and its two ends.
import widgets/dialog
import ./desk
import ./entries { Centimeters, Meters, diameter_from_field, position_from_field }
import ./screens
import ./stem { max_name_size }
import ./stem_edits

pub view StemForm(on.close) {
  var name = desk.job.next_stem_name()
  var length: Meters? = none
  var butt: Centimeters? = none
  var top: Centimeters? = none
  var problem: Text? = none

  fn save() {
    (some(meters), some(large), some(small)) = (@length, @butt, @top) else return
    title = if @name.is_blank() { desk.job.next_stem_name() } else { @name.trim() }
    stem = stem_edits.cone(
      title,
      position_from_field(meters),
      diameter_from_field(large),
      diameter_from_field(small),
    ) catch refusal {
      @problem = refusal.reason
      return
    }

    screens.add_stem(stem)
    on.close()
  }

  <dialog.AlertDialog aria-labelledby="stem-title" on.close={on.close()}>
    <form on.submit={save()}>
      <h2 id="stem-title">"New stem"</h2>
      <p class="muted">
        "Start with its two ends. You can add more diameters, and its defects, next."
      </p>
      <label>"Name" <input maxlength={max_name_size} value={edit @name}/></label>
      <label>
        "Length in meters" <input autofocus inputmode="decimal" required value={edit @length}/>
      </label>
      <label>
        "Butt diameter in centimeters" <input inputmode="decimal" required value={edit @butt}/>
      </label>
      <label>
        "Top diameter in centimeters" <input inputmode="decimal" required value={edit @top}/>
      </label>
      if @problem is some(reason) { <p class="alert danger" role="alert">{reason}</p> }
      <footer>
        <button type="button" on.click={on.close()}>"Cancel"</button>
        <button class="primary">"Save"</button>
      </footer>
    </form>
  </dialog.AlertDialog>
}
