// A dialog for what applies to every grade: the mill's name, the saw, the trim and the handling.
import widgets/dialog
import ./desk
import ./entries { handling_from_text, price_to_field }
import ./mill { Kerf, Trim }

pub view MillForm(on.close) {
  var shown = desk.mill
  var name = desk.mill.name
  var kerf: Kerf? = desk.mill.kerf
  var trim: Trim? = desk.mill.trim
  var handling = price_to_field(desk.mill.handling)?.text() else "0.00"
  var problem: Text? = none

  fn save() {
    (some(width), some(extra)) = (@kerf, @trim) else return
    cost = handling_from_text(@handling) catch refusal {
      @problem = refusal.reason
      return
    }

    title = if @name.is_blank() { "Unnamed mill" } else { @name.trim() }

    // Another tab may have changed a setting since it was shown, so only save what was changed
    // here.
    desk.change(job => {
      if title != @shown.name { job.mill.name = title }
      if width != @shown.kerf { job.mill.kerf = width }
      if extra != @shown.trim { job.mill.trim = extra }
      if cost != @shown.handling { job.mill.handling = cost }
    })

    on.close()
  }

  <dialog.AlertDialog aria-labelledby="mill-title" on.close={on.close()}>
    <form on.submit={save()}>
      <h2 id="mill-title">"Mill and saw"</h2>
      <label>"Mill's name" <input maxlength="60" value={edit @name}/></label>
      <label>
        "Saw cut in centimeters"
        <input id="kerf" inputmode="numeric" required value={edit @kerf}/>
        <small>"The wood that each cut takes, from 0 to 10."</small>
      </label>
      <label>
        "Trim in centimeters"
        <input id="trim" inputmode="numeric" required value={edit @trim}/>
        <small>"The unpaid extra length that the mill wants on each log, from 0 to 50."</small>
      </label>
      <label>
        "Handling cost per log in dollars"
        <input id="handling" inputmode="decimal" value={edit @handling}/>
        <small>"What it costs you to cut, sort and load any log, from $0.00 to $99.99."</small>
      </label>
      if @problem is some(reason) { <p class="alert danger" role="alert">{reason}</p> }
      <footer>
        <button type="button" on.click={on.close()}>"Cancel"</button>
        <button class="primary">"Save"</button>
      </footer>
    </form>
  </dialog.AlertDialog>
}
