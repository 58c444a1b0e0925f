// The mill's name and settings, beside what the whole sale comes to.
import icons { Icon }
import ./desk
import ./mill_form { MillForm }
import ./sale { at_risk }
import ./totals { Totals }
import ./words

pub view Summary() {
  var is_editing = false

  <div class="summary">
    <div class="mill">
      <h2>{desk.mill.name}</h2>
      <button class="ghost small" aria-label="Mill and saw" on.click={@is_editing = true}>
        <Icon name={icons.pencil}/>
        <span>
          "{desk.mill.kerf} cm saw cut, {desk.mill.trim} cm trim"
          if desk.mill.handling > 0 { ", {words.money(desk.mill.handling)} handling per log" }
        </span>
      </button>
    </div>
    <Refusals/>
    <Totals/>
    if @is_editing { <MillForm on.close={@is_editing = false}/> }
  </div>
}

view Refusals() {
  live risk = at_risk(desk.stems)

  if @risk.logs > 0 {
    <p class="refusals warning" role="status">
      <strong>"The mill may refuse {@risk.logs.with_noun("log", "logs")}"</strong>
      " "
      <span>"from {@risk.stems.join(", ")}"</span>
    </p>
  }
}
