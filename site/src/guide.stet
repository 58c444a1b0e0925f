// The sheet that's printed for the crew: the cutting card, and the sample stems as examples.
import icons { Icon }
import ./card { Card, is_weak }
import ./card_table { CardTable }
import ./card_writer { write_card }
import ./desk
import ./doubt_note { DoubtNote }
import ./outline { Scale }
import ./sale { tally }
import ./stem_picture { StemPicture, log_name }
import ./tickets { CutStem }
import ./tree_count { TreeCount }
import ./words

var has_examples = true

pub view Guide() {
  live card = write_card(desk.mill, desk.counted)
  live by_card = @card.earnings(desk.counted)
  live sold = tally(desk.counted)
  live best = @sold.value
  live caution: Text? = if not @card.lines.is_empty() and @sold.logs == 0 {
    "This card hasn't been tried on any logs."
  } else if is_weak(@by_card, @best) {
    "This card loses much of the value at these prices."
  } else {
    none
  }

  <div class="guide">
    <aside class="panel">
      <h2>"For the crew"</h2>
      <p>
        "Nobody can weigh every cutting at the stump, so this card turns the prices into one simple order."
      </p>
      if @best > 0 {
        <p class="score">
          <strong>{words.share_kept(@by_card, @best)}</strong>
          " On your trees, following it earns "
          <span class="earned">{words.money(@by_card)}</span>
          " of the best {words.money(@best)}."
        </p>
        if desk.mill.handling > 0 {
          <p class="muted">
            "That's after handling. The card leaves out any size that isn't sure to cover it."
          </p>
        }
      }
      <Caution text={@caution}/>
      <label><input type="checkbox" checked={edit @has_examples}/>"Include the sample stems"</label>
      <button class="primary" on.click={Window.print()}><Icon name={icons.printer}/>"Print"</button>
    </aside>
    <article class="sheet light">
      <header><h2>"Cutting guide"</h2><p>{desk.mill.name}</p></header>
      if @best > 0 {
        <p class="share">
          "On the sample stems, following this card keeps "
          <strong>{words.share_kept(@by_card, @best)}</strong>
          " of the best value."
        </p>
      }
      <Caution text={@caution}/>
      <Steps trim={desk.mill.trim}/>
      <CardTable card={@card}/>
      <LeftOff card={@card}/>
      if @has_examples and not desk.counted.is_empty() { <Examples card={@card}/> }
    </article>
  </div>
}

view Caution(text: Text?) {
  if text is some(caution) { <p class="caution alert warning">{caution}</p> }
}

view Steps(trim: Int) {
  <ol class="steps">
    <li>
      <strong>"Start at the butt."</strong>
      " Measure each log from the last cut."
      if trim > 0 { " “Cut at” includes {trim} cm of trim." }
    </li>
    <li>
      <strong>"Take the first line that fits."</strong>
      " Check the small end under the bark, and the defects."
    </li>
    <li>
      <strong>"If none fits,"</strong>
      " move up the stem until one does. What you pass over is waste."
    </li>
  </ol>
}

view LeftOff(card: Card) {
  live names = left_off(card)

  if not @names.is_empty() {
    <p class="left-off"><strong>"Not on the card: "</strong>"{@names.join(", ")}."</p>
  }
}

fn left_off(card: Card) -> List<Text> {
  var names = List<Text>()
  for grade, rules in card.mill.grades {
    for column, length in rules.lengths {
      if card.lines.any(line => line.grade == grade and line.column == column) { continue }
      names.push("{rules.name} {words.meters(length)} m")
    }
  }

  names
}

view Examples(card: Card) {
  live scale = Scale.fitting(desk.counted.map(cut => cut.profile))

  <section class="examples">
    <h3>"The best cuts for the sample stems"</h3>
    <p class="muted">
      "Looking ahead to a defect or to the top can beat the card. Each example is one tree, and "
      "its marks are in meters from the butt."
    </p>
    for i, cut in desk.counted key i { <Example cut={cut} card={card} scale={@scale}/> }
  </section>
}

view Example(cut: CutStem, card: Card, scale: Scale) {
  live lead = cut.value() - card.value_of(cut.profile)

  <div class="example">
    <h4>
      <span>"{cut.profile.stem.name} " <TreeCount trees={cut.profile.stem.trees}/></span>
      <small>
        if @lead > 0 {
          "{words.money(@lead)} better than the card"
        } else {
          "The card does as well"
        }
      </small>
    </h4>
    <StemPicture mill={desk.mill} cut={cut} scale={scale}/>
    <ul class="marks">
      for ticket in cut.tickets key ticket.log.start {
        <li>
          <strong>"{words.tape(ticket.log.start)}–{words.tape(ticket.log.end)}"</strong>
          " {log_name(desk.mill, ticket)}"
          <DoubtNote doubt={ticket.doubt}/>
        </li>
      }
    </ul>
  </div>
}
