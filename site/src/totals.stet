// What the whole sale comes to.
import ./desk
import ./sale { tally, total_handling, total_lengths, total_trees }
import ./words

pub view Totals() {
  live sold = tally(desk.stems)
  live gain = if desk.earlier is some(earlier) {
    @sold.value - tally(earlier.stems).value
  } else {
    0
  }

  live handling = total_handling(desk.mill, desk.stems)
  live lengths = total_lengths(desk.stems)
  live trees = total_trees(desk.stems).with_noun("tree", "trees")
  live stems = desk.stems.size.with_noun("stem", "stems")

  <dl class="totals">
    <div>
      <dt>
        "Value of {@trees} from "
        if desk.counted.size < desk.stems.size { "{desk.counted.size} of " }
        {@stems}
        if desk.mill.handling > 0 { ", after {words.money(@handling)} of handling" }
      </dt>
      <dd>{words.money(@sold.value)}</dd>
    </div>
    if @gain != 0 {
      <div class="latest">
        <dt>"Latest edit"</dt>
        <dd class="badge gain" class.success={@gain > 0} class.danger={@gain < 0}>
          {words.money_change(@gain)}
        </dd>
      </div>
    }
    <div>
      <dt>"In {@sold.logs.with_noun("log", "logs")}"</dt>
      <dd>"{words.cubic_meters(@sold.liters)} m³"</dd>
    </div>
    <div>
      <dt>"Average per m³"</dt>
      <dd>
        if @sold.average_price() is some(price) { {words.money(price)} } else { "–" }
      </dd>
    </div>
    <div><dt>"Waste"</dt><dd>"{words.tape(@lengths.waste)} m"</dd></div>
  </dl>
}
