// The shapes that a stem is drawn with. Across, a unit is a centimeter. Up and down, the picture
// is 100 units high, with the stem's middle at 50.
import ./stem { Defect, Profile }
import ./units { Diameter, Position }

// The longest and thickest stems that are drawn together, so that all share one scale.
pub data Scale { length: Position, diameter: Diameter }

pub fn Scale.fitting(profiles: [Profile]) -> Scale {
  Scale {
    length: profiles.map(profile => profile.length()).max() else 100,
    diameter: profiles.map(profile => profile.diameters[0]).max() else 100,
  }
}

// A distance, as a percentage of the picture's width.
pub fn Scale.across(self, centimeters: Int) -> F64 {
  (F64(centimeters) * 10_000.0 / F64(@length)).round() / 100.0
}

// The round numbers of meters to mark on a ruler.
pub fn Scale.ticks(self) -> List<Int> {
  step = [1, 2, 5, 10].first_where(meters => @length <= meters * 1400) else 20
  List.filled_by(@length / (step * 100) + 1, i => i * step)
}

// The outline of the wood from `start` to `end`.
pub fn wood(profile: Profile, scale: Scale, start: Position, end: Position) -> Text {
  band(profile, scale, start, end, _ => 1.0)
}

// Rot is drawn as a ragged dark heart, which is open where it reaches the butt.
pub fn rotten_heart(profile: Profile, scale: Scale, rot: Defect) -> Text {
  band(profile, scale, rot.from, rot.to, at => {
    along = share_along(rot, at)
    fullness = if rot.from == 0 { 1.0 - along * along } else { 4.0 * along * (1.0 - along) }
    fullness.sqrt() * (0.66 + 0.08 * (F64(at) / 7.0).sin())
  })
}

// A polygon round the stem's middle line. `fullness` is its share of the stem's thickness.
fn band(
  profile: Profile,
  scale: Scale,
  start: Position,
  end: Position,
  fullness: fn(Position) -> F64,
) -> Text {
  var upper = List<Text>(), lower = List<Text>()
  for step in 0..=(end - start).ceil_div(15) {
    at: Position = min(start + step * 15, end)
    radius = 40.0 * fullness(at) * F64(profile.diameters[at]) / F64(scale.diameter)
    middle = 50.0 - bend(profile, at)
    upper.push("{at},{(middle - radius).to_fixed(1)}")
    lower.push("{at},{(middle + radius).to_fixed(1)}")
  }

  (upper + lower.reversed()).join(" ")
}

// A crook lifts the stem's middle line in a hump.
fn bend(profile: Profile, at: Position) -> F64 {
  crook = profile.stem.defects.first_where(it => it.flaw == :crook and it.from <= at <= it.to)
    else return 0.0
  5.0 - 5.0 * (share_along(crook, at) * 6.2832).cos()
}

fn share_along(defect: Defect, at: Position) -> F64 {
  F64(at - defect.from) / F64(defect.to - defect.from)
}
