import ./fixtures { Draw, pole, small_mill }
import ./stem { Defect }

const four_meters = Area { grade: 0, column: 1 }

fn is_cut(mill: Mill, profile: Profile, target: Area, rise: Price) -> Bool {
  best_cuts(raised(mill, target, rise), profile).any(log => is_raised(mill, target, log.cell))
}

test "the rise is what it takes to beat the present cuts by a cent" {
  // Two 3 m logs earn $60. A 4 m log and $6 of pulp beat that once 400 liters earn $54.01.
  expect least_rise(small_mill(), pole(601), four_meters) == 135_02 - 90_00
}

test "two logs together can pay sooner than one" {
  // Three 3 m logs earn $90. Two of 4 m beat that at $112.52, but one of 4 m and one of 3 m
  // would need $135, even with a pulp log.
  expect least_rise(small_mill(), pole(902), four_meters) == 112_52 - 90_00
}

test "a rise has to make up for the handling of each log, before and after" {
  // Three 3 m logs leave $75. Two of 4 m beat that once each fetches $42.51.
  expect least_rise(Mill { ..small_mill(), handling: 5_00 }, pole(902), four_meters)
    == 106_27 - 90_00

  // With nothing worth cutting, 400 liters have to fetch a cent more than their handling.
  expect least_rise(Mill { ..small_mill(), handling: 99_99 }, pole(400), four_meters)
    == 249_99 - 90_00
}

test "no price gets a log from a stem that has no room for it" {
  crooked = pole(700, defects: [Defect { flaw: :crook, from: 340, to: 360 }])
  expect least_rise(small_mill(), crooked, four_meters) is none
}

test "raising a length leaves its blank cells blank, but a blank cell can be raised alone" {
  var mill = small_mill()
  mill.set_price(Cell { grade: 0, row: 0, column: 1 }, 0)
  expect raised(mill, four_meters, 50_00) == mill
  expect least_rise(mill, pole(601), four_meters) is none
  expect least_rise(mill, pole(601), Area { ..four_meters, row: 0 }) == 135_02
}

test "a stem is only beyond any price if a blank cell wouldn't win it either" {
  var mill = small_mill()
  mill.set_price(Cell { grade: 0, row: 0, column: 1 }, 0)
  expect not is_beyond_price(mill, pole(400), four_meters)
  expect is_beyond_price(mill, pole(399), four_meters)
}

test "a price stops at the highest that can be typed" {
  expect raised(small_mill(), four_meters, max_price).grades[0].prices == [[100_00, max_price]]
}

type Bit = Size where it <= 1

test "the log is cut at the rise, and the value never falls on the way" (
  draw: Draw,
  grade: Bit,
  column: Bit,
  row: Bit?,
) {
  (mill, profile, target) = (draw.mill(), draw.profile(), Area { grade, column, row })
  rise = least_rise(mill, profile, target) else {
    expect not is_cut(mill, profile, target, max_price)
    return
  }

  expect is_cut(mill, profile, target, rise)

  values = [0, rise / 2, rise - 1, rise].map(step => {
    higher = raised(mill, target, step)
    total_value(higher, profile, best_cuts(higher, profile))
  })

  expect values[0] == values[1] and values[1] == values[2] and values[2] < values[3]
}
