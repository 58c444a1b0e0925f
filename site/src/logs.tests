import ./fixtures { cone, pole, small_mill }
import ./mill { LogLength }

test "volume is Smalian's, to the nearest liter" {
  // π/4 × (0.40² + 0.30²)/2 × 5 is 0.49087 m³.
  expect smalian(400, 300, 500) == 491
  expect smalian(357, 357, 300) == 300
  expect smalian(3000, 3000, 2500) == 176_715
}

test "volume is within rounding of the mean of the ends' areas times the length" (
  large: Diameter,
  small: Diameter,
  length: LogLength,
) {
  areas = [large, small].map(it => 3.141592653589793 * (F64(it) / 2000.0).pow(2.0))
  exact = (areas[0] + areas[1]) / 2.0 * F64(length) * 10.0

  // The code has π/8 to six places, which is out by up to 0.04 liters on the largest log.
  expect (F64(smalian(large, small, length)) - exact).abs() <= 0.54
}

test "a log is paid for to the nearest cent" {
  expect payment(491, 87_50) == 42_96
  expect payment(5, 1_00) == 1 and payment(4, 1_00) == 0
}

test "a log's value is what the mill pays less the handling, even if that's a loss" {
  mill = Mill { ..small_mill(), handling: 7_25 }
  values = [0, 1].map(grade => log_at(mill, pole(300), 0, grade, 0)?.value(mill, pole(300)))
  expect values == [some(22_75), some(-1_25)]
}

test "trim takes up wood but isn't paid for" {
  mill = Mill { ..small_mill(), trim: 10 }
  expect log_at(mill, pole(309), 0, 0, 0) is none
  log = log_at(mill, pole(310), 0, 0, 0) else panic("it just fits")
  expect log.end == 310 and log.value(mill, pole(310)) == 30_00
}

test "a log may touch a forbidden defect, but not include a centimeter of it" {
  profile = pole(1000, defects: [Defect { flaw: :crook, from: 300, to: 400 }])
  expect [0, 1, 399, 400].map(start => log_at(small_mill(), profile, start, 0, 0) is not none)
    == [true, false, false, true]
  expect log_at(small_mill(), profile, 250, 1, 0) is not none
}

test "it's the small end that has to reach the class" {
  profile = Profile(cone(1000, 300, 100))
  expect log_at(small_mill(), profile, 200, 0, 0) is not none
  expect log_at(small_mill(), profile, 201, 0, 0) is none
}
