import ./fixtures { pole, small_mill }
import ./mill { Cell }
import ./stem { Profile }
import ./tickets { cut_stem }

fn is_cut_alike(a: Mill, b: Mill, profile: Profile) -> Bool {
  marks_of(cut_stem(a, profile), a, b) == marks_of(cut_stem(b, profile), b, b)
}

test "a new price isn't a new way of cutting" {
  var mill = small_mill()
  mill.set_price(Cell { grade: 0, row: 0, column: 0 }, 101_00)
  expect is_cut_alike(small_mill(), mill, pole(620))
  mill.set_price(Cell { grade: 0, row: 0, column: 1 }, 200_00)
  expect not is_cut_alike(small_mill(), mill, pole(620))
}

test "the same cuts sold as another grade are a new way of cutting" {
  var mill = small_mill()
  mill.grades[1].lengths[0] = 300
  before = copy mill
  mill.set_price(Cell { grade: 1, row: 0, column: 0 }, 200_00)
  expect not is_cut_alike(before, mill, pole(300))
}
