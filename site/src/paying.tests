import ./fixtures { small_mill }
import ./mill { Grade }
import ./units { Handling }

// The least paying size in each class, of a 5 m log at $20. With no taper it fetches $4.90 at
// 25 cm, $5.10 at 25.5 cm and $5.30 at 26 cm.
fn leasts(classes: List<Diameter>, handling: Handling) -> List<Diameter?> {
  var mill = Mill { ..small_mill(), handling }
  mill.grades = [
    Grade { ..mill.grades[0], lengths: [500], classes, prices: classes.map(_ => [20_00]) },
  ]

  mill.cells_of(0).map(cell => least_paying(mill, cell))
}

test "a size that has to rise goes to a whole centimeter, even from a class that starts between" {
  expect leasts([each(200, 203, 249, 251)], 5_00) == [some(260)]
}

test "a class that pays from its start keeps it, and one that ends too soon has no sizes" {
  expect leasts([200, 255], 5_00) == [none, some(255)]
  expect leasts([200, 260], 5_00) == [none, some(260)]
}

test "a size that just breaks even is a paying size" {
  expect leasts([200], 4_90) == [some(250)] and leasts([200], 4_91) == [some(260)]
}

test "with no handling cost, even a size that fetches nothing is a paying size" {
  expect leasts([1, 3000], 0) == [some(1), some(3000)]
}
