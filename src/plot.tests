import ./analysis { Setup }
import ./record { Record }
import ./signals { Sine, signal }

test "a narrow tone keeps its height, in just one column" {
  var power = List.filled(2049, 1.0)
  power[1000] = 50.0
  columns = column_powers(power, 4096)
  expect columns[31] == 50.0 and columns.count(value => value == 1.0) == last_column
}

test "a short segment's bins are spread over all of the columns" {
  columns = column_powers(List.filled_by(9, bin => F64(bin)), each(16, 17))
  expect columns.size == last_column + 1 and columns[0] == 0.0 and columns[last_column] == 8.0
  for i in 1..columns.size { expect 0.0 <= columns[i] - columns[i - 1] <= 1.0 }
}

test "bars reach the nearest row" {
  expect bars([-3.2, -0.4, -1.6, -3.0]) == "    0 | #\n   -1 | #\n   -2 | ##\n   -3 |####\n"
}

test "any range of levels fits the plot" {
  expect bars([1.0, each(1.0, -15.0, -16.0, -160.0, -900.0, -F64.infinity())]).lines().size
    <= max_rows
}

// The marks under the plot of a tone at this many cycles, with these of its harmonics.
fn marks_of(cycles: F64, orders: [Int]) -> List<Text> {
  sines = orders.map(order => Sine { cycles: F64(order) * cycles, amplitude: 1.0 / F64(order) })
  setup = Setup { length: 4096, overlap: 0, highest_order: 10 }
  found = setup.analyze(Record { samples: signal(4096, sines, noise: 1e-3) })
  marks(found).words().map(word => "{word}")
}

test "a harmonic with a peak is marked by its order, or by h past 9" {
  expect marks_of(0.03125, [1, 2, 9, 10]) == ["T", "2", "9", "h"]
}

test "of two harmonics in one column, the lower is marked" {
  // The third folds back to 10 bins from the second.
  expect marks_of(0.2005, [1, 2, 3]) == ["T", "2"]
}
