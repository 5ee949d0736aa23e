import ./notation { crossings_of }

test "crossings share a column unless they share a row" {
  expect columns(crossings_of("0v 1v 3v 0^ 2^")) == [0, 1, 0, 2, 2]
  expect column_count(crossings_of("0v 1v 3v")) == 2 and column_count([]) == 0
}
