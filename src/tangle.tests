import ./notation { crossings_of }

test "a line is followed through its crossings" {
  crossings = crossings_of("0v 1^")
  expect [0, 1, 2, 3].map(row => line_ending_in(crossings, Row(row))) == [1, 2, 0, 3]
}
