import ./city { largest_amount }

test "all that's owed is paid if there's enough" {
  expect pro_rata([30.00, 0, 10.00], 500.00) == [30.00, 0, 10.00]
  expect pro_rata([30.00, 0, 10.00], 40.00) == [30.00, 0, 10.00]
  expect pro_rata([], 40.00).is_empty()
}

test "with too little, everyone is paid the same proportion" {
  expect pro_rata([30.00, 0, 10.00], 10.00) == [7.50, 0, 2.50]
  expect pro_rata([30.00, 0, 10.00], 0) == [0, 0, 0]
  expect pro_rata([1.00, 1.00, 1.00], 2.99) == [1.00, 1.00, 0.99]
}

test "what's owed may add up to more than an amount can hold" {
  expect pro_rata([largest_amount, largest_amount], 10.00) == [5.00, 5.00]
}
