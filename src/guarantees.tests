import ./city { largest_amount }

expect shortfall(earned: 70.00, minimum: 100.00) == 30.00
expect shortfall(earned: 170.00, minimum: 100.00) == 0

test "a reserve that's large enough meets every shortfall" {
  expect top_ups([30.00, 0, 10.00], 500.00) == [30.00, 0, 10.00]
  expect top_ups([30.00, 0, 10.00], 40.00) == [30.00, 0, 10.00]
  expect top_ups([], 40.00).is_empty()
}

test "a reserve that's too small meets them all in the same proportion" {
  expect top_ups([30.00, 0, 10.00], 10.00) == [7.50, 0, 2.50]
  expect top_ups([30.00, 0, 10.00], 0) == [0, 0, 0]
  expect top_ups([1.00, 1.00, 1.00], 2.99) == [1.00, 1.00, 0.99]
}

test "shortfalls may add up to more than an amount can hold" {
  expect top_ups([largest_amount, largest_amount], 10.00) == [5.00, 5.00]
}
