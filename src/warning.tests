import ./city { house_with, largest_amount, one_day, pass, settled, tap_in, tap_out }

fn warning_for(taps: [Tap], sales: [Pass]) -> Amount? {
  settled(taps, sales, agreement: between(0, one_day)).doubtful_passes
}

test "a tap of any card or kind, up to 24 hours after a pass begins, spares it the warning" {
  sales = [pass("p", 30.00, -2 * one_day, 10)]
  first = each(
    tap_in(-one_day, "bus", card: "beto"),
    tap_out(-one_day, "bus", ""),
    tap_out(-one_day, "metro", "A"),
  )
  expect warning_for(commute() + [first], sales) is none
  expect warning_for(commute() + [first.later(1us)], sales) == 30.00
}

test "the warning adds up just the period's doubtful passes, even if they're free" {
  others: List<Pass> = [pass("recent", 4.00, -10, 10), pass("ended", 8.00, -2 * one_day, 0)]
  doubtful = [pass("a", 1.00, -2 * one_day, 10), pass("b", 2.00, -3 * one_day, one_day)]
  expect warning_for(commute(), others) is none
  expect warning_for(commute(), others + doubtful + doubtful) == 3.00
  expect warning_for(commute(), others + [Pass { ..doubtful[0], price: 0 }]) == 0
}

test "doubtful passes that can't be added up are refused" {
  expect warning_for([], [pass("a", largest_amount, 0, 10)]) == largest_amount

  sales = [pass("a", largest_amount, 0, 10), pass("b", 0.01, 0, 10)]
  expect warning_for([], sales) fails TooLarge {}

  // That doesn't rely on their having been booked first.
  expect house_with([], sales, agreement: between(0, one_day)).doubtful_passes() fails TooLarge {}
}
