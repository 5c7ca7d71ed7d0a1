part of ledger

proof fn load_is_one_usage(booking: Booking, operator: Int) {
  require booking.lists_operators_once()

  claim if booking.usages.find_where(usage => usage.operator == operator) is some(at) {
    booking.load_of(operator)
      == Load { boardings: booking.usages[at].boardings, meters: booking.usages[at].meters }
  } else {
    booking.load_of(operator).boardings == 0
  }
}
