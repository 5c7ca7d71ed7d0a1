// Books one card's fares, passes and discounts.

part of clearinghouse

fn Clearinghouse.settle_card(
  self,
  card: Card,
  edit ledger: Ledger,
  edit discounts: Ledger,
  edit counts: Counts,
  edit by_class: [ClassLine],
) {
  claim if succeeds {
    @has_booked(@transactions_on(card, :paid), old ledger, ledger)
  }

  claim if succeeds {
    @has_booked(@transactions_on(card, :discounts), old discounts, discounts)
  }

  services = @network.services
  counted = repeats.without_repeats(card.touches, @agreement.repeat_window())
  counts.taps += card.touches.size
  counts.repeated_taps += card.touches.size - counted.size

  touches = journeys.without_needless_exits(counted, services)
  rides = journeys.rides_of(touches, services, @agreement)
  counts.stray_exits += journeys.count_stray_exits(touches, @agreement)

  assigned = passes.assign(rides, card.passes)
  pass_ends = card.passes.map(pass => pass.valid_until)
  paid_for = journeys.link(assigned.by_fare, @agreement, pass_ends)
  for at, journey in paid_for {
    invariant @has_booked(
      transactions.fares_in_period(paid_for[..at], card.classes, @agreement),
      old ledger,
      ledger,
    )

    if not @agreement.settles_journey(journey.start()) {
      counts.other_journeys += 1
      continue
    }

    spec so_far = ledger
    spec bought = Transaction.fare(journey, card.classes)
    @book(bookings.for_fare(journey, services, card.classes), edit ledger, proof_only(bought))
    spec earlier = transactions.fares_in_period(paid_for[..at], card.classes, @agreement)
    proof bookings_add_up(self, earlier, [bought], old ledger, so_far, ledger)
    counts.add_journey(journey)
  }

  @book_discounts(paid_for, card.classes, edit discounts, edit by_class)

  spec with_fares = ledger
  prove @has_booked(
    transactions.fares_in_period(paid_for, card.classes, @agreement),
    old ledger,
    with_fares,
  )
  for at, pass in card.passes {
    invariant @has_booked(
      range_list(0, at).flat_map(
        done => transactions.pass_in_period(done, rides, card.passes, @agreement, @network)
      ),
      with_fares,
      ledger,
    )

    if not @agreement.settles_pass(pass.valid_until) {
      counts.other_passes += 1
      continue
    }

    seller = @network.operator_number(pass.seller) catch _ { panic("add_pass checked the seller") }
    taken = journeys.link(assigned.by_pass[at], @agreement)
    sale = Posting { operator: seller, amount: pass.price }
    spec so_far = ledger
    @book(
      bookings.for_pass(sale, taken, services),
      edit ledger,
      proof_only(Transaction.pass(sale, taken)),
    )
    spec earlier = range_list(0, at)
      .flat_map(done => transactions.pass_in_period(done, rides, card.passes, @agreement, @network))
    proof bookings_add_up(
      self,
      earlier,
      [Transaction.pass(sale, taken)],
      with_fares,
      so_far,
      ledger,
    )
    counts.add_pass(taken)
  }

  spec fares = transactions.fares_in_period(paid_for, card.classes, @agreement)
  spec sales = transactions.passes_bought(rides, card.passes, @agreement, @network)
  prove @transactions_on(card, :paid) == fares + sales
  proof bookings_add_up(self, fares, sales, old ledger, with_fares, ledger)
}

// `paid_for` are the journeys of one card that no pass pays for, and `rows` are its classes.
fn Clearinghouse.book_discounts(
  self,
  paid_for: [Journey],
  rows: List<CardClass>,
  edit discounts: Ledger,
  edit by_class: [ClassLine],
) {
  claim if succeeds {
    @has_booked(
      transactions.discounts_in_period(paid_for, rows, @agreement, @network.services),
      old discounts,
      discounts,
    )
  }

  services = @network.services
  for at, journey in paid_for {
    invariant @has_booked(
      transactions.discounts_in_period(paid_for[..at], rows, @agreement, services),
      old discounts,
      discounts,
    )

    if not @agreement.settles_journey(journey.start()) { continue }
    if not bookings.has_discount(journey, services, rows) { continue }

    spec so_far = discounts
    spec given = Transaction.discount(journey, rows)
    booking = bookings.for_discount(journey, services, rows)
    @book(booking, edit discounts, proof_only(given))
    spec earlier = transactions.discounts_in_period(paid_for[..at], rows, @agreement, services)
    proof bookings_add_up(self, earlier, [given], old discounts, so_far, discounts)
    add_to_classes(edit by_class, journey, booking.postings, rows)
  }
}

// `transaction` is the fare, discount or pass that the booking is for.
fn Clearinghouse.book(
  self,
  booking: Booking,
  edit ledger: Ledger,
  transaction: ProofOnly<Transaction>,
) {
  proved require transaction.booking(@network.services) == booking
  proved require booking.lists_operators_once()
  proved require booking.postings == transaction.postings(@network.services)
  proved require bookings.credits_the_carriers(booking, transaction.journeys(), @network.services)

  claim if succeeds { @has_booked([transaction], old ledger, ledger) }

  ledger.book(booking, @agreement.boarding_percent)

  // Without these steps, the claim takes a long search.
  prove transaction.is_divided_fairly(@network, @agreement.boarding_percent)
  prove every figure: Figure {
    @total(figure, [transaction])
      == transaction.adds_to(figure, @network, @agreement.boarding_percent)
  }
}

// `discounts` has one for each of the journey's rides.
fn add_to_classes(
  edit lines: [ClassLine],
  journey: Journey,
  discounts: [Posting],
  rows: [CardClass],
) {
  for at, ride in journey.rides {
    if discounts[at].amount == 0 { continue }
    row = classes.in_force(rows, ride.at) else panic("only a class has a discount")
    edit line = lines.first_where(line => line.name == row.class)
      else panic("add_card_class checked the class")
    line.boardings += 1
    line.discounts += discounts[at].amount
  }
}
