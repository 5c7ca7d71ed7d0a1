// Books each card's fares, passes and discounts.

part of clearinghouse

// What the cards that have been booked so far add up to.
data Books { paid: Ledger, discounts: Ledger, counts: Counts, by_class: List<ClassLine> }

fn Clearinghouse.open_books(self) -> Books {
  Books {
    paid: Ledger.new(@agreement.operators.size),
    discounts: Ledger.new(@agreement.operators.size),
    counts: Counts {},
    by_class: @network.classes.map(name => ClassLine { name }),
  }
}

fn Clearinghouse.book_all_cards(self) -> Books {
  claim if succeeds {
    @has_totals(result.paid, :paid) and @has_totals(result.discounts, :discounts)
  }

  claim if succeeds {
    @divides_fairly(@transactions(:paid)) and @divides_fairly(@transactions(:discounts))
  }

  var books = @open_books()
  spec empty = books
  spec var done = 0
  for _, card in @cards {
    invariant 0 <= done <= @cards.size and _rest.entry_list() == @cards.entry_list()[done..]
    invariant @has_booked(@transactions_before(done, :paid), empty.paid, books.paid)
    invariant @has_booked(@transactions_before(done, :discounts), empty.discounts, books.discounts)

    spec so_far = books
    @book_card(card, edit books)
    proof bookings_add_up(
      self,
      @transactions_before(done, :paid),
      @transactions_on(card, :paid),
      empty.paid,
      so_far.paid,
      books.paid,
    )
    proof bookings_add_up(
      self,
      @transactions_before(done, :discounts),
      @transactions_on(card, :discounts),
      empty.discounts,
      so_far.discounts,
      books.discounts,
    )
    spec done += 1
  }

  books
}

fn Clearinghouse.book_card(self, card: Card, edit books: Books) {
  claim if succeeds {
    @has_booked(@transactions_on(card, :paid), old books.paid, books.paid)
  }

  claim if succeeds {
    @has_booked(@transactions_on(card, :discounts), old books.discounts, books.discounts)
  }

  rides = @rides_on(card, edit books.counts)
  assigned = passes.assign(rides, card.passes)
  pass_ends = card.passes.map(pass => pass.valid_until)
  paid_for = journeys.link(assigned.by_fare, @agreement, pass_ends)

  @book_fares(paid_for, card.classes, edit books.paid, edit books.counts)
  spec with_fares = books.paid
  @book_discounts(paid_for, card.classes, edit books.discounts, edit books.by_class)
  @book_passes(card.passes, assigned.by_pass, edit books.paid, edit books.counts, proof_only(rides))

  // What the card paid is its fares, and then its passes.
  spec fares = transactions.fares_in_period(paid_for, card.classes, @agreement)
  spec sales = transactions.passes_bought(rides, card.passes, @agreement, @network)
  proof bookings_add_up(self, fares, sales, old books.paid, with_fares, books.paid)
}

fn Clearinghouse.rides_on(self, card: Card, edit counts: Counts) -> List<Ride> {
  counted = repeats.without_repeats(card.touches, @agreement.repeat_window())
  repeated = card.touches.size - counted.size
  touches = journeys.without_needless_exits(counted, @network.services)
  counts.add_taps(card.touches.size, repeated, journeys.count_stray_exits(touches, @agreement))
  journeys.rides_of(touches, @network.services, @agreement)
}

// `paid_for` are the journeys of one card that no pass pays for, and `rows` are its classes.
fn Clearinghouse.book_fares(
  self,
  paid_for: [Journey],
  rows: List<CardClass>,
  edit paid: Ledger,
  edit counts: Counts,
) {
  claim if succeeds {
    @has_booked(transactions.fares_in_period(paid_for, rows, @agreement), old paid, paid)
  }

  for at, journey in paid_for {
    // The ledger has gained just the fares so far. The next two loops are proved in the same way.
    invariant @has_booked(
      transactions.fares_in_period(paid_for[..at], rows, @agreement),
      old paid,
      paid,
    )

    if not @agreement.settles_journey(journey.start()) {
      counts.other_journeys += 1
      continue
    }

    spec so_far = paid
    spec fare = Transaction.fare(journey, rows)
    @book(bookings.for_fare(journey, @network.services, rows), edit paid, proof_only(fare))
    counts.add_journey(journey)

    spec earlier = transactions.fares_in_period(paid_for[..at], rows, @agreement)
    proof bookings_add_up(self, earlier, [fare], old paid, so_far, paid)
  }
}

fn Clearinghouse.book_discounts(
  self,
  paid_for: [Journey],
  rows: List<CardClass>,
  edit discounts: Ledger,
  edit by_class: [ClassLine],
) {
  claim if succeeds {
    @has_booked(
      transactions.discounts_in_period(paid_for, rows, @agreement, @network.services),
      old discounts,
      discounts,
    )
  }

  services = @network.services
  for at, journey in paid_for {
    invariant @has_booked(
      transactions.discounts_in_period(paid_for[..at], rows, @agreement, services),
      old discounts,
      discounts,
    )

    if not @agreement.settles_journey(journey.start()) { continue }
    if not bookings.has_discount(journey, services, rows) { continue }

    spec so_far = discounts
    spec discount = Transaction.discount(journey, rows)
    booking = bookings.for_discount(journey, services, rows)
    @book(booking, edit discounts, proof_only(discount))
    add_to_classes(edit by_class, journey, booking.postings, rows)

    spec earlier = transactions.discounts_in_period(paid_for[..at], rows, @agreement, services)
    proof bookings_add_up(self, earlier, [discount], old discounts, so_far, discounts)
  }
}

// `by_pass` has those of the card's `rides` that were taken on each of its passes.
fn Clearinghouse.book_passes(
  self,
  held: [Pass],
  by_pass: [List<Ride>],
  edit paid: Ledger,
  edit counts: Counts,
  rides: ProofOnly<[Ride]>,
) {
  proved require rides.size <= travel.max_items
  proved require every at, taken in by_pass { taken == travel.paid_by(at, rides, held) }

  claim if succeeds {
    @has_booked(transactions.passes_bought(rides, held, @agreement, @network), old paid, paid)
  }

  for at, pass in held {
    invariant @has_booked(@passes_before(at, rides, held), old paid, paid)

    if not @agreement.settles_pass(pass.valid_until) {
      counts.other_passes += 1
      continue
    }

    seller = @network.operator_number(pass.seller) catch _ { panic("add_pass checked the seller") }
    taken = journeys.link(by_pass[at], @agreement)
    sale = Posting { operator: seller, amount: pass.price }
    spec so_far = paid
    spec bought = Transaction.pass(sale, taken)
    @book(bookings.for_pass(sale, taken, @network.services), edit paid, proof_only(bought))
    counts.add_pass(taken)

    proof bookings_add_up(self, @passes_before(at, rides, held), [bought], old paid, so_far, paid)
  }
}

// `transaction` is the fare, discount or pass that the booking is for.
fn Clearinghouse.book(
  self,
  booking: Booking,
  edit ledger: Ledger,
  transaction: ProofOnly<Transaction>,
) {
  proved require transaction.booking(@network.services) == booking
  proved require booking.lists_operators_once()
  proved require booking.postings == transaction.postings(@network.services)
  proved require bookings.credits_the_carriers(booking, transaction.journeys(), @network.services)

  claim if succeeds { @has_booked([transaction], old ledger, ledger) }

  ledger.book(booking, @agreement.boarding_percent)

  // Without these steps, the claim takes a long search.
  prove transaction.is_divided_fairly(@network, @agreement.boarding_percent)
  prove every figure: Figure {
    @total(figure, [transaction])
      == transaction.adds_to(figure, @network, @agreement.boarding_percent)
  }
}

// `discounts` has one for each of the journey's rides.
fn add_to_classes(
  edit lines: [ClassLine],
  journey: Journey,
  discounts: [Posting],
  rows: [CardClass],
) {
  for at, ride in journey.rides {
    if discounts[at].amount == 0 { continue }
    row = classes.in_force(rows, ride.at) else panic("only a class has a discount")
    edit line = lines.first_where(line => line.name == row.class)
      else panic("add_card_class checked the class")
    line.boardings += 1
    line.discounts += discounts[at].amount
  }
}
