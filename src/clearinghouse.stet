// The library's entry point. Give a Clearinghouse the agreement, routes and fares, add the taps,
// pass sales and cards' classes in any order, and then call `settle`.

part exit_laws, repeat_laws, proofs/clearinghouse

import csv
import ./agreement { Agreement, city_name, reserve_name }
import ./bookings
import ./classes { CardClass, ClassLine, clash }
import ./ids { Id, Name }
import ./journeys { Journey }
import ./ledger { Booking, Ledger, Posting }
import ./money { Amount, TooLarge }
import ./network { Fare, Network, Route, Service, are_consistent }
import ./passes { Pass }
import ./problem { Problem }
import ./transactions { Figure, LedgerKind, Transaction }
import ./repeats { Direction, Touch }
import ./statement { Statement }
import ./travel

// `stop` is only read on a route where riders tap out.
pub data Tap { card: Id, time: Moment, route: Name, stop: Text, direction: Direction }

pub Tap is csv.Csv

pub data Counts {
  taps: Size = 0,
  repeated_taps: Size = 0,
  stray_exits: Size = 0,  // These ended no ride.
  journeys: Size = 0,
  incomplete_journeys: Size = 0,
  passes: Size = 0,
  unused_passes: Size = 0,

  // These belong to other periods. The journeys on those passes aren't counted at all.
  other_journeys: Size = 0,
  other_passes: Size = 0,
}

pub data Settlement {
  statement: Statement,
  counts: Counts,

  // Those that had a discount, in the order in which the fares first name them.
  classes: List<ClassLine> = [],

  // A warning that taps may be missing: the total price of the period's passes that began more than
  // 24 hours before the earliest tap. It's none if there are no such passes, or no period is set.
  doubtful_passes: Amount? = none,
}

pub type Clearinghouse {
  agreement: Agreement,
  network: Network,
  cards: Map<Text, Card> = Map(),
  passes_by_id: Map<Text, Pass> = Map(),
}
  claim @network.numbers_operators(@agreement.operators)
  claim every operator in @agreement.operators {
    operator.name != reserve_name and operator.name != city_name
  }
  claim @agreement.covers_advances()

  // Every tap can be priced and measured.
  claim every _, card in @cards {
    every touch in card.touches { @network.has_place(touch.route, touch.stop) }
  }

  // Each pass that was sold is on its own card, once, and was sold by one of the operators.
  claim every id, pass in @passes_by_id {
    pass.id == id and card_named(@cards, pass.card).passes.has(pass)
  }
  claim every name, card in @cards {
    every at, pass in card.passes {
      pass.card == name
        and @passes_by_id.get(pass.id) == pass
        and @network.find_operator(pass.seller) is not none
        and every earlier in 0..at { card.passes[earlier].id != pass.id }
    }
  }

  // No card is in two different classes at one instant.
  claim every _, card in @cards {
    every row in card.classes, other in card.classes { not clash(row, other) }
  }

data Card { touches: List<Touch> = [], passes: List<Pass> = [], classes: List<CardClass> = [] }

spec fn card_named(cards: Map<Text, Card>, name: Str) -> Card { cards.get(name) else Card {} }

pub fn Clearinghouse.new(take agreement: Agreement, routes: [Route], fares: [Fare]) -> Clearinghouse
    fails Problem {
  claim succeeds
    == (are_consistent(agreement.operators, routes, fares) and agreement.covers_advances())
  claim if succeeds {
    result.agreement == agreement
      and identical(result.network, Network.new(agreement.operators, routes, fares))
      and result.cards.is_empty()
  }

  network = Network.new(agreement.operators, routes, fares)
  if not agreement.covers_advances() { fail Problem.advances_above_reserve }
  Clearinghouse { agreement, network }
}

// Whether any listed route has a fare for a class.
pub fn Clearinghouse.has_reduced_fares(self) -> Bool { not @network.classes.is_empty() }

// This is none if the network doesn't have the tap's route or stop.
spec fn Tap.touch(self, network: Network) -> Touch? {
  route = try network.find_route(@route)
  service = try network.services.get(route)
  stop: Size = if service.measure is :along(track) { try track.find_stop(@stop) } else { 0 }
  Touch { at: @time, direction: @direction, route, stop }
}

spec fn Clearinghouse.has_terms_of(self, other: Clearinghouse) -> Bool {
  @agreement == other.agreement and identical(@network, other.network)
}

pub fn Clearinghouse.add_tap(edit self, tap: Tap) fails Problem {
  // Only a tap at an unknown place is refused, and that changes nothing.
  claim fails == (tap.touch(old @network) is none)
  claim if fails { identical(self, old self) } else { @has_terms_of(old self) }

  // Any other is added to its own card.
  claim if tap.touch(old @network) is some(touch) {
    every name: Text {
      card_named(@cards, name).touches
          == card_named(old @cards, name).touches + (if name == tap.card { [touch] } else { [] })
        and card_named(@cards, name).passes == card_named(old @cards, name).passes
        and card_named(@cards, name).classes == card_named(old @cards, name).classes
    }
  }

  route = @network.route_number(tap.route)
  stop = match @network.services[route].measure {
    :typical(_) => 0
    :along(track) => track.find_stop(tap.stop) else fail Problem.unknown_stop(tap.route, tap.stop)
  }

  edit card = @cards.get_or_insert(tap.card, Card {})
  card.touches.push(Touch { at: tap.time, direction: tap.direction, route, stop })
}

pub fn Clearinghouse.add_pass(edit self, pass: Pass) fails Problem {
  spec same_id = (old @passes_by_id).get(pass.id)

  // Only an unknown seller, or another pass with its id, has a sale refused.
  claim fails
    == (@network.find_operator(pass.seller) is none or (same_id is some(other) and other != pass))

  // A sale that's refused or reported again changes nothing. A new one is added to its own card.
  claim if fails or same_id == pass {
    identical(self, old self)
  } else {
    @has_terms_of(old self) and every name: Text {
      card_named(@cards, name).passes
          == card_named(old @cards, name).passes + (if name == pass.card { [pass] } else { [] })
        and card_named(@cards, name).touches == card_named(old @cards, name).touches
        and card_named(@cards, name).classes == card_named(old @cards, name).classes
    }
  }

  _ = @network.operator_number(pass.seller)
  if @passes_by_id.get(pass.id) is some(known) {
    if known != pass { fail Problem.two_passes(pass.id) }
    return
  }

  @passes_by_id[pass.id] = pass
  @cards.get_or_insert(pass.card, Card {}).passes.push(pass)
}

pub fn Clearinghouse.add_card_class(edit self, row: CardClass) fails Problem {
  // Only an unknown class, or a second one at some instant, is refused, and that changes nothing.
  claim fails
    == (not @network.classes.has(row.class)
      or any other in card_named(old @cards, row.card).classes { clash(row, other) })
  claim if fails { identical(self, old self) } else { @has_terms_of(old self) }

  // Any other is added to its own card.
  claim if succeeds {
    every name: Text {
      card_named(@cards, name).classes
          == card_named(old @cards, name).classes + (if name == row.card { [row] } else { [] })
        and card_named(@cards, name).touches == card_named(old @cards, name).touches
        and card_named(@cards, name).passes == card_named(old @cards, name).passes
    }
  }

  if not @network.classes.has(row.class) { fail Problem.unknown_class(row.class) }
  if @cards.get(row.card) is some(card)
      and card.classes.first_where(other => row.clashes_with(other)) is some(rival) {
    fail Problem.two_classes(row.card, rival.class, row.class)
  }

  @cards.get_or_insert(row.card, Card {}).classes.push(row)
}

// Every fare and pass of the period, or every discount, on every card. Repeated taps and needless
// exits have no part in them.
spec fn Clearinghouse.transactions(self, kind: LedgerKind) -> [Transaction] {
  @cards.entry_list().flat_map(entry => @transactions_on(entry.value, kind))
}

spec fn Clearinghouse.transactions_on(self, card: Card, kind: LedgerKind) -> [Transaction] {
  counted = repeats.originals(card.touches, 1s * @agreement.repeat_seconds)
  touches = travel.needed(counted, @network.services)
  rides = travel.rides_in(touches, @network.services, @agreement)
  paid_for = transactions.paid_journeys(rides, card.passes, @agreement)
  match kind {
    :paid => transactions.fares_in_period(paid_for, card.classes, @agreement)
      + transactions.passes_bought(rides, card.passes, @agreement, @network)
    :discounts =>
      transactions.discounts_in_period(paid_for, card.classes, @agreement, @network.services)
  }
}

spec fn Clearinghouse.total(self, figure: Figure, booked: [Transaction]) -> Int {
  booked.sum(transaction => transaction.adds_to(figure, @network, @agreement.boarding_percent))
}

spec fn Clearinghouse.has_totals(self, ledger: Ledger, kind: LedgerKind) -> Bool {
  ledger.accounts.size == @agreement.operators.size and every figure: Figure {
    if figure.in_ledger(ledger) is some(amount) { amount == @total(figure, @transactions(kind)) }
  }
}

spec fn Clearinghouse.divides_fairly(self, booked: [Transaction]) -> Bool {
  every transaction in booked {
    transaction.is_divided_fairly(@network, @agreement.boarding_percent)
  }
}

// The pass is settled in a period, and no tap was supplied from its first 24 hours or before them.
spec fn Clearinghouse.is_doubtful(self, pass: Pass) -> Bool {
  period = @agreement.period else return false
  period.from < pass.valid_until <= period.until and every _, card in @cards {
    every touch in card.touches { touch.at - pass.valid_from > 24h }
  }
}

spec fn Clearinghouse.is_right_warning(self, warning: Amount?, sales: [Pass]) -> Bool {
  doubtful = sales.filter(pass => @is_doubtful(pass))
  worth = warning else return doubtful.size == 0
  doubtful.size > 0 and worth.units == doubtful.sum(pass => pass.price.units)
}

pub fn Clearinghouse.settle(self) -> Settlement fails TooLarge {
  spec bought = @transactions(:paid)
  spec discounted = @transactions(:discounts)

  // The fares collected are just those of the taps and passes that were supplied, and the subsidy.
  claim if succeeds {
    result.statement.collected.units == @total(:total, bought) + result.statement.subsidy.units
  }

  // The city pays all the discounts or exactly its limit, whichever is less.
  claim if succeeds {
    result.statement.subsidy.units
      == min(@total(:total, discounted), @agreement.subsidy_limit.units)
  }

  // A fare or a pass is booked to the operator that took it, and shared among those that carried
  // the rider.
  claim if succeeds {
    every at, line in result.statement.lines {
      line.name == @agreement.operators[at].name
        and line.collected.units == @total(:posted_to(at), bought)
        and line.earned.units == @total(:share_of(at), bought) + line.subsidy.units
    }
  }

  claim if succeeds {
    result.statement.reserve.added.units
      == @total(:to_reserve, bought) + result.statement.reserve.subsidy.units
  }

  // Each discount is divided in the same way.
  claim if succeeds {
    result.statement.discounts.units == @total(:total, discounted)
      and result.statement.reserve.discounts.units == @total(:to_reserve, discounted)
      and every at, line in result.statement.lines {
        line.discounts.units == @total(:share_of(at), discounted)
      }
  }

  claim if succeeds { @divides_fairly(bought) and @divides_fairly(discounted) }

  // Nothing else has a say in the subsidies, the top-ups or the payments.
  claim if succeeds {
    any paid: Ledger, given: Ledger {
      @has_totals(paid, :paid)
        and @has_totals(given, :discounts)
        and statement.close(paid, given, @agreement) returns closed
        and closed == result.statement
    }
  }

  // The statement's own claims hold for the agreement's reserve, minimums and advances.
  claim if succeeds {
    result.statement.reserve.opening == @agreement.opening_reserve
      and result.statement.lines.size == @agreement.operators.size
      and every at, line in result.statement.lines {
        line.minimum == @agreement.operators[at].minimum
          and line.advance == @agreement.operators[at].advance
      }
  }

  // The caller is warned of just the doubtful passes, with each sale counted once.
  claim if succeeds {
    @is_right_warning(result.doubtful_passes, @passes_by_id.values())
  }

  var ledger = Ledger.new(@agreement.operators.size), counts = Counts {}
  var discounts = Ledger.new(@agreement.operators.size)
  var by_class = @network.classes.map(name => ClassLine { name })
  spec empty = ledger
  spec no_discounts = discounts
  spec var done = 0
  for _, card in @cards {
    invariant 0 <= done <= @cards.size and _rest.entry_list() == @cards.entry_list()[done..]
    invariant @has_booked(@transactions_before(done, :paid), empty, ledger)
    invariant @has_booked(@transactions_before(done, :discounts), no_discounts, discounts)

    spec so_far = ledger
    spec discounts_so_far = discounts
    @settle_card(card, edit ledger, edit discounts, edit counts, edit by_class)
    proof bookings_add_up(
      self,
      @transactions_before(done, :paid),
      @transactions_on(card, :paid),
      empty,
      so_far,
      ledger,
    )
    proof bookings_add_up(
      self,
      @transactions_before(done, :discounts),
      @transactions_on(card, :discounts),
      no_discounts,
      discounts_so_far,
      discounts,
    )
    spec done += 1
  }

  prove @has_totals(ledger, :paid)
  prove @has_totals(discounts, :discounts)
  Settlement {
    statement: statement.close(ledger, discounts, @agreement),
    counts,
    classes: by_class.filter(line => line.boardings > 0),
    doubtful_passes: @doubtful_passes(),
  }
}

// Call this once the passes are booked, since that refuses prices that are too large to add up.
fn Clearinghouse.doubtful_passes(self) -> Amount? {
  claim @is_right_warning(result, @passes_by_id.values())

  if @agreement.period is none { return none }
  earliest = @earliest_tap()
  var worth: Amount? = none
  spec var done = 0
  for _, pass in @passes_by_id {
    invariant 0 <= done <= @passes_by_id.size
    invariant _rest.entry_list() == @passes_by_id.entry_list()[done..]
    invariant @is_right_warning(worth, @passes_by_id.values()[..done])

    has_early_tap = earliest is some(first) and first - pass.valid_from <= 24h
    if @agreement.settles_pass(pass.valid_until) and not has_early_tap {
      worth = (worth else 0) + pass.price
    }

    spec done += 1
  }

  worth
}

fn Clearinghouse.earliest_tap(self) -> Moment? {
  claim every _, card in @cards {
    every touch in card.touches { result is some(first) and first <= touch.at }
  }

  claim if result is some(first) {
    any _, card in @cards {
      any touch in card.touches { touch.at == first }
    }
  }

  var earliest: Moment? = none
  for _, card in @cards {
    for touch in card.touches { earliest = min(earliest else touch.at, touch.at) }
  }

  earliest
}

fn Clearinghouse.settle_card(
  self,
  card: Card,
  edit ledger: Ledger,
  edit discounts: Ledger,
  edit counts: Counts,
  edit by_class: [ClassLine],
) {
  claim if succeeds {
    @has_booked(@transactions_on(card, :paid), old ledger, ledger)
  }

  claim if succeeds {
    @has_booked(@transactions_on(card, :discounts), old discounts, discounts)
  }

  services = @network.services
  counted = repeats.without_repeats(card.touches, @agreement.repeat_window())
  counts.taps += card.touches.size
  counts.repeated_taps += card.touches.size - counted.size

  touches = journeys.without_needless_exits(counted, services)
  rides = journeys.rides_of(touches, services, @agreement)
  counts.stray_exits += journeys.count_stray_exits(touches, @agreement)

  assigned = passes.assign(rides, card.passes)
  pass_ends = card.passes.map(pass => pass.valid_until)
  paid_for = journeys.link(assigned.by_fare, @agreement, pass_ends)
  for at, journey in paid_for {
    invariant @has_booked(
      transactions.fares_in_period(paid_for[..at], card.classes, @agreement),
      old ledger,
      ledger,
    )

    if not @agreement.settles_journey(journey.start()) {
      counts.other_journeys += 1
      continue
    }

    spec so_far = ledger
    spec bought = Transaction.fare(journey, card.classes)
    @book(bookings.for_fare(journey, services, card.classes), edit ledger, proof_only(bought))
    spec earlier = transactions.fares_in_period(paid_for[..at], card.classes, @agreement)
    proof bookings_add_up(self, earlier, [bought], old ledger, so_far, ledger)
    counts.add_journey(journey)
  }

  @book_discounts(paid_for, card.classes, edit discounts, edit by_class)

  spec with_fares = ledger
  prove @has_booked(
    transactions.fares_in_period(paid_for, card.classes, @agreement),
    old ledger,
    with_fares,
  )
  for at, pass in card.passes {
    invariant @has_booked(
      range_list(0, at).flat_map(
        done => transactions.pass_in_period(done, rides, card.passes, @agreement, @network)
      ),
      with_fares,
      ledger,
    )

    if not @agreement.settles_pass(pass.valid_until) {
      counts.other_passes += 1
      continue
    }

    seller = @network.operator_number(pass.seller) catch _ { panic("add_pass checked the seller") }
    taken = journeys.link(assigned.by_pass[at], @agreement)
    sale = Posting { operator: seller, amount: pass.price }
    spec so_far = ledger
    @book(
      bookings.for_pass(sale, taken, services),
      edit ledger,
      proof_only(Transaction.pass(sale, taken)),
    )
    spec earlier = range_list(0, at)
      .flat_map(done => transactions.pass_in_period(done, rides, card.passes, @agreement, @network))
    proof bookings_add_up(
      self,
      earlier,
      [Transaction.pass(sale, taken)],
      with_fares,
      so_far,
      ledger,
    )
    counts.add_pass(taken)
  }

  spec fares = transactions.fares_in_period(paid_for, card.classes, @agreement)
  spec sales = transactions.passes_bought(rides, card.passes, @agreement, @network)
  prove @transactions_on(card, :paid) == fares + sales
  proof bookings_add_up(self, fares, sales, old ledger, with_fares, ledger)
}

// `paid_for` are the journeys of one card that no pass pays for, and `rows` are its classes.
fn Clearinghouse.book_discounts(
  self,
  paid_for: [Journey],
  rows: List<CardClass>,
  edit discounts: Ledger,
  edit by_class: [ClassLine],
) {
  claim if succeeds {
    @has_booked(
      transactions.discounts_in_period(paid_for, rows, @agreement, @network.services),
      old discounts,
      discounts,
    )
  }

  services = @network.services
  for at, journey in paid_for {
    invariant @has_booked(
      transactions.discounts_in_period(paid_for[..at], rows, @agreement, services),
      old discounts,
      discounts,
    )

    if not @agreement.settles_journey(journey.start()) { continue }
    if not bookings.has_discount(journey, services, rows) { continue }

    spec so_far = discounts
    spec given = Transaction.discount(journey, rows)
    booking = bookings.for_discount(journey, services, rows)
    @book(booking, edit discounts, proof_only(given))
    spec earlier = transactions.discounts_in_period(paid_for[..at], rows, @agreement, services)
    proof bookings_add_up(self, earlier, [given], old discounts, so_far, discounts)
    add_to_classes(edit by_class, journey, booking.postings, rows)
  }
}

// `transaction` is the fare, discount or pass that the booking is for.
fn Clearinghouse.book(
  self,
  booking: Booking,
  edit ledger: Ledger,
  transaction: ProofOnly<Transaction>,
) {
  proved require transaction.booking(@network.services) == booking
  proved require booking.lists_operators_once()
  proved require booking.postings == transaction.postings(@network.services)
  proved require bookings.credits_the_carriers(booking, transaction.journeys(), @network.services)

  claim if succeeds { @has_booked([transaction], old ledger, ledger) }

  ledger.book(booking, @agreement.boarding_percent)

  // Without these steps, the claim takes a long search.
  prove transaction.is_divided_fairly(@network, @agreement.boarding_percent)
  prove every figure: Figure {
    @total(figure, [transaction])
      == transaction.adds_to(figure, @network, @agreement.boarding_percent)
  }
}

// `discounts` has one for each of the journey's rides.
fn add_to_classes(
  edit lines: [ClassLine],
  journey: Journey,
  discounts: [Posting],
  rows: [CardClass],
) {
  for at, ride in journey.rides {
    if discounts[at].amount == 0 { continue }
    row = classes.in_force(rows, ride.at) else panic("only a class has a discount")
    edit line = lines.first_where(line => line.name == row.class)
      else panic("add_card_class checked the class")
    line.boardings += 1
    line.discounts += discounts[at].amount
  }
}

fn Counts.add_journey(edit self, journey: Journey) {
  @journeys += 1
  if not journey.is_complete() { @incomplete_journeys += 1 }
}

fn Counts.add_pass(edit self, taken: [Journey]) {
  @passes += 1
  if taken.is_empty() { @unused_passes += 1 }
  for journey in taken { @add_journey(journey) }
}
