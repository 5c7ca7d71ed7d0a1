// Divides transfer fares and travel passes among bus, metro and cable car operators.
//
// Give a Clearinghouse the agreement, routes and fares, add the taps, pass sales and cards' classes
// in any order, and then call `settle`.

pub module

import ./src/agreement
import ./src/classes
import ./src/clearinghouse
import ./src/counts
import ./src/ids
import ./src/money
import ./src/network
import ./src/passes
import ./src/payments
import ./src/problem
import ./src/repeats
import ./src/report
import ./src/sharing
import ./src/statement
import ./src/track

pub type Clearinghouse = clearinghouse.Clearinghouse

// What the planners supply
pub type Agreement = agreement.Agreement
pub type Operator = agreement.Operator
pub type Period = agreement.Period
pub type Route = network.Route
pub type Fare = network.Fare
pub type Pass = passes.Pass
pub type CardClass = classes.CardClass
pub type Tap = clearinghouse.Tap
pub type Direction = repeats.Direction

// The values in those. Check one that comes from outside with `of`, as in `Id.of(text)`.
pub type Name = ids.Name
pub type Id = ids.Id
pub type FareClass = ids.FareClass
pub type Pesos = money.Pesos
pub type Amount = money.Amount
pub type Percent = sharing.Percent
pub type Km = track.Km
pub type QuarterHour = agreement.QuarterHour

// What they get back
pub type Settlement = clearinghouse.Settlement
pub type Counts = counts.Counts
pub type ClassLine = classes.ClassLine
pub type Statement = statement.Statement
pub type Line = statement.Line
pub type Reserve = statement.Reserve
pub type Payment = payments.Payment

// Why it may be refused
pub type Problem = problem.Problem
pub type TooLarge = money.TooLarge

// The report that the command prints.
pub fn report_text(settlement: Settlement) -> Text { report.text(settlement) }
