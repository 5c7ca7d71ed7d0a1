// The classes of riders, such as students, that cards are in for a time.

import csv
import ./ids { Id }
import ./money { Amount }

// The card is in the class from `valid_from`, up to but not including `valid_until`.
pub data CardClass { card: Id, class: Id, valid_from: Moment, valid_until: Moment }
  where valid_from < valid_until, "valid_until has to be later than valid_from"

pub CardClass is csv.Csv

// Together, they would put one card in two different classes at some instant.
pub spec fn clash(a: CardClass, b: CardClass) -> Bool {
  a.class != b.class and max(a.valid_from, b.valid_from) < min(a.valid_until, b.valid_until)
}

pub fn CardClass.clashes_with(self, other: CardClass) -> Bool {
  claim result == clash(self, other)

  @valid_from < other.valid_until and other.valid_from < @valid_until and @class != other.class
}

// The row, of one card's, that gives its class at this instant. Any others that do agree with it.
pub fn in_force(rows: [CardClass], moment: Moment) -> read CardClass? {
  claim every row in rows {
    if row.valid_from <= moment < row.valid_until {
      result is some(found) and (found.class == row.class or clash(found, row))
    }
  }

  rows.first_where(row => row.valid_from <= moment < row.valid_until)
}

// One class's boardings that paid less than the ordinary price, and how much less.
pub data ClassLine { name: Text, boardings: Size = 0, discounts: Amount = 0 }
