// How ids and names are matched, and which are refused because they could pass for others.

import json
import server/scenarios { CommandResult }
import ../main {
  Folder, example, example_outcome, example_with_classes, figure, january, reduced_example,
  reduced_outcome, refused,
}

// Each place that takes an id, with the words before and after the reason in its refusal.
table Place           | prefix: Str                           | suffix: Str {
  tap_card            | "taps.csv: card"                      | ", on line 8"
  pass_card           | "passes.csv: card"                    | ", on line 2"
  pass_id             | "passes.csv: id"                      | ", on line 2"
  card_in_class       | "cards.csv: card"                     | ", on line 2"
  class_of_card       | "cards.csv: class"                    | ", on line 2"
  fare_class          | "fares.csv: class"                    | ", on line 8"
  unlisted_fare_class | "fares.csv: class"                    | ", on line 8"
  operator            | `agreement.json: "operators[2].name"` | ""
}

fn Place.holding(self, id: Text) -> Folder {
  match self {
    :tap_card => example.replacing(:taps, "beto", id)
    :pass_card => example.replacing(:passes, "carla", id)
    :pass_id => example.replacing(:passes, "P-1", id)
    :card_in_class => example_with_classes().adding(:cards, "{id},student,{january}")
    :class_of_card => example_with_classes().adding(:cards, "dora,{id},{january}")
    :fare_class => example_with_classes().adding(:fares, "Metro,1.00,1.00,{id}")
    :unlisted_fare_class => example_with_classes().adding(:fares, "Tranvía,1.00,1.00,{id}")
    :operator => example
      .replacing(:agreement, `"Teleférico"`, json.encode(id))
      .replacing(:routes, `"Teleférico"`, json.encode(id))
  }
}

fn Place.refusal(self, reason: Str) -> CommandResult { refused("{@prefix}: {reason}{@suffix}") }

// The id is a new one in each place, so only a pass's card or an operator changes the report.
fn expect_to_be_accepted(id: Text) {
  expect Place.tap_card.holding(id).run() == example_outcome
  expect Place.pass_id.holding(id).run() == example_outcome
  expect Place.fare_class.holding(id).adding(:cards, "{id},{id},{january}").run() == example_outcome
  expect Place.pass_card.holding(id).run().exit_code == 0
  expect Place.operator.holding(id).run().exit_code == 0
}

// Spelling

test "names are matched as they're spelled, and a stop is listed once on a line" with scenarios {
  expect example.replacing(:taps, "Metro", "metro").run()
    == refused(`taps.csv: line 4: there's no route "metro"`)
  expect example.replacing(:taps, "Estadio", "Estadio ").run()
    == refused(`taps.csv: line 4: the route "Metro" has no stop "Estadio "`)
  expect example.replacing(:routes, "Teleférico", "Teleferico").run()
    == refused(`the agreement has no operator "Teleferico"`)
  expect example.replacing(:routes, `"Mercado": 6`, `"Mercado": 6, "Estadio": 9`).run()
    == refused(`routes.json: "[1].lines[0].*, line 4": appears twice`)

  // On another card, the repeated tap is a fare of its own.
  printed = example.replacing(:taps, "ana,2027-01-04T07:00:04", "Ana,2027-01-04T07:00:04").report()
  expect printed.contains("Fares collected        152.00\n")
}

test "an id may have any characters that show" with scenarios {
  expect_to_be_accepted(each("0", "0412 7730 9921", "04:A2:9F/b", "Muñoz", "Jos\u{e9}", "x\u{301}"))
}

test "an operator is reported under its own name, spaces and all" with scenarios {
  expect figure(Place.operator.holding("Cable del Sur").report(), "Cable del Sur", 5) == "42.44"
}

test "an operator can't be named as the reserve or the city is" with scenarios {
  party = each("reserve", "city")
  expect example.replacing(:agreement, "60.00}", "60.00}, \{\"name\": \"({party})\"}").run()
    == refused("the name \"({party})\" is taken by the {party}, so no operator can have it")
}

// Characters that can't be seen

const not_visible = "has a space at one end, or an invisible character"

const unseen_characters: List<Text> = [
  " ",
  "\t",
  "\u{0}",
  "\u{a0}",
  "\u{ad}",
  "\u{200b}",
  "\u{200e}",
  "\u{2800}",
  "\u{3164}",
  "\u{feff}",
]

test "nothing that can't be seen makes another card, sale, class or operator" with scenarios {
  unseen = each(unseen_characters)
  id = each("{unseen}student", "s{unseen}tudent", "student{unseen}")

  // A plain space in the middle does show, and card numbers are often written with some.
  if id == "s tudent" {
    expect_to_be_accepted(id)
  } else {
    place = each(Place.all)
    expect place.holding(id).run() == place.refusal(not_visible)
  }
}

test "a blank after a known id makes no second fare, class, reserve or Metro" with scenarios {
  blank = each(" ", "\u{200b}", "\u{2800}")
  expect example.replacing(:taps, "ana,2027-01-04T07:00:04", "ana{blank},2027-01-04T07:00:04").run()
    == refused("taps.csv: card: {not_visible}, on line 3")
  expect reduced_example.replacing(:cards, "beto", "beto{blank}").run()
    == refused("cards.csv: card: {not_visible}, on line 3")
  expect reduced_example.replacing(:fares, "1.50,student", "1.50,student{blank}").run()
    == refused("fares.csv: class: {not_visible}, on line 6")
  for name in ["(reserve)", "Metro"] {
    expect Place.operator.holding("{name}{blank}").run() == Place.operator.refusal(not_visible)
  }
}

test "a class that's all spaces is the ordinary fare" with scenarios {
  spaces = each("  ", "\t", "\u{a0}", "\u{2000}", " \u{200b}")
  expect reduced_example.replacing(:fares, "8.00,3.00,", "8.00,3.00,{spaces}").run()
    == reduced_outcome
}

// Accents

const not_composed = "isn't in Unicode's composed form (NFC)"

// Each composed text, and another encoding of it.
const encodings: List<(Text, Text)> = [
  ("Jos\u{e9}", "Jose\u{301}"),
  ("Jos\u{e9}", "Jose\u{341}"),
  ("\u{1ec7}", "\u{ea}\u{323}"),
  ("q\u{323}\u{307}", "q\u{307}\u{323}"),  // These marks stay apart, but have one order.
  ("K-1", "\u{212a}-1"),
  ("\u{d55c}", "\u{1112}\u{1161}\u{11ab}"),
]

test "every id, class and operator is accepted in its composed form alone" with scenarios {
  (composed, other) = each(encodings)
  expect_to_be_accepted(composed)
  for place in Place.all {
    expect place.holding(other).run() == place.refusal(not_composed)
  }
}

test "a repeated tap doesn't earn again under a card that looks the same" with scenarios {
  renamed = example.replacing(:taps, "ana,", "Pe\u{f1}a,")
  expect renamed.run() == example_outcome

  first_tap = ",2027-01-04T07:00:00"
  expect renamed.replacing(:taps, "Pe\u{f1}a{first_tap}", "Pen\u{303}a{first_tap}").run()
    == refused("taps.csv: card: {not_composed}, on line 2")
}

test "a sale doesn't count twice under two spellings of its id" with scenarios {
  sale = "carla,Metro,120.00,2027-01-04T00:00:00-06:00,2027-01-11T00:00:00-06:00\n"
  expect example.replacing(:passes, "P-1,{sale}", "A\u{d1}O-1,{sale}AN\u{303}O-1,{sale}").run()
    == refused("passes.csv: id: {not_composed}, on line 3")
}
