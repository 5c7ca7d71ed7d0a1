// The ways in which the planners' data can contradict itself. Each is refused, since a guess would
// move money to the wrong operator.

import ./agreement { city_name }

pub type Problem =
  | operator_listed_twice(Text)
  | name_taken(Text)
  | unknown_operator(Text)
  | route_listed_twice(Text)
  | unknown_route(Text)
  | unknown_stop(route: Text, stop: Text)
  | lines_not_joined(route: Text)
  | no_fare(route: Text)
  | no_ordinary_fare(route: Text)
  | two_fares(route: Text)
  | class_listed_twice(route: Text, class: Text)
  | above_ordinary_fare(route: Text, class: Text)
  | two_passes(id: Text)
  | unknown_class(Text)
  | two_classes(card: Text, class: Text, other: Text)
  | advances_above_reserve

Problem is Shown {
  fn text(self) -> Text {
    match self {
      :operator_listed_twice(name) => "the agreement lists the operator \"{name}\" twice"
      :name_taken(name) => {
        owner = if name == city_name { "city" } else { "reserve" }
        "the name \"{name}\" is taken by the {owner}, so no operator can have it"
      }
      :unknown_operator(name) => "the agreement has no operator \"{name}\""
      :route_listed_twice(route) => "the route \"{route}\" is listed twice"
      :unknown_route(route) => "there's no route \"{route}\""
      :unknown_stop(route, stop) => "the route \"{route}\" has no stop \"{stop}\""
      :lines_not_joined(route) => "the lines of the route \"{route}\" don't all join up"
      :no_fare(route) => "the route \"{route}\" has no fare"
      :no_ordinary_fare(route) => "the route \"{route}\" has no ordinary fare"
      :two_fares(route) => "the route \"{route}\" has two fares"
      :class_listed_twice(route, class) => "the route \"{route}\" has two \"{class}\" fares"
      :above_ordinary_fare(route, class) => {
        "the route \"{route}\" has a \"{class}\" fare that's above its ordinary one"
      }
      :two_passes(id) => "two different passes have the id \"{id}\""
      :unknown_class(class) => "the class \"{class}\" has no fare on any listed route"
      :two_classes(card, class, other) => {
        "the card \"{card}\" is in the classes \"{class}\" and \"{other}\" at the same time"
      }
      :advances_above_reserve => "the advances add up to more than the opening reserve"
    }
  }
}
