test "a caller may pass a list of ids where names are wanted" {
  operators: List<Id> = ["Bus", "Metro"]
  names: List<Name> = operators
  expect names == ["Bus", "Metro"]
}
