test "time can be split anywhere without changing the source" (load: Load, a: u16, b: u16) {
  var in_one = Source()
  in_one.set(load, true)
  var in_two = copy in_one

  in_one.advance(units.Thousandths.units(Int(a) + b))
  in_two.advance(units.Thousandths.units(a))
  in_two.advance(units.Thousandths.units(b))
  expect in_one == in_two
}
