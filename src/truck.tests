test "an hour's drive has every gear, idling, coasting and dropouts" {
  var rig = Truck.new(1), gears = Set<Int>(), idles = false, coasts = false, drops = false
  for _ in 0..36_000 {
    line = rig.next_line()
    if rig.engaged_gear() is some(gear) { gears.add(gear) }
    idles = idles or line.contains(",0.00,600,")
    coasts = coasts or line.ends_with(",0.0,0.00\n")
    drops = drops or line.contains(",,")
  }

  expect gears.size == 8 and idles and coasts and drops
}
