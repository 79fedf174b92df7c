fn northward(take legs: List<Leg>) -> Route {
  start = Start { chainage: 1000, east: 0.0, north: 0.0, elevation: 500.0, azimuth: 0.0 }
  Route.new(Alignment { start, legs }, 10.0)
}

fn straight(length: Length, grade: Grade = 0.0) -> Leg { :straight(Straight { length, grade }) }
fn is_near(a: Vector, b: Vector) -> Bool { (a - b).length() < 1e-4 }

test "a straight climbs by its grade, which may change inside a meter" {
  route = northward([straight(50.5, 2.0), straight(49.5, -4.0)])
  expect (route.start, route.end) == (1000, 1100)
  expect is_near(route.station(1100).center, vec3(0.0, 100.0, 500.0 + 1.01 - 1.98))
}

test "an arc stays on its circle" {
  turn = each(Turn.all)
  route = northward([:arc(Arc { length: 300.0, turn, radius: 50.0 })])
  side = if turn is :right { 1.0 } else { -1.0 }
  for meter in 0..=300 {
    angle = F64(meter) / 50.0
    on_circle = vec3(side * 50.0 * (1.0 - angle.cos()), 50.0 * angle.sin(), 500.0)
    expect is_near(route.station(1000 + meter).center, on_circle)
  }
}

test "a spiral ends where the clothoid's series says" {
  route = northward([:spiral(Spiral { length: 100.0, turn: :right, end_radius: 250.0 })])
  expect is_near(route.station(1100).center, vec3(6.64764, 99.60074, 500.0))
  expect (route.station(1100).heading - 0.2).abs() < 1e-9
}

test "a last part of a meter counts as a meter, but rounding error doesn't" {
  expect northward([straight(10.2)]).end == 1011
  expect northward([straight(0.001)]).end == 1001
  expect northward(List.filled(30, straight(0.1))).end == 1003
}

test "places lie between the route's ends" {
  route = northward([straight(10.0)])
  expect route.place(1002.5) is some(place) and is_near(place, vec3(0.0, 2.5, 500.0))
  expect route.place(1010.0) is some(last) and is_near(last, vec3(0.0, 10.0, 500.0))
  expect route.place(each(999.9, 1010.1)) is none
}

test "a route that can't be dug is refused" {
  expect northward([]) fails :no_legs
  expect northward([straight(1e6), straight(1.0)]) fails :too_long
  expect northward([:arc(Arc { length: 9.0, turn: :left, radius: 5.0 })]) fails :too_tight
}

test "a place between two meter marks is on the axis, and not on the chord" {
  dipping = northward([straight(50.5, -10.0), straight(49.5, 10.0)])
  for (chainage, elevation) in [(1050.25, 494.975), (1050.5, 494.95), (1050.75, 494.975)] {
    expect dipping.place(chainage) is some(place)
      and is_near(place, vec3(0.0, chainage - 1000.0, elevation))
  }

  curving = northward([straight(0.25), :arc(Arc { length: 20.0, turn: :right, radius: 10.0 })])
  along = each(0.25, 5.25)
  on_circle = vec3(10.0 - 10.0 * (along / 10.0).cos(), 0.25 + 10.0 * (along / 10.0).sin(), 500.0)
  expect curving.place(1000.25 + along) is some(place) and is_near(place, on_circle)
}
