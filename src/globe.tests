import ./maps { degree }

test "distances are over a sphere of radius 6,371 km" {
  (from, to, metres) = each(
    (Place(10.0, 20.0), Place(11.0, 20.0), degree),
    (Place(0.0, 179.5), Place(0.0, -179.5), degree),
    (Place(89.5, 10.0), Place(89.5, -170.0), degree),
    (Place(-60.0, 5.0), Place(-60.0, 5.00002), degree / 100_000.0),
    (Place(0.0, 0.0), Place(45.0, 90.0), 90.0 * degree),
    (Place(30.0, 40.0), Place(-30.0, -140.0), 180.0 * degree),
  )
  expect (from.distance_to(to) / metres).is_near(1.0, 1e-8)
  expect to.distance_to(from) == from.distance_to(to)
}

test "a place is the same however it's written" {
  expect Place(12.0, 180.0) == Place(12.0, -180.0)
  pole = each(90.0, -90.0)
  expect Place(pole, 10.0) == Place(pole, -135.0)
}
