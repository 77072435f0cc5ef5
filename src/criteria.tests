// The claims hold for any criteria, so nothing else would notice a change to one of these.
test "the defaults are those that README.md gives" {
  expect Criteria {} == Criteria {
    max_gap: 1.5,
    max_hold: 5,
    power_noise: 0.0,
    speed_noise: 0.5,
    max_steering: 5.0,
    max_offset: 15.0,
    min_speed: 3.0,
    min_duration: 10,
    min_overlap: 1.0,
    max_wait: 600,
    max_bend: 3.0,
    min_pairs: 3,
    min_span: 5.0,
    max_margin: 50.0,
    top_speed: 40.0,
    max_drift: 0.5,
  }
}
