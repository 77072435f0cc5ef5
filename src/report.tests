test reason_text {
  :blocked(:gap(:brake))    => "gap in the brake readings"
  :blocked(:pit_change)     => "pit change, or no setup named"
  :blocked(:motor_power)    => "motor power"
  :blocked(:braking)        => "braking"
  :blocked(:turning)        => "turning"
  :blocked(:too_slow)       => "too slow"
  :blocked(:off_road)       => "too far from the road"
  :blocked(:off_section)    => "not within one road section"
  :blocked(:position_jump)  => "sudden jump in position"
  :blocked(:speed_jump)     => "sudden jump in speed"
  :blocked(:stuck_position) => "position isn't changing"
  :blocked(:stuck_speed)    => "speed isn't changing"
  :blocked(:unread_tap)     => "speed changes too fast for a coast"
  :too_short                => "too short"
  :distance_mismatch        => "speed and position disagree about the distance"
}

test miss_text {
  :no_opposite    => "no opposite coast has this setup"
  :other_road     => "no opposite coast covers this piece of road"
  :other_speeds   => "no opposite coast shares enough of its speeds"
  :too_long_apart => "no matching coast is near enough in time"
  :bend           => "the road bends too much"
  :partners_taken => "every matching coast is in another pair"
}

const strict = Criteria { min_pairs: 4, min_span: 7.5, max_margin: 20.0 }

test shortfall_text {
  :too_few_pairs, strict      => "it needs 4 pairs"
  :too_few_runs(3), strict    => "it needs 4 runs each way, and has 3"
  :narrow_speeds(6.0), strict => "its speeds span 6.00 m/s, and it needs 7.5"
  :implausible, strict        => "no positive resistances and steady winds fit its pairs"
  :too_uncertain, strict      => "the margin of error is over 20%"
  :strong_wind, strict        => "the wind is too strong for its speeds"
}

test "a span that's too narrow never reads as wide enough" {
  expect shortfall_text(:narrow_speeds(each(7.491, 7.496, 7.499999)), strict)
    == "its speeds span 7.49 m/s, and it needs 7.5"
}
