fn channel_of(readings: [(Time, F64)]) -> Channel {
  var channel = Channel.new()
  for (time, value) in readings { expect channel.add(Reading { time, value }) }
  channel
}

fn span(from: Time, to: Time) -> Span { Span { from, to } }

test "readings have to come in order, but an exact repeat is dropped" {
  var channel = channel_of([(1, 5.0), (2, 6.0)])
  expect channel.add(Reading { time: 2, value: 6.0 })
  expect not channel.add(Reading { time: 2, value: 7.0 })
  expect not channel.add(Reading { time: 1, value: 5.0 })
  expect channel.readings.size == 2
}

test "a gap counts if any of it is in the span" {
  channel = channel_of([(0, 0.0), (1, 0.0), (2, 0.0), (5, 0.0), (6, 0.0)])
  expect channel.covers(span(0, 2), 1)
  expect channel.covers(span(5, 6), 1)
  expect not channel.covers(span(0, 2.000001), 1)
  expect not channel.covers(span(3, 3.5), 2.999999)
  expect channel.covers(span(0, 6), 3)
}

test "a channel doesn't cover the time before its first reading or after its last" {
  channel = channel_of([(1, 0.0), (2, 0.0)])
  expect not channel.covers(span(0.9, 2), 10)
  expect not channel.covers(span(1, 2.1), 10)
  expect not Channel.new().covers(span(1, 2), 10)
}

test "a loud reading spoils the time up to the quiet ones on either side" {
  channel = channel_of([(0, 0.0), (1, 0.0), (2, -300.0), (3, 0.0), (4, 0.0)])
  expect channel.stays_within(span(0, 1), 0.0)
  expect not channel.stays_within(span(1.1, 1.2), 0.0)
  expect not channel.stays_within(span(2.8, 2.9), 299.0)
  expect channel.stays_within(span(3, 4), 0.0)
  expect channel.stays_within(span(0, 4), 300.0)
}

test "values are interpolated, and never extrapolated" {
  channel = channel_of([(1, 10.0), (3, 20.0)])
  expect channel.value_at(1) == 10.0
  expect channel.value_at(1.5) == 12.5
  expect channel.value_at(3) == 20.0
  expect channel.value_at(0.5) is none
  expect channel.value_at(3.5) is none
}
