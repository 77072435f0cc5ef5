// One sensor's readings, and what they say about a span of time.
//
// Channels are sampled at different rates, so a span rarely starts or ends on a reading. Each
// question is answered from the readings around the span: those inside it, and the nearest one
// beyond each end that has no reading of its own.

pub type Seconds = Decimal(6)

// A time on the logger's clock. The range has room for Unix time, and keeps differences in range.
pub type Time = Seconds where -100_000_000_000 <= it <= 100_000_000_000

pub data Span { from: Time, to: Time } where from < to

pub const longest_span: Seconds = 200_000_000_000

pub fn Span.duration(self) -> Seconds { @to - @from }

pub spec fn Span.has(self, moment: Time) -> Bool { @from <= moment < @to }

pub type Finite = F64 where it.is_finite()
pub data Reading { time: Time, value: Finite }

// The readings from `first` up to `next` have one value, and those on either side don't.
data Hold { first: Size, next: Size }

pub type Channel { pub readonly readings: List<Reading> = [], holds: List<Hold> = [] }
  claim every j in 0..@readings.size {
    every i in 0..j { @readings[i].time < @readings[j].time }
  }

  // The holds divide up the readings, in order.
  claim every hold in @holds {
    repeats(@readings, hold.first, hold.next)
      and (hold.first == 0 or @readings[hold.first - 1].value != @readings[hold.first].value)
  }
  claim every j in 0..@holds.size {
    @holds[j].first == (if j == 0 { 0 } else { @holds[j - 1].next })
      and every i in 0..j { @holds[i].next < @holds[j].next }
  }
  claim @readings.size == (@holds.last()?.next else 0)

pub fn Channel.new() -> Channel { Channel {} }

// Returns false if the reading is out of order. An exact repeat of the last one is harmless.
pub fn Channel.add(edit self, reading: Reading) -> Bool {
  if @readings.last() is some(last) and reading.time <= last.time { return reading == last }
  if @readings.last()?.value == reading.value {
    @holds[@holds.size - 1].next += 1
  } else {
    @holds.push(Hold { first: @readings.size, next: @readings.size + 1 })
  }

  @readings.push(reading)
  true
}

// Returns the channel as if the marked readings had been missing.
pub fn Channel.without(self, marks: [Bool]) -> Channel {
  require marks.size == @readings.size
  claim every reading in result.readings { @readings.has(reading) }
  claim every i, reading in @readings { result.readings.has(reading) == not marks[i] }

  var rest = Channel.new()
  for i, reading in @readings {
    if marks[i] { continue }
    is_in_order = rest.add(reading)
    if not is_in_order { panic("the readings' times rise") }
  }

  rest
}

pub spec fn Channel.reads_at(self, time: Time) -> Bool {
  any reading in @readings { reading.time == time }
}

// There are readings from the start of the span to its end, never more than `max_gap` apart.
pub spec fn is_unbroken(readings: [Reading], span: Span, max_gap: Seconds) -> Bool {
  readings.size > 0
    and readings[0].time <= span.from
    and span.to <= readings[readings.size - 1].time
    and every i in 1..readings.size {
      if readings[i - 1].time < span.to and span.from < readings[i].time {
        readings[i].time - readings[i - 1].time <= max_gap
      }
    }
}

// No value that stands during the span is left unchanged for more than `limit`.
pub spec fn is_fresh(readings: [Reading], span: Span, limit: Seconds) -> Bool {
  every next in 0..readings.size {
    every first in 0..next {
      if readings[first].time < span.to
          and span.from < readings[next].time
          and repeats(readings, first, next) {
        readings[next].time - readings[first].time <= limit
      }
    }
  }
}

// The readings from `first` up to `next` all have one value.
spec fn repeats(readings: [Reading], first: Int, next: Int) -> Bool {
  0 <= first < next <= readings.size
    and every i in first..next { readings[i].value == readings[first].value }
}

// The reading is inside the span, or no other reading comes between it and the span.
pub spec fn is_around(readings: [Reading], at: Int, span: Span) -> Bool {
  0 <= at < readings.size
    and (at == 0 or readings[at - 1].time < span.to)
    and (at == readings.size - 1 or span.from < readings[at + 1].time)
}

// No reading around the span is further from zero than `limit`.
pub spec fn is_quiet(readings: [Reading], span: Span, limit: F64) -> Bool {
  every i in 0..readings.size {
    if is_around(readings, i, span) { readings[i].value.abs() <= limit }
  }
}

// The channel read this value at this time, or else it's on the straight line between the readings
// on either side.
pub spec fn is_value_at(readings: [Reading], time: Time, value: F64) -> Bool {
  any i in 0..readings.size {
    (readings[i].time == time and identical(value, readings[i].value))
      or (i > 0
        and readings[i - 1].time < time < readings[i].time
        and identical(value, on_line(readings[i - 1], readings[i], time)))
  }
}

spec fn on_line(a: Reading, b: Reading, time: Time) -> F64 {
  a.value + (b.value - a.value) * (F64(time - a.time) / F64(b.time - a.time))
}

// Returns the range of the readings around the span, as a start and an exclusive end.
pub fn Channel.bounds(self, span: Span) -> (Size, Size) {
  claim result.0 <= result.1 <= @readings.size
  claim every i in 0..@readings.size { is_around(@readings, i, span) == (result.0 <= i < result.1) }

  first_after_start = @readings.partition_point(reading => reading.time <= span.from)
  first_from_end = @readings.partition_point(reading => reading.time < span.to)
  (max(first_after_start - 1, 0), min(first_from_end + 1, @readings.size))
}

pub fn Channel.around(self, span: Span) -> [Reading] {
  claim every reading in result {
    any i in 0..@readings.size {
      is_around(@readings, i, span) and identical(reading, @readings[i])
    }
  }

  claim every i in 0..@readings.size {
    if is_around(@readings, i, span) {
      any reading in result { identical(reading, @readings[i]) }
    }
  }

  claim every j in 0..result.size {
    every i in 0..j { result[i].time < result[j].time }
  }

  (start, end) = @bounds(span)
  @readings[start..end]
}

// Returns the readings from the start of the span to its end, including any at either.
pub fn Channel.during(self, span: Span) -> [Reading] {
  claim every reading in result {
    span.from <= reading.time <= span.to and @readings.has(reading)
  }

  claim every reading in @readings {
    if span.from <= reading.time <= span.to { result.has(reading) }
  }

  claim every j in 0..result.size {
    every i in 0..j { result[i].time < result[j].time }
  }

  start = @readings.partition_point(reading => reading.time < span.from)
  end = @readings.partition_point(reading => reading.time <= span.to)
  @readings[start..end]
}

pub fn Channel.covers(self, span: Span, max_gap: Seconds) -> Bool {
  claim result == is_unbroken(@readings, span, max_gap)

  (start, end) = @bounds(span)
  if start == end { return false }
  if span.from < @readings[start].time or @readings[end - 1].time < span.to { return false }
  for i in start + 1..end {
    if @readings[i].time - @readings[i - 1].time > max_gap { return false }
  }

  true
}

// A sensor that has lost its signal may repeat its last value, which is a gap in disguise.
pub fn Channel.keeps_changing(self, span: Span, limit: Seconds) -> Bool {
  claim result == is_fresh(@readings, span, limit)

  (start, end) = @bounds(span)
  for i in start + 1..end {
    invariant every next in start + 1..@readings.size {
      every first in 0..next {
        if max(first, start) < i - 1 and repeats(@readings, first, next) {
          @readings[next].time - @readings[first].time <= limit
        }
      }
    }

    if @is_stuck_at(i - 1, limit) { return false }
  }

  true
}

// Measures from when the reading's value was first read to when another was, or the channel ended.
fn Channel.is_stuck_at(self, at: Size, limit: Seconds) -> Bool {
  require at + 1 < @readings.size
  claim result == any next in at + 1..@readings.size {
    any first in 0..=at {
      repeats(@readings, first, next) and @readings[next].time - @readings[first].time > limit
    }
  }

  hold = @holds[@holds.partition_point(hold => hold.next <= at)]
  @readings[min(hold.next, @readings.size - 1)].time - @readings[hold.first].time > limit
}

// A motor may have run at any moment between a reading that shows power and the next that doesn't,
// which is why the readings just outside the span count too.
pub fn Channel.stays_within(self, span: Span, limit: F64) -> Bool {
  claim result == is_quiet(@readings, span, limit)

  (start, end) = @bounds(span)
  for i in start..end {
    if not (@readings[i].value.abs() <= limit) { return false }
  }

  true
}

// Interpolates between the readings on either side. Returns none outside the channel's readings.
pub fn Channel.value_at(self, time: Time) -> F64? {
  claim if result is some(value) { is_value_at(@readings, time, value) }
  claim (result is not none)
    == (@readings.size > 0 and @readings[0].time <= time <= @readings[@readings.size - 1].time)

  next = @readings.partition_point(reading => reading.time < time)
  after = try @readings.get(next)
  if after.time == time { return after.value }
  before = try @readings.get(next - 1)
  share = F64(time - before.time) / F64(after.time - before.time)
  before.value + (after.value - before.value) * share
}
