// A pedal can be pressed and let go between two of its own readings. Then only the speed shows it.
import ./channel { Reading, Span, Time }
import ./criteria { Criteria }
import ./logs { TestLog }

// `sign` is the way that it changes the speed.
pub table Pedal | sign: F64 {
  power         | 1.0
  brake         | -1.0
}

// Of two speeds that are read strictly between these times, the later has gone the pedal's way by
// more than the noise, plus 0.5 m/s for each second between them. The 1e-9 allows for rounding.
spec fn shows_tap(
  speeds: [Reading],
  from: Time,
  to: Time,
  pedal: Pedal,
  criteria: Criteria,
) -> Bool {
  any b in speeds {
    any a in speeds {
      from < a.time < b.time < to
        and pedal.sign * b.value - 0.5 * F64(b.time - from) - (criteria.speed_noise + 1e-9)
          > pedal.sign * a.value - 0.5 * F64(a.time - from)
    }
  }
}

// The speed shows no tap between any two neighbouring readings that have some of the span between
// them.
spec fn is_untapped(
  speeds: [Reading],
  readings: [Reading],
  pedal: Pedal,
  span: Span,
  criteria: Criteria,
) -> Bool {
  every i in 1..readings.size {
    if readings[i - 1].time < span.to and span.from < readings[i].time {
      not shows_tap(speeds, readings[i - 1].time, readings[i].time, pedal, criteria)
    }
  }
}

pub spec fn hides_no_tap(log: TestLog, span: Span, criteria: Criteria) -> Bool {
  is_untapped(log.speed.readings, log.power.readings, :power, span, criteria)
    and is_untapped(log.speed.readings, log.brake.readings, :brake, span, criteria)
}
