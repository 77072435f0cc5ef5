// The thresholds that a team can tune to its sensors and its road.
import cli
import ./channel { Seconds }

pub type Wait = Seconds where it > 0, "has to be above 0"
pub type Positive = F64 where it > 0.0, "has to be above 0"
pub type Tolerance = F64 where it >= 0.0, "can't be below 0"
pub type PairCount = Int where it >= 2, "has to be at least 2"
pub type Percent = F64 where 0.0 < it <= 100.0, "has to be above 0 and at most 100"

pub data Criteria {
  max_gap: Wait = 1.5,            // most seconds between a channel's readings in a coast
  max_hold: Wait = 5,             // most seconds that the speed may stay the same in a coast
  power_noise: Tolerance = 0.0,   // most watts that the power sensor shows with the motor off
  speed_noise: Tolerance = 0.5,   // most m/s that speed readings jump by from noise alone
  max_steering: Tolerance = 5.0,  // most degrees of steering that count as straight
  max_offset: Positive = 15.0,    // most metres that a fix may be from the road in a coast
  min_speed: Positive = 3.0,      // lowest m/s in a coast
  min_duration: Wait = 10,        // fewest seconds in a coast
  min_overlap: Positive = 1.0,    // fewest m/s of speed range that a pair shares
  max_wait: Wait = 600,           // most seconds between a pair's coasts
  max_bend: Tolerance = 3.0,      // most degrees that a pair's road may bend, in a log of fixes
  min_pairs: PairCount = 3,       // fewest pairs, and runs each way, for an estimate
  min_span: Positive = 5.0,       // fewest m/s between the slowest and fastest paired speeds
  max_margin: Percent = 50.0,     // widest margin of error for an estimate, in percent

  // These two aren't options. They're here so that they can be lifted to find copies.
  top_speed: Positive = 40.0,  // most m/s that any car goes, which sets the limit on leaps
  max_drift: Positive = 0.5,   // most m/s² that drag and a slope give, which sets that on taps
}

pub Criteria is cli.Cli { skip top_speed, max_drift }

// What a report may go by. The limits are written out, so that a slip in a default can't change
// the claims too.
pub type StrictCriteria = Criteria where it.top_speed == 40.0 and it.max_drift == 0.5
