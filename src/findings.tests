import ./channel { Seconds }
import ./fixtures { Draft, Site }
import ./strip { flat_strip, inbound, outbound }
import ./tracks

fn finding_of(drafts: [Draft], site: Site = flat_strip) -> Finding {
  var logbook = Logbook()
  for draft in drafts {
    logbook.add(Session("log", site.log(draft.text()), site.sections(), Criteria {}))
  }

  assess(site.setups()[0], logbook, Criteria {})
}

test "a coast with no partner joins the coasts on either side into one run" {
  var draft = strip.draft([
    outbound(0, 20, 24.0, 50.0),
    outbound(45, 20, 9.0, 50.0),
    outbound(90, 20, 18.0, 500.0),
    inbound(200, 20, 24.0, 800.0),
    inbound(300, 20, 18.0, 700.0),
  ])
  finding = finding_of([draft])
  expect finding.evidence.size == 2 and finding.runs == 1

  // With another setup, it keeps them apart.
  draft.set("setup", 30, "faired")
  draft.set("setup", 80, "plain")
  expect finding_of([draft]).runs == 2
}

test "turning round begins a new run, however soon, and so does another log" {
  first = strip.draft([
    outbound(0, 20, 24.0, 300.0),
    inbound(22, 20, 24.0, 700.0),
    outbound(44, 20, 18.0, 300.0),
    inbound(66, 20, 18.0, 700.0),
  ])
  second = strip.draft([outbound(0, 20, 13.0, 400.0), inbound(22, 20, 13.0, 600.0)])
  finding = finding_of([first, second])
  expect finding.runs == 3 and finding.outcome is :estimated(_)
}

type Mishap = twitch | braking | dropout | freeze
type Middle = Int where 12 <= it <= 24

test "however two runs each way are cut up, they never count as more" (
  mishaps: [(Mishap, Middle); 4],
) {
  rolls = strip.four_runs()
  var draft = strip.draft(rolls)
  for i, (mishap, middle) in mishaps {
    time = rolls[i].start + Seconds(middle)
    match mishap {
      :twitch => draft.set("steering", time, "8")
      :braking => draft.set("brake", time, "1")
      :dropout => draft.erase("position", time, time + 2)
      :freeze => draft.freeze("speed", time, time + 6)
    }
  }

  finding = finding_of([draft])
  expect finding.runs <= 2
  expect finding.outcome == :withheld(
    if finding.evidence.size < 3 { :too_few_pairs } else { :too_few_runs(finding.runs) }
  )
}

type TenthsOfADegree = Int where -900 <= it <= 900
type Quarter = Int where 0 <= it < 360

test "on any curve, in a light wind from any quarter, an estimate is near the truth" (
  tenths: TenthsOfADegree,
  quarter: Quarter,
) {
  turn = F64(tenths) / 10.0
  finding = finding_of([tracks.windy_day(turn, F64(quarter))], tracks.arc(turn).site())

  // A road that's nearly straight has to get an estimate. What a slight bend costs is in README.md.
  :estimated(found) = finding.outcome else {
    expect turn.abs() > 6.0
    return
  }

  expect found.crr.value.is_near(0.005, 0.005 * 0.08) and found.cda.value.is_near(0.12, 0.12 * 0.05)
}
