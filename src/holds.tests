import ./lifts { Crosswind }

fn hour(at: Int) -> Moment { Moment.epoch() + 1h * at }

// Each crosswind lasts an hour, and is as many meters along the lift as its hour.
fn hourly(crosswinds: [F64], limit: Limit?) -> LiftInStorm {
  lines = List.filled_by(crosswinds.size, at => "{storm.time_text(hour(at))} {at} 0\n")
  winds = storm.parse("{lines.join("")}{storm.time_text(hour(crosswinds.size))} end", :neutral)
  outlooks = List.filled_by(crosswinds.size, at => LiftOutlook {
    name: "Chair",
    length: 100.0,
    strongest: Crosswind { speed: crosswinds[at], from: :left, distance: F64(at) },
  })

  assess(winds, outlooks, limit)
}

test "the worst period is the earliest of those that are printed alike" {
  lift = hourly([11.94, 11.96, 3.0, 12.04], none)
  expect lift.when == hour(1) and lift.worst.strongest.distance == 1.0
  expect lift.holds.is_empty()
}

test "periods on hold that follow one another make one hold" {
  expect hourly([15.0, 14.96, 14.94, 3.0, 20.0], 15).holds
    == [Hold { start: hour(0), end: hour(2) }, Hold { start: hour(4), end: hour(5) }]
  expect hourly([14.94], 15).holds.is_empty()
}
