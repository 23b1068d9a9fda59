import ./input
import ./samples { still_yard }

// With no decay, no venting and such tall piles, temperatures stay where they start.
fn insulated_plan(deliveries: Str) -> Plan {
  input.parse(still_yard("North,top,0.01,0\nSouth,top,0.01,0", [150, 0, 250], deliveries)).plan
}

// The mill asks for 150, 0 and 250 t. South is emptied on the first day, and North on the third.
test "heat risk counts each pile on each day that it's over the warning" {
  plan = insulated_plan("A,2027-06-01,pine,North,200,57.01\nB,2027-06-01,pine,South,150,60")
  expect compare(plan, 55, 0)[0] == Summary {
    policy: :oldest,
    delivered: 350,
    used: 350,
    stored: 0,
    decayed: 0,
    shortfall: 50,
    off_recipe: 0,
    peak: some(60),
    hot_pile_days: 4,
    degree_days: 11.1,  // 5 + 3 × 2.01, rounded up
  }

  expect compare(plan, 60, 0).all(each => each.hot_pile_days == 0 and each.degree_days == 0)
}

test "a yard with no chips has no peak, and is short of everything" {
  expect compare(insulated_plan(""), 55, 0).all(each => each.peak is none and each.shortfall == 400)
}

test "the recommendation goes by heat risk, then by fiber, and then by the order of the list" {
  base = compare(insulated_plan(""), 55, 0)[0]
  summaries = [
    Summary { ..base, policy: :oldest, degree_days: 9, decayed: 1 },
    Summary { ..base, policy: :newest, degree_days: 2, decayed: 8 },
    Summary { ..base, policy: :hottest, degree_days: 2, decayed: 7 },
    Summary { ..base, policy: :fastest, degree_days: 2, decayed: 7 },
  ]

  expect recommended(summaries).policy == :hottest
}
