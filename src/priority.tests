import ./input { Sheets }
import ./samples { june_yard }

// Returns the order for the plan's last day, with the warning at 55 °C.
fn order_of(sheets: Sheets, readings: [Celsius?]) -> List<Size> {
  plan = input.parse(sheets).plan
  hot_order(plan, plan.days[plan.days.size - 1], readings, 55)
}

// Both piles are hot, and South is the hotter. The mill needs 100 t on 2 June.
fn south_goes_last(sheets: Sheets) -> Bool { order_of(sheets, [some(64), some(58)]) == [1, 0] }

fn yard_with(deliveries: Str, south: Str = "top") -> Sheets {
  june_yard("South,{south},100,\nNorth,top,100,", [0, 100], deliveries)
}

test "the highest reading comes first, unrounded, and the earlier pile in a tie" {
  piles = ["A", "B", "C", "D", "E", "F"].map(name => "{name},{each("top", "both")},100,").join("\n")
  readings: List<Celsius?> = [some(60.001), some(70), none, some(55), some(70), some(60.002)]
  expect order_of(june_yard(piles, [100], ""), readings) == [1, 4, 5, 0]
}

test "buried piles go by their readings too" {
  deliveries = "a,2027-06-01,pine,A,9,\nb,2027-06-01,pine,B,9,\nc,2027-06-01,pine,C,9,"
  sheets = june_yard("A,top,100,\nB,top,100,\nC,top,100,\nD,top,100,", [9], deliveries)
  expect order_of(sheets, [some(60), some(70), some(70), some(56)]) == [3, 1, 2, 0]
}

test "it takes the whole of that day's demand, on that day and on that pile, to bury it" {
  expect south_goes_last(yard_with("a,2027-06-02,pine,South,60,\nb,2027-06-02,pine,South,40,"))
  expect not south_goes_last(yard_with("a,2027-06-02,pine,South,99.999,"))
  expect not south_goes_last(yard_with("a,2027-06-01,pine,South,100,"))
  expect not south_goes_last(yard_with("a,2027-06-02,pine,South,60,\nb,2027-06-02,pine,North,40,"))
}

test "a pile that can be dug from the bottom is never buried" {
  expect not south_goes_last(yard_with("a,2027-06-02,pine,South,100,", each("bottom", "both")))
}

test "one delivery over the warning keeps a pile from being buried, unless it's an empty truck" {
  cool = "a,2027-06-02,pine,South,100,55"
  expect south_goes_last(yard_with(cool))
  expect not south_goes_last(yard_with("{cool}\nb,2027-06-02,pine,South,0.001,55.001"))
  expect south_goes_last(yard_with("{cool}\nb,2027-06-02,pine,South,0,90"))
}

test "a delivery with no temperature is over the warning if the air is" {
  weather = "date,air_c\n2027-06-01,20\n2027-06-02,55.001"
  expect not south_goes_last(Sheets { ..yard_with("a,2027-06-02,pine,South,100,"), weather })
}
