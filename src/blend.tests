import ./units { Percent }

// The species are listed from 0 up.
fn blend_of(percents: [Percent], demand: Load) -> Blend {
  Blend(List.filled_by(percents.size, at => Part { species: at, percent: percents[at] }), demand)
}

test "the others have what the listed species leave" {
  expect blend_of([20], 600).asked == [120, 480]
  expect blend_of([0, 100], 600).asked == [0, 600, 0]
  expect blend_of([], 600).asked == [600]
}

test "the running total is rounded down, in the order of the rows" {
  expect blend_of([33.33, 33.33, 33.34], 100.001).asked == [33.33, 33.33, 33.341, 0]
  expect blend_of([50, 50], 0.001).asked == [0, 0.001, 0]
  expect blend_of([99.9999999, 0.0000001], 1_000_000).asked == [999_999.999, 0.001, 0]
}

test "what's beyond each share is off the recipe, and what's lacking isn't" {
  var blend = blend_of([10, 40], 100)
  blend.add(0, 15)
  blend.add(7, 30)
  expect blend.off_recipe() == 5
  blend.add(2, 22)
  expect blend.fed == [15, 0, 52] and blend.off_recipe() == 7
}
