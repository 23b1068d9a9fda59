import ./input { Sheets }
import ./samples { small_yard }

test "a recipe holds from its date until the next one's" {
  recipe = "from,species,percent\n2027-06-04,pine,2\n2027-06-02,pine,1\n2099-01-01,pine,3"
  plan = input.parse(Sheets { ..small_yard(), recipe }).plan
  (day, percents) = each((1, ""), (2, "1"), (3, "1"), (4, "2"), (30, "2"))
  date = Date.of(2027, 6, day) else panic("that's a date")
  expect plan.recipe_on(date).map(each => each.percent.text().without_trailing_zeros()).join(" ")
    == percents
}
