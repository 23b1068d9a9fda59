import ./input { Sheets }
import ./samples { june, small_yard }

test "a recipe holds from its date until the next one's" {
  recipe = "from,species,percent\n2027-06-04,pine,2\n2027-06-02,pine,1\n2099-01-01,pine,3"
  plan = input.parse(Sheets { ..small_yard(), recipe }).plan
  (day, percents) = each((1, ""), (2, "1"), (3, "1"), (4, "2"), (30, "2"))
  expect plan.recipe_on(june(day))
      .map(each => each.percent.text().without_trailing_zeros())
      .join(" ")
    == percents
}
