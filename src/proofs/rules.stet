// Lemmas on which deliveries have come by each day.
part of rules

pub proof fn mass_due_is_of_the_first(plan: Plan, days: Int, count: Int) {
  require 0 <= days <= plan.days.size, is_count_due(plan, days, count)
  claim mass_due(plan, days) == plan.deliveries[..count].sum(each => each.mass)

  if plan.days.get(days - 1) is some(last) {
    prove every end in 0..=plan.deliveries.size {
      plan.deliveries[..end].sum(each => if each.date <= last.date { each.mass } else { 0 })
        == plan.deliveries[..min(end, count)].sum(each => each.mass)
    }
  }
}

pub proof fn later_deliveries_add_nothing(plan: Plan, day: Int, count: Int, end: Int) {
  require is_count_due(plan, day + 1, count), count <= end
  claim every pile: Int {
    all_new_layers(plan, end, pile, day) == all_new_layers(plan, count, pile, day)
  }

  decreases end - count

  if end > count { later_deliveries_add_nothing(plan, day, count, end - 1) }
}
