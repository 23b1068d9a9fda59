// Words the results for the yard manager.
import unicode
import ./plan { Plan }
import ./summary { Summary }
import ./units { Celsius, Tonnes }

fn amount(mass: Tonnes) -> Text { mass.text().with_commas() }
fn degrees(temperature: Celsius) -> Text { "{units.round_up(temperature)} °C" }

fn percent(part: Tonnes, whole: Tonnes) -> Text {
  if whole == 0 { "-" } else { "{(100.0 * F64(part) / F64(whole)).to_fixed(2)}%" }
}

fn period(plan: Plan, warning: Celsius) -> Text {
  "{plan.first_date()} to {plan.last_date()}, with a warning over {degrees(warning)}"
}

pub fn comparison(plan: Plan, warning: Celsius, summaries: [Summary]) -> Text {
  var risks: List<List<Text>> = [
    [
      "policy", "fiber lost, t", "of delivered", "peak", "hot pile-days", "degree-days",
      "mill short, t",
    ],
  ]

  var books: List<List<Text>> = [["policy", "delivered, t", "= stored", "+ used", "+ decayed"]]
  for each in summaries {
    risks.push([
      each.policy.name,
      amount(each.decayed),
      percent(each.decayed, each.delivered),
      each.peak.map(peak => degrees(peak)) else "-",
      each.hot_pile_days.with_commas(),
      each.degree_days.text().with_commas(),
      amount(each.shortfall),
    ])

    books.push([
      each.policy.name,
      amount(each.delivered),
      amount(each.stored),
      amount(each.used),
      amount(each.decayed),
    ])
  }

  alignments: List<unicode.Align> = [:left, :right, :right, :right, :right, :right, :right]
  best = summary.recommended(summaries).policy
  [
    "Reclaim policies from {period(plan, warning)}\n",
    unicode.format_table(risks, alignments),
    unicode.format_table(books, alignments),
    "Recommended: {best} (fewest degree-days over the warning, then least fiber lost)\n",
  ].join("\n")
}
