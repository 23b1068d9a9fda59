// What the tests share: dates, species, layers, piles, and yards that are small enough to follow by
// hand.
import time { Date }
import ./decay { Curve, Point, Species }
import ./input { Sheets }
import ./pile { Equipment, Layer, Pile, Site }
import ./policy { Policy }
import ./settings { Settings }
import ./units { Celsius, Load, Percent, Reading }

// A day of June 2027. The count runs on past the month's end, so 31 is 1 July.
pub fn june(day: Int) -> Date {
  Date.of(2027, 6, 1)?.plus_days(day - 1) else panic("the date is before the year 10,000")
}

// Each point is a temperature and the rate there.
pub fn species_of(points: [(Reading, Percent)]) -> Species {
  curve = Curve { points: points.map(((temperature, rate)) => Point { temperature, rate }) }
  Species { name: "", curve }
}

// It decays at the same rate at every temperature.
pub fn level_species(rate: Percent) -> Species { species_of([(0, rate)]) }

// The warning and the stay are the command line's usual ones, unless they're given.
pub fn under(policy: Policy, warning: Celsius = 55, stay: Load = 0) -> Settings {
  Settings { policy, warning, stay }
}

pub fn pine(delivery: Size, mass: Load, temperature: Celsius) -> Layer {
  Layer { delivery, species: 0, mass, temperature }
}

pub fn aspen(delivery: Size, mass: Load, temperature: Celsius) -> Layer {
  Layer { delivery, species: 1, mass, temperature }
}

pub fn north(equipment: Equipment) -> Site {
  Site { name: "North", equipment, area: 1000, venting: 3 }
}

// The layers are from the ground up.
pub fn pile_of(equipment: Equipment, layers: [Layer]) -> Pile {
  var built = Pile(north(equipment))
  for layer in layers {
    if layer.mass > 0 { built.stack(layer) }
  }

  built
}

pub fn small_yard() -> Sheets {
  Sheets {
    piles: """
      pile,dig_from,area_m2,venting_percent
      North,both,100,
      South,top,50.5,2

      """,
    decay: """
      species,temp_c,loss_percent
      pine,50,0.1
      aspen,20,0.2
      pine,0,0
      pine,60,0.1
      aspen,60,0.2

      """,
    weather: """
      date,air_c
      2027-05-31,14
      2027-06-01,15
      2027-06-02,-2.5
      2027-06-03,18

      """,
    demand: """
      date,dry_t
      2027-06-02,0
      2027-06-01,150
      2027-06-03,250

      """,
    deliveries: """
      delivery,date,species,pile,dry_t,temp_c
      D-4,2027-06-02,pine,North,80.25,
      D-1,2027-05-01,pine,North,200,40
      D-3,2027-05-20,aspen,South,60,58
      D-2,2027-05-20,pine,South,40,30

      """,
  }
}

// A yard of pine, from 1 June 2027, with the air at 20 °C. The rows come without their headings.
pub fn june_yard(piles: Str, demands: [Load], deliveries: Str) -> Sheets {
  var weather = "date,air_c\n", demand = "date,dry_t\n"
  for at, mass in demands {
    date = june(1 + at)
    weather.add("{date},20\n")
    demand.add("{date},{mass}\n")
  }

  Sheets {
    piles: "pile,dig_from,area_m2,venting_percent\n{piles}\n",
    decay: "species,temp_c,loss_percent\npine,20,0.025\npine,40,0.05\npine,55,0.045\npine,75,0.07\n",
    weather,
    demand,
    deliveries: "delivery,date,species,pile,dry_t,temp_c\n{deliveries}\n",
  }
}

// The small yard with all six sheets.
pub fn blended_yard() -> Sheets {
  Sheets {
    ..small_yard(),
    recipe: """
      from,species,percent
      2027-06-03,aspen,25
      2027-05-01,pine,90
      2027-06-03,pine,70.5

      """,
  }
}

// A June yard of these species, in which nothing decays.
pub fn still_yard(
  piles: Str,
  demands: [Load],
  deliveries: Str,
  species: [Str] = ["pine"],
  recipe: Str? = none,
) -> Sheets {
  Sheets {
    ..june_yard(piles, demands, deliveries),
    decay: "species,temp_c,loss_percent\n" + species.map(name => "{name},60,0\n").join(""),
    recipe: recipe.map(rows => "from,species,percent\n{rows}\n"),
  }
}

const example_piles: Str = embed "../example/piles.csv"
const example_decay: Str = embed "../example/decay.csv"
const example_weather: Str = embed "../example/weather.csv"
const example_demand: Str = embed "../example/demand.csv"
const example_deliveries: Str = embed "../example/deliveries.csv"

// The yard that README.md has the user try.
pub fn example_yard() -> Sheets {
  Sheets {
    piles: example_piles,
    decay: example_decay,
    weather: example_weather,
    demand: example_demand,
    deliveries: example_deliveries,
  }
}
