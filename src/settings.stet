// What the yard manager chooses for a run, apart from the sheets.
import ./policy { Policy }
import ./units { Celsius, Load }

pub data Settings {
  policy: Policy,
  warning: Celsius,  // a pile that's over this is dug first
  stay: Load,        // what the crew digs at an end before the policy may move it
}
