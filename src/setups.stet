// The body setups that were tested, with what's needed to turn their slowing into forces.
import ./sheet { Sheet }

const standard_air_density = 1.225

pub data Setup {
  name: Text,
  mass: F64,           // kg, with the driver
  rotating_mass: F64,  // kg: what the spinning wheels add to the inertia, but not to the weight
  air_density: F64,    // kg/m³
}

pub fn parse(text: Str) -> List<Setup> {
  claim if succeeds { result.all_distinct(setup => setup.name) }

  var rows = Sheet(text, ["setup", "mass"], optional: ["rotating_mass", "air_density"])
  var setups = List<Setup>()
  while rows.next() {
    setup = Setup {
      name: rows.name("setup"),
      mass: rows.number("mass"),
      rotating_mass: rows.optional_number("rotating_mass") else 0.0,
      air_density: rows.optional_number("air_density") else standard_air_density,
    }

    if setup.mass <= 0.0 { fail rows.mistake("the mass has to be above 0") }
    if setup.rotating_mass < 0.0 { fail rows.mistake("the rotating_mass can't be below 0") }
    if setup.air_density <= 0.0 { fail rows.mistake("the air_density has to be above 0") }
    if setups.any(other => other.name == setup.name) {
      fail rows.mistake("the setup \"{setup.name}\" is listed twice")
    }

    setups.push(setup)
  }

  setups
}
