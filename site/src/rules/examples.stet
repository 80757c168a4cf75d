// Finished experiments to learn from. Their readings are made up.
import ./experiment { Column, Experiment, Goal, Graph, Kind }
import ./readings { Instrument }

pub table Example | title: Str {
  wire            | "Young’s modulus of a steel wire"
  pendulum        | "Gravity from a pendulum"
  capacitor       | "Discharge of a capacitor"
  resistor        | "Resistance by Ohm’s law"
}

pub fn Example.experiment(self) -> Experiment {
  var lab = Experiment(@title)
  match self {
    :wire => fill_wire(edit lab)
    :pendulum => fill_pendulum(edit lab)
    :capacitor => fill_capacitor(edit lab)
    :resistor => fill_resistor(edit lab)
  }

  lab
}

// The sixth extension was misread.
fn fill_wire(edit lab: Experiment) {
  add(edit lab, "L", "Length", "m", :constant(Instrument { division: 0.001 }, "2.715"))
  micrometer = Instrument { division: 0.01, zero_error: 0.02 }
  add(edit lab, "d", "Diameter", "mm", :constant(micrometer, "0.48 0.47 0.49 0.48"))
  add(edit lab, "A", "Area", "mm²", :formula("pi * d^2 / 4"))
  add_readings(edit lab, "m", "Load", "kg", Instrument { division: 0.02 }, [
    "0.50", "1.00", "1.50", "2.00", "2.50", "3.00", "3.50", "4.00",
  ])
  add_readings(edit lab, "x", "Extension", "mm", Instrument { division: 0.1, zero_error: 0.2 }, [
    "0.6 0.6", "1.0 1.1", "1.4 1.4", "1.8 1.8", "2.2 2.3", "3.1 3.0", "3.0 3.1", "3.4 3.4",
  ])
  stress = add(edit lab, "σ", "Stress", "MPa", :formula("9.81 * m / A"))
  strain = add(edit lab, "ε", "Strain", "mm/m", :formula("x / L"))
  lab.graph = Graph { x: strain, y: stress }
  lab.goal = Goal { symbol: "E", unit: "GPa", formula: "slope", accepted: 200.0 }
}

// One timing in the fourth row counted 21 swings.
fn fill_pendulum(edit lab: Experiment) {
  length = add_readings(edit lab, "L", "Length", "m", Instrument { division: 0.001 }, [
    "0.400", "0.550", "0.700", "0.850", "1.000", "1.150",
  ])
  add_readings(edit lab, "t", "Time for 20 swings", "s", Instrument { division: 0.01 }, [
    "25.41 25.28 25.47",
    "29.69 29.84 29.72",
    "33.62 33.49 33.66",
    "36.94 38.85 37.06",
    "40.05 40.21 40.09",
    "43.11 42.95 43.04",
  ])
  squared = add(edit lab, "Q", "Period squared", "s²", :formula("(t / 20)^2"))
  lab.graph = Graph { x: length, y: squared }
  lab.goal = Goal { symbol: "g", unit: "m/s²", formula: "4 * pi^2 / slope", accepted: 9.81 }
}

fn fill_capacitor(edit lab: Experiment) {
  add(edit lab, "R", "Resistance", "kΩ", :constant(Instrument { division: 1.0 }, "99"))
  time = add_readings(edit lab, "t", "Time", "s", Instrument { division: 1.0 }, [
    "0", "20", "40", "60", "80", "100", "120", "140",
  ])
  add_readings(edit lab, "V", "Voltage", "V", Instrument { division: 0.1, zero_error: -0.1 }, [
    "8.9", "5.8", "3.7", "2.4", "1.5", "0.9", "0.6", "0.3",
  ])
  logarithm = add(edit lab, "y", "Log of voltage", "", :formula("ln(V)"))
  lab.graph = Graph { x: time, y: logarithm }
  lab.goal = Goal { symbol: "C", unit: "µF", formula: "-1000 / (slope * R)", accepted: 470.0 }
}

// The points line up well, but both meters are only as good as their labels say.
fn fill_resistor(edit lab: Experiment) {
  voltmeter = Instrument { division: 0.01, percent: 0.5 }
  voltage = add_readings(edit lab, "V", "Voltage", "V", voltmeter, [
    "1.00", "2.00", "3.00", "4.00", "5.00", "6.00", "7.00", "8.00",
  ])
  ammeter = Instrument { division: 0.1, percent: 1.2 }
  current = add_readings(edit lab, "I", "Current", "mA", ammeter, [
    "10.1", "20.2", "30.4", "40.4", "50.5", "60.7", "70.7", "80.8",
  ])
  lab.graph = Graph { x: current, y: voltage }
  lab.goal = Goal { symbol: "R", unit: "Ω", formula: "1000 * slope", accepted: 100.0 }
}

// Returns the new column's id.
fn add(edit lab: Experiment, symbol: Str, label: Str, unit: Str, kind: Kind) -> ignorable Int {
  id = lab.unused_id()
  lab.put_column(Column { id, symbol, label, unit, kind }) catch _ {
    panic("an example's symbol is refused")
  }

  id
}

fn add_readings(
  edit lab: Experiment,
  symbol: Str,
  label: Str,
  unit: Str,
  instrument: Instrument,
  cells: [Str],
) -> ignorable Int {
  id = add(edit lab, symbol, label, unit, :reading(instrument))
  for row, cell in cells { lab.set_cell(id, row, cell) }
  id
}
