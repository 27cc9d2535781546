// The physics of the ductwork. A trunk leaves the fan and has three junctions. Each of those feeds
// a north and a south branch, and each branch forks to two rooms. Every joint leaks a little.
//
// Each part passes `conductance * sqrt(pressure drop)` liters a second. Since they all follow that
// one law, they combine as resistors do, and the network is solved without iterating.
import ./airflow { Airflow, Draw, Flow }
import ./places { Place, room_count }

data Duct { from: Size, conductance: F64 }

// The trunk, the north branches and the south branches. Duct `i` ends at joint `i + 1`.
const mains: List<Duct> = [
  Duct { from: 0, conductance: 300.0 },
  Duct { from: 1, conductance: 280.0 },
  Duct { from: 2, conductance: 170.0 },
  Duct { from: 1, conductance: 70.0 },
  Duct { from: 2, conductance: 80.0 },
  Duct { from: 3, conductance: 80.0 },
  Duct { from: 1, conductance: 90.0 },
  Duct { from: 2, conductance: 80.0 },
  Duct { from: 3, conductance: 90.0 },
]

const joint_count = 10
pub const first_fork = 4
const leak_conductance = 0.5

// `pressures` has the pascals at each joint.
pub data Air { flow: Airflow, pressures: List<F64> }

// The pressure at the start of a room's own duct.
pub fn Air.pressure_at(self, place: Place) -> F64 { @pressures[fork_of(Int(place))] }

// The air that arrives at a joint, to leak there or to go on.
pub fn Air.arriving_at(self, joint: Size) -> Flow {
  var total = @flow.leaks[joint]
  for room, flow in @flow.rooms {
    if fork_of(room) == joint { total += flow }
  }

  for i, duct in mains {
    if duct.from == joint { total += @arriving_at(i + 1) }
  }

  total
}

fn fork_of(room: Size) -> Size { first_fork + room / 2 }

// `outlets` has the conductance of each room's own duct and damper.
pub fn solve(fan_pressure: Size, outlets: [F64]) -> Air {
  require outlets.size == room_count
  claim result.flow.rooms.size == room_count
  claim result.pressures.size == joint_count and result.pressures[0] == F64(fan_pressure)

  // No room gets more than the pressure at its own fork pushes through its own outlet.
  claim every room in 0..room_count {
    pushed = outlets[room] * result.pressures[fork_of(room)].sqrt()
    result.flow.rooms[room] <= airflow.from_liters(pushed)
  }

  beyond = conductances_beyond(outlets)
  var pressures: List<F64> = [F64(fan_pressure)]
  var draws = List<Draw>()
  for i, duct in mains {
    flow = in_series(duct.conductance, beyond[i + 1]) * pressures[duct.from].sqrt()
    pressures.push(pressure_drop(flow, beyond[i + 1]))
    draws.push(Draw { from: duct.from, flow: airflow.from_liters(flow) })
  }

  for room, outlet in outlets {
    from = fork_of(room)
    draws.push(Draw { from, flow: airflow.from_liters(outlet * pressures[from].sqrt()) })
  }

  fan = airflow.from_liters(beyond[0] * pressures[0].sqrt())
  Air { flow: Airflow(fan, draws, room_count), pressures }
}

// For each joint, the conductance of all the ways onward from it, including its leak.
fn conductances_beyond(outlets: [F64]) -> List<F64> {
  var beyond = List.filled(joint_count, leak_conductance)
  for room, outlet in outlets { beyond[fork_of(room)] += outlet }
  for i, duct in reverse mains {
    beyond[duct.from] += in_series(duct.conductance, beyond[i + 1])
  }

  beyond
}

fn in_series(a: F64, b: F64) -> F64 { a * b / (a * a + b * b).sqrt() }

fn pressure_drop(flow: F64, conductance: F64) -> F64 { flow * flow / (conductance * conductance) }

const filter_conductance = 140.0
const fan_efficiency = 0.6

// The fan has to push its air through its own filter and coil, as well as the ducts.
pub fn Air.fan_watts(self) -> Int {
  flow = F64(@flow.fan) / 1000.0
  pressure = @pressures[0] + pressure_drop(flow, filter_conductance)
  watts = flow / 1000.0 * pressure / fan_efficiency
  watts.round().to_int() else panic("the fan can't draw {watts} W")
}
