// The account of where the fan's air goes. It's kept in whole milliliters a second, so that it can
// balance exactly.

pub type Flow = Int where it >= 0

// A duct that draws air from an earlier point of the network. Point 0 is the fan's outlet, and
// each duct ends at the next point.
pub data Draw { from: Size, flow: Flow }

pub type Airflow {
  pub readonly fan: Flow,
  pub readonly leaks: List<Flow>,
  pub readonly rooms: List<Flow>,
}
  // Air leaving the fan equals the air reaching rooms plus leaks.
  claim @fan == @rooms.sum() + @leaks.sum()

// Passes the fan's air down the ducts, of which the last `room_count` end in rooms. The others end
// at joints, and what no duct draws from a joint has leaked there.
pub fn Airflow.new(fan: Flow, draws: [Draw], room_count: Size) -> Airflow {
  require room_count <= draws.size
  claim result.fan == fan and result.rooms.size == room_count
  claim every room, flow in result.rooms { flow <= draws[draws.size - room_count + room].flow }

  var held: List<Flow> = [fan]
  for done, draw in draws {
    invariant held.sum() == fan and held.size == done + 1
    invariant every i in 0..done { held[i + 1] <= draws[i].flow }

    // Rounding could otherwise let a duct take a little more than is there.
    taken = min(draw.flow, held[draw.from])
    held[draw.from] -= taken
    held.push(taken)
  }

  joint_count = held.size - room_count
  Airflow { fan, leaks: held[..joint_count], rooms: held[joint_count..] }
}

// The totals that the page shows, each rounded to liters a second.
pub data Balance { fan: Int, rooms: Int, leaks: Int }

pub fn Airflow.balance(self) -> Balance {
  claim (result.fan - result.rooms - result.leaks).abs() <= 1
  claim (result.fan * 1000 - @fan).abs() <= 500
  claim (result.rooms * 1000 - @rooms.sum()).abs() <= 500
  claim (result.leaks * 1000 - @leaks.sum()).abs() <= 500

  Balance { fan: liters(@fan), rooms: liters(@rooms.sum()), leaks: liters(@leaks.sum()) }
}

pub fn liters(flow: Flow) -> Int { (flow + 500) / 1000 }

pub fn from_liters(amount: F64) -> Flow {
  (amount * 1000.0).round().to_int(low: 0) else panic("air can't flow at {amount} L/s")
}
