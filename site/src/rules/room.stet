// One room: its heat, its thermostat and its damper. A room doesn't know whether it has a vote, so
// excluding it can't change how it's controlled or how it feels.
import math { tau }
import ./airflow { Flow }
import ./controller { Requests }
import ./faults { Fault }
import ./places { Percent, Place }

// The office is open from 8:00 to 18:00, and the simulation skips the nights.
pub const opening_hour = 8
pub const minutes_a_day = 600

// Temperatures are in degrees Celsius.
const supply_temperature = 13.0
const corridor_temperature = 23.0
const satisfied_temperature = 21.5
const full_air_temperature = 24.0

// The joules that warm a liter of air by one degree.
const air_heat_capacity = 1.2

// These are for each liter a second of a room's rated flow, which stands for its size.
const peak_watts = 5.5
const wall_watts_per_degree = 0.35
const joules_per_degree = 1500.0

// A sound room that's wide open gets its rated flow at this pressure.
const rated_pressure = 420.0

pub type Comfort = cold | comfortable | warm | hot

// `command` is the opening that the damper has been told to take, which is all the console sees.
pub type Room {
  pub readonly place: Place,
  pub readonly temperature: F64 = 22.0,
  pub readonly command: Percent = 50,
  pub readonly fault: Fault? = none,
}
  claim @command >= @place.minimum

pub fn Room.new(place: Place) -> Room { Room { place } }

pub fn Room.set_fault(edit self, fault: Fault?) { @fault = fault }

// Where the blade really is. The minimum is a mechanical stop, so it can't even stick below that.
pub fn Room.opening(self) -> Percent {
  claim result >= @place.minimum
  claim match @fault {
    some(:stuck(opening)) => result == opening or (opening < result and result == @place.minimum)
    else => result == @command
  }

  if @fault is some(:stuck(opening)) { max(opening, @place.minimum) } else { @command }
}

// The share of a sound, wide open room's air that gets through a duct and a damper, which resist
// equally when nothing's in the way.
pub fn passed_share(opening: Percent, crushed: Percent = 0) -> F64 {
  duct = F64(100 - crushed) / 100.0
  damper = (F64(opening) / 100.0).pow(1.3)
  duct * damper / ((duct * duct + damper * damper) / 2.0).sqrt()
}

pub fn wide_open_conductance(place: Place) -> F64 { F64(place.rated) / rated_pressure.sqrt() }

pub fn Room.conductance(self) -> F64 {
  // The air goes by where the blade really is, so the minimum opening holds for the air too.
  spec wide_open = wide_open_conductance(@place)
  claim match @fault {
    some(:crushed(lost)) => identical(result, wide_open * passed_share(@opening(), crushed: lost))
    else => identical(result, wide_open * passed_share(@opening()))
  }

  crushed: Percent = if @fault is some(:crushed(lost)) { lost } else { 0 }
  wide_open_conductance(@place) * passed_share(@opening(), crushed)
}

// The thermostat asks for a fifth of the rated flow when it's satisfied, and more as it warms.
pub fn Room.wanted(self) -> Flow {
  warmth = (@temperature - satisfied_temperature) / (full_air_temperature - satisfied_temperature)
  airflow.from_liters(F64(@place.rated) * (0.2 + 0.8 * warmth.clamp(0.0, 1.0)))
}

// A room asks for pressure once it has opened up and is still short, and asks more if it's starved.
pub fn requests_for(command: Percent, flow: Flow, wanted: Flow) -> Requests {
  claim (result > 0) == (command >= 95 and flow * 100 < wanted * 95)

  if command < 95 or flow * 100 >= wanted * 95 { return 0 }
  if flow * 100 < wanted * 50 { 3 } else if flow * 100 < wanted * 70 { 2 } else { 1 }
}

// This goes by the temperature as it's shown, so that the word never disagrees with the number.
pub fn Room.comfort(self) -> Comfort {
  claim if 0.0 <= @temperature <= 20.44 { result == :cold }
  claim if 20.46 <= @temperature <= 24.04 { result == :comfortable }
  claim if 24.06 <= @temperature <= 26.04 { result == :warm }
  claim if 26.06 <= @temperature <= 100.0 { result == :hot }

  shown = @temperature.round_to(1)
  if shown < 20.5 { return :cold }
  if shown <= 24.0 { :comfortable } else if shown <= 26.0 { :warm } else { :hot }
}

// A test can hold the damper at an opening. Otherwise the thermostat moves it.
pub fn Room.after_minute(self, minute: Size, flow: Flow, held: Percent?) -> Room {
  claim result.place == @place and result.fault == @fault
  claim if held is some(opening) { result.command == max(opening, @place.minimum) }

  command = held else @command_seeking(flow)
  Room {
    ..self,
    command: command.clamp(@place.minimum, 100),
    temperature: @temperature + @warming(minute, flow),
  }
}

// Makes up about half of the gap between the air that the room gets and the air that it wants.
fn Room.command_seeking(self, flow: Flow) -> Percent {
  shortfall = 1.0 - F64(flow) / F64(@wanted())
  step = (0.5 * F64(@command) * shortfall).round().to_int_clamped(-12, 12)
  (@command + step).clamp(0, 100)
}

// The degrees that the room gains in a minute.
fn Room.warming(self, minute: Size, flow: Flow) -> F64 {
  size = F64(@place.rated)
  heater = if @fault is some(:heater(watts)) { F64(watts) } else { 0.0 }
  gained = size * peak_watts * activity(@place, minute) + heater
  to_walls = size * wall_watts_per_degree * (@temperature - corridor_temperature)
  to_air = F64(flow) / 1000.0 * air_heat_capacity * (@temperature - supply_temperature)
  (gained - to_walls - to_air) * 60.0 / (size * joules_per_degree)
}

// The share of its peak heat that a room makes, from people, machines and the sun.
fn activity(place: Place, minute: Size) -> F64 {
  from_peak = F64(minute - (place.busiest - opening_hour) * 60) / F64(minutes_a_day)
  0.8 + 0.2 * (tau * from_peak.floor_mod(1.0)).cos()
}
