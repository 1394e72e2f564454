// Turns generated moves into a scenario with three rooms and two buses.
import /src/node { NodeId }
import /src/order { Action, Instruction }
import /src/radio { Conditions }
import /src/scenario { Change, Event, Scenario }

// With so few of each thing, generated events often meet.
pub type Room = Int where 0 <= it < 3
pub type Bus = Int where 3 <= it < 5
pub type AnyNode = Int where 0 <= it < 5
pub type Trip = first | second

pub type SampleAction =
  | quay
  | abbey
  | town_hall
  | hospital
  | cancel
  | lift
  | lift_detour
  | lift_short_turn

pub type Pause = no_time | seconds | minutes | hours

pub type Move =
  | order(Room, Trip, SampleAction)
  | everyone_orders(SampleAction, SampleAction, SampleAction)
  | phone(Room, Bus, Trip)
  | crash(AnyNode)
  | crash_on_save(AnyNode)
  | restart(AnyNode)
  | out_of_range(AnyNode)
  | in_range(AnyNode)
  | cut(Room, AnyNode)
  | slow(Room, AnyNode)
  | mend(Room, AnyNode)

pub type Moves = List<(Pause, Move)> where it.size <= 40
pub type Weather = fair | foul

table length(pause: Pause) -> Duration {
  :no_time => 0s
  :seconds => 5s
  :minutes => 3m
  :hours   => 2h
}

fn issue(trip: Trip, sample: SampleAction) -> Change {
  action: Action = match sample {
    :quay | :abbey => :detour(sample.name)
    :town_hall | :hospital => :short_turn(sample.name)
    :cancel => :cancel
    :lift => :lift
    :lift_detour => :lift_detour
    :lift_short_turn => :lift_short_turn
  }

  :issue(Instruction { trip: trip.name, action })
}

fn changes(move: Move) -> List<(NodeId, Change)> {
  match move {
    :order(room, trip, sample) => [(room, issue(trip, sample))]
    :everyone_orders(a, b, c) => [
      (0, issue(:first, a)),
      (1, issue(:first, b)),
      (2, issue(:first, c)),
    ]
    :phone(room, bus, trip) => [(room, :phone(bus, trip.name))]
    :crash(node) => [(node, :crash)]
    :crash_on_save(node) => [(node, :crash_on_save)]
    :restart(node) => [(node, :restart)]
    :out_of_range(node) => [(node, :out_of_range)]
    :in_range(node) => [(node, :in_range)]
    :cut(room, node) => [(room, :link(node, :cut))]
    :slow(room, node) => [(room, :link(node, :slow(20m)))]
    :mend(room, node) => [(room, :link(node, :clear))]
  }
}

pub fn scenario_of(moves: Moves, weather: Weather, seed: Int) -> Scenario {
  var events = List<Event>(), at = 0s
  for (pause, move) in moves {
    at += length(pause)
    for (node, change) in changes(move) { events.push(Event { at, node, change }) }
  }

  conditions = match weather {
    :fair => Conditions {}
    :foul => Conditions { loss: 60, repeat: 50, max_delay: 5m }
  }

  Scenario { rooms: ["a", "b", "c"], buses: ["d", "e"], conditions, seed, events }
}
