// Makes up a day of orders and mishaps. Every mishap ends, so all the nodes should catch up.
import cli
import random
import ./node { NodeId }
import ./order { Action, Instruction }
import ./scenario { Change, Event, Scenario }
import ./script { max_hours }

pub type Count = Int where 1 <= it <= 1_000_000_000  // Memory runs out well before this.
pub type Hours = Int where 1 <= it <= max_hours

pub data City {
  rooms: Count = 3,     // how many control rooms
  buses: Count = 20,    // how many buses
  trips: Count = 10,    // how many trips the orders are spread over
  orders: Count = 100,  // how many orders the rooms give in all
  hours: Hours = 18,    // how long the day lasts
  seed: Int = 1,        // the same seed gives the same day
}

pub City is cli.Cli

const roads: List<Text> = ["Mill Street", "Abbey Road", "Harbor Lane", "the ring road"]
const stops: List<Text> = ["Town Hall", "Central Station", "the hospital"]

type Day { rng: random.Rng, length: Duration, events: List<Event> = [] }

pub fn scenario(city: City) -> Scenario {
  var day = Day { rng: random.new(city.seed), length: city.hours * 1h }
  for _ in 0..city.orders { day.add_order(city) }
  for node in 0..city.rooms + city.buses { day.add_mishaps(city, node) }
  day.events.sort_by(event => event.at)
  Scenario {
    rooms: List.filled_by(city.rooms, index => "room{index + 1}"),
    buses: List.filled_by(city.buses, index => "bus{index + 1}"),
    seed: city.seed,
    events: day.events,
  }
}

fn Day.add_order(edit self, city: City) {
  action: Action = match @rng.below(10) {
    0..=3 => :detour(roads[@rng.below(roads.size)])
    4..=5 => :short_turn(stops[@rng.below(stops.size)])
    6 => :cancel
    7 => :lift_detour
    8 => :lift_short_turn
    else => :lift
  }

  instruction = Instruction { trip: "trip{@rng.between(1, city.trips)}", action }
  at = @duration_up_to(@length)
  @events.push(Event { at, node: @rng.below(city.rooms), change: :issue(instruction) })
}

fn Day.add_mishaps(edit self, city: City, node: NodeId) {
  longest_outage = if node < city.rooms { 2h } else { 8h }
  if @rng.chance(0.7) { @add_spell(node, :out_of_range, :in_range, longest_outage) }
  if @rng.chance(0.4) { @add_spell(node, :crash, :restart, 1h) }
  if @rng.chance(0.4) { @add_spell(node, :crash_on_save, :restart, 1h) }

  room = @rng.below(city.rooms)
  if room != node and @rng.chance(0.5) {
    trouble: Change = :link(room, if @rng.chance(0.5) { :cut } else { :slow(20m) })
    @add_spell(node, trouble, :link(room, :clear), 3h)
  }
}

// Adds a mishap and its end, both within the day.
fn Day.add_spell(edit self, node: NodeId, start: Change, end: Change, longest: Duration) {
  length = @duration_up_to(min(longest, @length))
  at = @duration_up_to(@length - length)
  @events.push(Event { at, node, change: start })
  @events.push(Event { at: at + length, node, change: end })
}

// In whole seconds, as a script's times are.
fn Day.duration_up_to(edit self, limit: Duration) -> Duration {
  @rng.between(0, limit.seconds()) * 1s
}
