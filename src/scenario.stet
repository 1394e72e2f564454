// What happens in one run: who is in the cluster, how good the radio is, and what befalls them.
import ./node { NodeId, Roster }
import ./order { Instruction }
import ./radio { Conditions, Link }

pub type Change =
  | issue(Instruction)
  | phone(bus: NodeId, trip: Text)
  | crash
  | crash_on_save  // The node will crash partway through its next save.
  | restart
  | out_of_range
  | in_range
  | link(to: NodeId, Link)

pub data Event { at: Duration, node: NodeId, change: Change }

pub data Scenario {
  rooms: List<Text>,
  buses: List<Text>,
  conditions: Conditions = Conditions {},
  seed: Int = 1,
  events: List<Event> = [],  // in order of time
} where not rooms.is_empty()

pub fn Scenario.roster(self) -> Roster {
  Roster { room_count: @rooms.size, node_count: @rooms.size + @buses.size }
}

pub fn Scenario.name(self, node: NodeId) -> Str {
  if node < @rooms.size { @rooms[node] } else { @buses[node - @rooms.size] }
}
