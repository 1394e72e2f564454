// A simulated network that loses, delays and repeats messages. Times count from midnight.
import random
import ./node { Message, NodeId }

pub type Percent = Int where 0 <= it <= 100

// Each message gets a delay of its own, so messages overtake each other.
pub data Conditions {
  loss: Percent = 10,
  repeat: Percent = 5,
  min_delay: Duration = 100ms,
  max_delay: Duration = 20s,
} where 0s <= min_delay <= max_delay

// The state of the path between two nodes, which is the same in both directions.
pub type Link = clear | slow(by: Duration) | cut

pub data Packet { from: NodeId, to: NodeId, message: Message }

// `lost` counts every copy that didn't arrive, whether by chance or because of an outage.
pub data Traffic { sent: Size = 0, repeated: Size = 0, lost: Size = 0 }

// Packets that are due at the same time arrive in the order of their serial numbers.
type Flight { due: Duration, serial: Size, packet: Packet }

fn lands_first(a: Flight, b: Flight) -> Bool { (a.due, a.serial) < (b.due, b.serial) }

pub type Radio {
  conditions: Conditions,
  rng: random.Rng,
  in_flight: Heap<Flight> = Heap(),
  next_serial: Size = 0,
  out_of_range: Set<NodeId> = Set(),
  links: Map<(NodeId, NodeId), Link> = Map(),
  pub readonly traffic: Traffic = Traffic {},
  pub readonly longest_delay: Duration = 0s,  // of any message so far
}
  claim @longest_delay >= 0s

pub fn Radio.new(conditions: Conditions, rng: random.Rng) -> Radio { Radio { conditions, rng } }

pub fn Radio.set_in_range(edit self, node: NodeId, is_in_range: Bool) {
  if is_in_range { _ = @out_of_range.swap_remove(node) } else { @out_of_range.add(node) }
}

pub fn Radio.is_in_range(self, node: NodeId) -> Bool { not @out_of_range.has(node) }

pub fn Radio.set_link(edit self, a: NodeId, b: NodeId, link: Link) {
  @links[(min(a, b), max(a, b))] = link
}

fn Radio.link(self, a: NodeId, b: NodeId) -> Link { @links.get((min(a, b), max(a, b))) else :clear }

pub fn Radio.connects(self, a: NodeId, b: NodeId) -> Bool {
  @is_in_range(a) and @is_in_range(b) and @link(a, b) is not :cut
}

pub fn Radio.send(edit self, now: Duration, take packet: Packet) {
  @traffic.sent += 1
  if @happens(@conditions.repeat) {
    @traffic.repeated += 1
    @launch(now, packet)
  }

  @launch(now, packet)
}

fn Radio.launch(edit self, now: Duration, take packet: Packet) {
  if not @connects(packet.from, packet.to) or @happens(@conditions.loss) {
    @traffic.lost += 1
    return
  }

  var delay = @rng.between(@conditions.min_delay.micros(), @conditions.max_delay.micros()) * 1us
  if @link(packet.from, packet.to) is :slow(by) { delay += by }
  @longest_delay = max(@longest_delay, delay)
  @in_flight.push(Flight { due: now + delay, serial: @next_serial, packet }, lands_first)
  @next_serial += 1
}

fn Radio.happens(edit self, chance: Percent) -> Bool { @rng.below(100) < chance }

// When the next packet is due, or none if nothing is in flight.
pub fn Radio.next_due(self) -> Duration? { @in_flight.peek()?.due }

// Whether any orders or any answer to a poll is in flight. An answer counts even if it has no
// orders, since it may prompt its receiver to hand some back.
pub fn Radio.is_carrying_more_than_polls(self) -> Bool {
  @in_flight.unordered().any(flight => flight.packet.message is not :poll(_))
}

// Takes the packet that's due next. It's lost if its receiver has gone out of range since it was
// sent, or its link has been cut.
pub fn Radio.land(edit self) -> Packet? {
  Flight { packet, .. } = try @in_flight.pop(lands_first)
  if @is_in_range(packet.to) and @link(packet.from, packet.to) is not :cut { return packet }
  @traffic.lost += 1
  none
}
