// A slow model of the rules, written from the spec's words. For each order, it keeps the set of all
// that its room had issued or applied. It has no vector clocks, and calls nothing in the program.
import /src/node { NodeId }
import /src/order { Action, OrderId }

pub data Given { room: NodeId, trip: Text, action: Action, depends_on: Set<OrderId> }

pub data Model {
  given: Map<OrderId, Given> = Map(),
  applied: List<Set<OrderId>>,  // for each node, oldest first
  held: List<Set<OrderId>>,  // for each node, all that it has held since it last started
  reported: List<Set<(OrderId, OrderId)>>,  // for each node, as (winner, loser)
  down: Set<NodeId> = Set(),
}

// The lowest wins a tie-break.
fn Given.rank(self) -> (Int, Int) {
  match @action {
    :cancel => (1, @room)
    :short_turn(_) => (2, @room)
    :detour(_) => (3, @room)
    :lift | :lift_detour | :lift_short_turn => (4, @room)
  }
}

fn Given.is_lift(self) -> Bool { @action is :lift | :lift_detour | :lift_short_turn }

// Whether this order's kind can end the other's.
fn Given.can_end(self, other: Given) -> Bool {
  match @action {
    :detour(_) => other.action is :detour(_) | :cancel
    :short_turn(_) => other.action is :short_turn(_) | :cancel
    :cancel | :lift => not other.is_lift()
    :lift_detour => other.action is :detour(_)
    :lift_short_turn => other.action is :short_turn(_)
  }
}

fn Model.ends(self, later: OrderId, earlier: OrderId) -> Bool {
  a = @given[later]
  b = @given[earlier]
  a.trip == b.trip and a.depends_on.has(earlier) and a.can_end(b)
}

pub fn Model.follows(self, node: NodeId, trip: Str) -> List<OrderId> {
  ids = @applied[node].keys().filter(id => @given[id].trip == trip).sorted_by(id => @given[id].room)
  standing = ids.filter(id => not ids.any(other => @ends(other, id)))
  if standing.first_where(id => @given[id].action is :cancel) is some(id) { return [id] }

  detours = standing.filter(id => @given[id].action is :detour(_))
  short_turns = standing.filter(id => @given[id].action is :short_turn(_))
  pair = detours.first_items(1) + short_turns.first_items(1)
  if not pair.is_empty() { return pair }

  lifts = ids.filter(id => @given[id].is_lift())
  last_lifts = lifts.filter(id => not ids.any(other => @given[other].depends_on.has(id)))
  copy last_lifts.first_items(1)
}

pub fn Model.clashes(self, node: NodeId) -> Set<(OrderId, OrderId)> {
  @clashes_among(@applied[node])
}

pub fn Model.clashes_among(self, orders: Set<OrderId>) -> Set<(OrderId, OrderId)> {
  var pairs = Set<(OrderId, OrderId)>()
  for winner in orders {
    for loser in orders {
      (a, b) = (@given[winner], @given[loser])
      unaware = not a.depends_on.has(loser) and not b.depends_on.has(winner)
      at_odds = a.action != b.action and (a.can_end(b) or b.can_end(a))
      if unaware and a.trip == b.trip and at_odds and a.rank() < b.rank() {
        pairs.add((winner, loser))
      }
    }
  }

  pairs
}

pub fn Model.is_closed(self, winner: OrderId, loser: OrderId) -> Bool {
  @given.any((id, later) => {
    follows_lift = @given[loser].is_lift() and later.depends_on.has(loser)
    @ends(id, winner)
      or @ends(id, loser)
      or (follows_lift and later.can_end(@given[winner]) and later.trip == @given[winner].trip)
  })
}

// What a call should do at a bus that doesn't crash.
pub data CallResult {
  applied: Set<OrderId> = Set(),
  fresh: List<OrderId> = [],    // those that it wasn't holding, in the order that the room got them
  ignored: List<OrderId> = [],  // the trip's orders that it was holding
}

pub fn Model.call(self, room: NodeId, bus: NodeId, trip: Str) -> CallResult {
  on_offer = @applied[room].keys().filter(id => not @applied[bus].has(id))
  for_trip = on_offer.filter(id => @given[id].trip == trip)
  if @down.has(bus) or for_trip.is_empty() { return CallResult {} }

  var applied = Set.of(for_trip)
  while @next_in_call(bus, applied, on_offer) is some(id) { applied.add(id) }
  CallResult {
    applied,
    fresh: on_offer.filter(id => applied.has(id) and not @held[bus].has(id)),
    ignored: for_trip.filter(id => @held[bus].has(id)),
  }
}

// One more order that a bus applies in a call: a held one that those so far release, or else one of
// the room's that one of them depends on or is ended by.
fn Model.next_in_call(self, bus: NodeId, so_far: Set<OrderId>, on_offer: [OrderId]) -> OrderId? {
  known = @applied[bus].union(so_far)
  for id in @held[bus] {
    if not known.has(id) and known.has_all(@given[id].depends_on) { return id }
  }

  on_offer.first_where(id => {
    not known.has(id) and so_far.any(other => @given[other].depends_on.has(id) or @ends(id, other))
  })
}
