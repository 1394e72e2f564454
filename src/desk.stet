// What a room keeps for its controllers, and a bus has no need of: the clashes that it reports, and
// an index for its calls. It's all worked out from the orders that the room has applied.
import ./clash { Clash, clashes_among, for_trip, is_clash }
import ./latest { Latest }
import ./ledger { Ledger }
import ./order { SharedOrder }

pub type Desk {
  pub readonly clashes: List<Clash> = [],  // oldest first
  pub readonly latest: Latest = Latest(),
  // All of each trip's orders, so that a search for clashes needn't look at other trips.
  by_trip: Map<Text, List<SharedOrder>> = Map(),
}
  claim every trip: Text {
    (@by_trip.get(trip) else []) == for_trip(@latest.added, trip)
  }

  // A room reports every clash among the orders that it has.
  claim every winner in @latest.added {
    every loser in @latest.added {
      if is_clash(winner, loser) and not loser.outranks(winner) {
        @clashes.has(Clash { winner, loser })
      }
    }
  }

  // Nothing else is reported as one.
  claim every found in @clashes {
    is_clash(found.winner, found.loser)
      and found.winner.outranks(found.loser)
      and @latest.added.has(found.winner)
      and @latest.added.has(found.loser)
  }

  // No clash is listed twice.
  claim @clashes.all_distinct(found => found)

  // Clashes are only ever added at the end of the list.
  claim every method { (old @clashes).is_prefix_of(@clashes) }

  // The list depends only on the orders that were applied, so a restart gives the same one.
  claim @clashes == clashes_among(@latest.added)

// Whether the desk has been given just this ledger's orders.
pub spec fn Desk.is_in_step_with(self, ledger: Ledger) -> Bool { @latest.added == ledger.orders }

pub fn Desk.new() -> Desk {
  claim result.latest.added.is_empty()

  Desk {}
}

// Takes note of an order that's about to be added to the room's ledger.
pub fn Desk.add(edit self, order: SharedOrder, ledger: Ledger) {
  proved require @is_in_step_with(ledger), ledger.is_ready(order)
  claim @latest.added == ledger.orders + [order]

  edit same_trip = @by_trip.get_or_insert(order.trip, [])
  @clashes.append(clash.find(ledger, order, same_trip))
  same_trip.push(order)
  @latest.add(order)
}
