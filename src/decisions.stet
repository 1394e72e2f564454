// Which clashes still need a decision, given all the orders that were issued.
import ./clash { Clash }
import ./order { Kind, Order, OrderId, SharedOrder, VectorClock, can_end }
import ./board

pub type Status = open | closed

// A day can have far more clashes than orders, so this saves searching the orders for each.
pub type Decisions {
  pub readonly issued: ProofOnly<List<SharedOrder>> = proof_only([]),
  // For a trip and a kind, all that rooms knew of as they gave it orders that can end that kind.
  known: Map<(Text, Kind), VectorClock> = Map(),
}
  claim every trip: Text {
    every kind: Kind {
      every id: OrderId {
        (@known.get((trip, kind)) is some(clock) and clock.has(id)) == any later in @issued {
          later.trip == trip and later.after.has(id) and can_end(later.action, kind)
        }
      }
    }
  }

pub fn Decisions.new(issued: [SharedOrder]) -> Decisions {
  claim result.issued == issued

  var decisions = Decisions {}
  for order in issued { decisions.add(order) }
  decisions
}

fn Decisions.add(edit self, order: SharedOrder) {
  claim @issued == old @issued + [order]

  for kind in Kind.all {
    if not can_end(order.action, kind) { continue }
    @known.get_or_insert((order.trip, kind), VectorClock { counts: [] }).add_all(order.after)
  }

  @issued = proof_only(@issued + [order])
}

pub fn Decisions.status(self, clash: Clash) -> Status {
  // It's closed if an order ends either side, or follows a losing lift and can end the winner.
  claim (result is :closed)
    == (board.is_ended(clash.winner, @issued)
      or board.is_ended(clash.loser, @issued)
      or (clash.loser.kind() is :lift and any later in @issued {
        later.trip == clash.loser.trip
          and later.depends_on(clash.loser)
          and can_end(later.action, clash.winner.kind())
      }))

  Clash { winner, loser } = clash
  is_closed = @is_followed_up(winner, winner.kind())
    or @is_followed_up(loser, if loser.kind() is :lift { winner.kind() } else { loser.kind() })
  if is_closed { :closed } else { :open }
}

// Whether a room that knew of `order` has given its trip one that can end orders of this kind.
fn Decisions.is_followed_up(self, order: Order, kind: Kind) -> Bool {
  @known.get((order.trip, kind)) is some(clock) and clock.has(order.id)
}
