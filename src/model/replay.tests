// Builds the model from a run's timeline, and checks each order and each call along the way.
import /src/cluster { Cluster }
import /src/node { NodeId }
import /src/order { OrderId }
import /src/timeline { Entry }
import ./model { CallResult, Given, Model }

pub fn replay(cluster: Cluster) -> Model {
  nodes = cluster.machines.size
  var model = Model {
    applied: List.filled(nodes, Set()),
    held: List.filled(nodes, Set()),
    reported: List.filled(nodes, Set()),
  }

  for at, entry in cluster.timeline {
    if entry.what is :changed(change) and change is :phone(bus, trip) {
      expect not model.down.has(entry.node)
      lines = lines_of_call(cluster.timeline[at..])
      expect_call_shown(lines, bus, model.call(entry.node, bus, trip))
    }

    edit applied = model.applied[entry.node]
    match entry.what {
      :issued(order) => {
        expect not model.given.has(order.id)
        model.given[order.id] = Given {
          room: entry.node,
          trip: order.trip,
          action: order.action,
          depends_on: applied,
        }

        applied.add(order.id)
      }
      :applied(order) => {
        given = model.given[order.id]
        expect order.trip == given.trip and order.action == given.action
        expect applied.has_all(given.depends_on)
        expect not applied.has(order.id)
        applied.add(order.id)
      }
      :held(order) => model.held[entry.node].add(order.id)
      :reported(clash) => {
        pair = (clash.winner.id, clash.loser.id)
        expect not model.reported[entry.node].has(pair)
        model.reported[entry.node].add(pair)
      }
      :lost(_) | :crashed_on_save(_) => {
        expect not model.down.has(entry.node)
        model.down.add(entry.node)
      }
      :skipped(_) => expect model.down.has(entry.node)
      :changed(change) if change is :crash => model.down.add(entry.node)
      :changed(change) if change is :restart => {
        _ = model.down.swap_remove(entry.node)
        model.held[entry.node] = Set()
      }
      else => {}
    }
  }

  model
}

// The lines that follow a call, up to the next event or moment. No radio here is instant.
fn lines_of_call(from_call: [Entry]) -> [Entry] {
  end = from_call[1..].find_where(entry => {
    entry.at != from_call[0].at or entry.what is :changed(_) | :skipped(_) | :issued(_) | :lost(_)
  })

  from_call[1..][..end else from_call.size - 1]
}

// A call's lines show all that it should bring, unless the bus crashes partway through saving that.
fn expect_call_shown(lines: [Entry], bus: NodeId, call: CallResult) {
  if call.applied.is_empty() { expect lines.is_empty() }

  var applied = List<OrderId>(), ignored = List<OrderId>(), unsaved: Size? = none
  for line in lines {
    expect line.node == bus
    match line.what {
      :applied(order) => applied.push(order.id)
      :ignored(order) => ignored.push(order.id)
      :crashed_on_save(count) => unsaved = count
      else => expect false
    }
  }

  expect call.applied.has_all(Set.of(applied))
  if unsaved is some(count) {
    expect applied.size + count == call.applied.size and ignored.is_empty()
  } else {
    expect applied.size == call.applied.size and ignored == call.ignored
  }

  // A held order is applied as soon as it can be, and the rest as the room got them.
  fresh = applied.filter(id => call.fresh.has(id))
  expect fresh[..] == call.fresh.first_items(fresh.size)
}
