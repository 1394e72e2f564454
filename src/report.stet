// Puts a finished run into words.
import unicode
import ./audit { Breach, Findings, Pair }
import ./clash { Clash }
import ./cluster { Cluster }
import ./decisions { Decisions }
import ./machine { Machine }
import ./node { NodeId }
import ./order { Order, OrderId, SharedOrder, VectorClock }
import ./scenario { Scenario }
import ./script { change_text, instruction_text, time_text }
import ./timeline { Entry }

pub type Report {
  scenario: read Scenario,
  cluster: read Cluster,
  orders: List<SharedOrder>,  // all that were issued
  findings: Findings,
}

pub fn Report.new(scenario: Scenario, cluster: Cluster) -> Report {
  orders =
    cluster.timeline.filter_map(entry => if entry.what is :issued(order) { order } else { none })
  Report { scenario, cluster, orders, findings: audit.check(scenario, audit.endings(cluster)) }
}

pub fn Report.passed(self) -> Bool { @findings.breaches.is_empty() and @findings.is_caught_up }

pub fn Report.timeline_line(self, entry: Entry) -> Text {
  what = match entry.what {
    :issued(order) => "issues {@order_text(order)}"
    :applied(order) => "applies {@order_text(order)}"
    :held(order) => "holds {@id_text(order.id)}, which came early"
    :ignored(order) => "ignores {@id_text(order.id)}, which it already has"
    :reported(clash) => "reports a clash: {@clash_text(clash)}"
    :changed(change) => "* {change_text(@scenario, change)}"
    :skipped(change) => "is down, so this is skipped: {change_text(@scenario, change)}"
    :lost(order) =>
      "crashes while saving, and never issues: {instruction_text(order.trip, order.action)}"
    :crashed_on_save(unsaved) =>
      "crashes while saving, and loses {unsaved.with_noun("order", "orders")}"
  }

  "{time_text(entry.at)} {@scenario.name(entry.node)} {what}\n"
}

pub fn Report.summary(self) -> Text {
  sections = [@trips(), @clashes(), @laggards(), @undelivered(), @losses(), @totals() + @verdict()]
  sections.filter(section => not section.is_empty()).join("\n")
}

// What the running buses follow. A trip only has several rows if some of them are behind.
fn Report.trips(self) -> Text {
  var rows = List<List<Text>>()
  for trip in Set.of(@orders.map(order => order.trip)).keys().sorted() {
    var followers = Map<List<SharedOrder>, Int>()
    for machine in @cluster.machines[@scenario.rooms.size..] {
      if machine.node is some(bus) { followers.increment(bus.board.in_force(trip)) }
    }

    for choice, count in followers {
      rows.push([trip, "{count} of {@scenario.buses.size}", @following_text(choice)])
    }
  }

  table_text(["Trip", "Buses", "Following"], rows)
}

// Each clash once, with when it was first reported. Those that no room could report come last.
fn Report.clashes(self) -> Text {
  decisions = Decisions(@orders)
  var rows = Map<(OrderId, OrderId), List<Text>>()
  for entry in @cluster.timeline {
    :reported(clash) = entry.what else continue
    room = @scenario.name(entry.node)
    pair = (clash.winner.id, clash.loser.id)
    if edit rows.get(pair) is some(row) {
      row[1].add(", {room}")
    } else {
      rows[pair] = [time_text(entry.at), room, decisions.status(clash).name, @clash_text(clash)]
    }
  }

  by_id = Map.of(@orders, order => (order.id, order))
  for (a, b) in @findings.clashes {
    if rows.has((a, b)) or rows.has((b, a)) { continue }
    unheard = clash.between(by_id[a], by_id[b])
    rows[(a, b)] = ["-", "no room yet", decisions.status(unheard).name, @clash_text(unheard)]
  }

  table_text(["Clash at", "Reported by", "Status", "Orders"], rows.values())
}

fn table_text(heading: List<Text>, rows: List<List<Text>>) -> Text {
  if rows.is_empty() { "" } else { unicode.format_table([heading] + rows, []) }
}

// The nodes that are down, or lack some orders.
fn Report.laggards(self) -> Text {
  var text = ""
  for id, machine in @cluster.machines {
    if machine.node is not none and machine.disk.size == @orders.size { continue }
    total = @orders.size.with_noun("order", "orders")
    text.add(
      "{@scenario.name(id)} is {@condition(id)}, and has {machine.disk.size.with_commas()} of {total}.\n"
    )
  }

  text
}

fn Report.condition(self, id: NodeId) -> Str {
  if @cluster.machines[id].node is none { return "down" }
  if @cluster.radio.is_in_range(id) { "running" } else { "out of range" }
}

// The orders that no bus has applied, as they were issued.
fn Report.undelivered(self) -> Text {
  buses = @cluster.machines[@scenario.rooms.size..]
  saved_by_none(@orders, buses).map(order => "No bus has {@order_text(order)}.\n").join("")
}

fn saved_by_none(orders: [SharedOrder], machines: [Machine]) -> List<SharedOrder> {
  claim result
    == orders.filter(order => not any machine in machines { machine.has_saved(order.id) })

  var saved = VectorClock { counts: [] }
  for done, machine in machines {
    invariant every id: OrderId {
      saved.has(id) == any earlier in machines[..done] { earlier.has_saved(id) }
    }

    spec before = saved
    for at, order in machine.disk {
      invariant saved.has_all(before)
        and every earlier in machine.disk[..at] { saved.has(earlier.id) }

      saved.add(order.id)
    }
  }

  orders.filter(order => not saved.has(order.id))
}

// The orders that their rooms lost in a crash, as they happened.
fn Report.losses(self) -> Text {
  var text = ""
  for entry in @cluster.timeline {
    :lost(order) = entry.what else continue
    room = @scenario.name(entry.node)
    words = instruction_text(order.trip, order.action)
    text.add("{room} lost an order in a crash at {time_text(entry.at)}: {words}\n")
  }

  text
}

fn Report.totals(self) -> Text {
  traffic = @cluster.radio.traffic
  timeline = @cluster.timeline
  skipped = timeline.count(entry => entry.what is :skipped(change) and change is :issue(_))
  lost = timeline.count(entry => entry.what is :lost(_))
  held = timeline.count(entry => entry.what is :held(_))
  ignored = timeline.count(entry => entry.what is :ignored(_))
  skips = if skipped > 0 { ", {skipped.with_commas()} skipped as the room was down" } else { "" }
  losses = if lost > 0 { ", {lost.with_commas()} lost in a crash" } else { "" }
  """
    Orders: {@orders.size.with_commas()} issued{skips}{losses}.
    Radio: {traffic.sent.with_commas()} sent, {traffic.repeated.with_commas()} repeated, {traffic.lost.with_commas()} lost.
    Arrivals: {held.with_commas()} held as early, {ignored.with_commas()} ignored as repeats.

    """
}

fn Report.verdict(self) -> Text {
  var text = ""
  for breach in @findings.breaches { text.add("FAILED: {@breach_text(breach)}.\n") }
  if @findings.breaches.is_empty() { text.add("OK: no order was applied early or twice.\n") }

  if not @findings.is_caught_up {
    text.add("FAILED: some nodes were still behind after a day with no progress.\n")
  } else if not @orders.is_empty() {
    everyone = @cluster.machines.all(machine => machine.disk.size == @orders.size)
    reach = if everyone { "every order" } else { "all the orders within its reach" }
    text.add("OK: every node had {reach} by {time_text(@cluster.last_progress)}.\n")
  }

  text
}

fn Report.breach_text(self, breach: Breach) -> Text {
  match breach {
    :too_early(node, order, missing) =>
      "{@scenario.name(node)} applied {@id_text(order)} before {@id_text(missing)}"
    :twice(node, order) => "{@scenario.name(node)} applied {@id_text(order)} twice"
    :never_issued(node, order) =>
      "{@scenario.name(node)} applied {@id_text(order)}, which its room has no record of"
    :disagrees(node, other, trip) => "{@scenario.name(node)} has the same orders as {@scenario.name(other)}, but follows another for {trip}"
    :unreported(room, pair) =>
      "{@scenario.name(room)} didn't report the clash of {@pair_text(pair)}"
    :reported_twice(node, pair) =>
      "{@scenario.name(node)} reported the clash of {@pair_text(pair)} twice"
    :false_report(node, pair) =>
      "{@scenario.name(node)} wrongly reported a clash of {@pair_text(pair)}"
  }
}

fn Report.following_text(self, orders: [SharedOrder]) -> Text {
  if orders.is_empty() { return "no order yet" }
  orders.map(order => @order_text(order)).join(" and ")
}

fn Report.clash_text(self, clash: Clash) -> Text {
  "{@order_text(clash.winner)} beats {@order_text(clash.loser)}"
}

fn Report.pair_text(self, pair: Pair) -> Text { "{@id_text(pair.0)} and {@id_text(pair.1)}" }

fn Report.order_text(self, order: Order) -> Text {
  "{@id_text(order.id)} ({instruction_text(order.trip, order.action)})"
}

fn Report.id_text(self, id: OrderId) -> Text { "{@scenario.rooms[id.room]}#{id.number}" }
