// Checks what a run's summary tells the user against the model.
import /src/cluster { Cluster }
import /src/node { NodeId }
import /src/order { OrderId }
import /src/report { Report }
import /src/scenario { Scenario }
import /src/script { instruction_text, time_text }
import ./model { Model }

pub fn expect_summary_agrees(scenario: Scenario, cluster: Cluster, model: Model) {
  report = Report(scenario, cluster)
  expect_orders_accounted_for(scenario, cluster, report)
  summary = report.summary()
  expect_trips_listed(scenario, model, summary)
  expect_clashes_listed(scenario, model, summary)
  expect_laggards_listed(scenario, model, summary)
  expect_undelivered_listed(scenario, model, summary)
}

fn Model.order_text(self, scenario: Scenario, id: OrderId) -> Text {
  given = @given[id]
  "{scenario.rooms[given.room]}#{id.number} ({instruction_text(given.trip, given.action)})"
}

// The cells of the summary's table that has this heading, or no rows if it isn't there.
fn table_rows(summary: Str, heading: Str) -> List<List<Text>> {
  section = summary.split_text("\n\n").first_where(part => part.starts_with(heading)) else return []
  section.lines()[1..].map(line => {
    line.split_text("  ").filter_map(cell => if cell.is_blank() { none } else { Text(cell.trim()) })
  })
}

// The user is told what each running bus follows.
fn expect_trips_listed(scenario: Scenario, model: Model, summary: Str) {
  var followers = Map<(Text, Text), Int>()
  for trip in Set.of(model.given.values().map(given => given.trip)) {
    for bus in scenario.rooms.size..model.applied.size {
      if model.down.has(bus) { continue }
      choice = model.follows(bus, trip).map(id => model.order_text(scenario, id))
      followers.increment(
        (trip, if choice.is_empty() { "no order yet" } else { choice.join(" and ") })
      )
    }
  }

  var rows = List<List<Text>>()
  for (trip, choice), count in followers {
    rows.push([trip, "{count} of {scenario.buses.size}", choice])
  }

  expect table_rows(summary, "Trip").sorted() == rows.sorted()
}

// The user is told of every clash among all the orders that were given, whoever has heard them.
fn expect_clashes_listed(scenario: Scenario, model: Model, summary: Str) {
  var expected = List<(Text, Text, List<Text>)>()
  for (winner, loser) in model.clashes_among(Set.of(model.given.keys())) {
    var reporters = List<Text>()
    for room, name in scenario.rooms {
      if model.reported[room].has((winner, loser)) { reporters.push(name) }
    }

    if reporters.is_empty() { reporters.push("no room yet") }
    orders = "{model.order_text(scenario, winner)} beats {model.order_text(scenario, loser)}"
    status = if model.is_closed(winner, loser) { "closed" } else { "open" }
    expected.push((orders, status, reporters.sorted()))
  }

  listed = table_rows(summary, "Clash at").map(row => {
    (row[3], row[2], row[1].split_text(", ").map(name => Text(name)).sorted())
  })

  expect listed.sorted() == expected.sorted()
}

// The user is told of each node that's down or lacks an order.
fn expect_laggards_listed(scenario: Scenario, model: Model, summary: Str) {
  total = model.given.size
  for node, applied in model.applied {
    line = summary.lines().first_where(line => line.starts_with("{scenario.name(node)} is "))
    expect (line is not none) == (model.down.has(node) or applied.size < total)
    if line is some(text) {
      expect text.contains(" is down, ") == model.down.has(node)
      expect text.contains(" has {applied.size} of {total} ")
    }
  }

  expect summary.contains("every node had every order")
    == (total > 0 and model.applied.all(applied => applied.size == total))
}

// The user is told of each order that no bus has applied, as they were issued, and of no other.
// Only the lost orders come between those and the totals.
fn expect_undelivered_listed(scenario: Scenario, model: Model, summary: Str) {
  buses = model.applied[scenario.rooms.size..]
  undelivered = model.given.keys().filter(id => not buses.any(applied => applied.has(id)))
  expect summary.count("No bus has") == undelivered.size
  if undelivered.is_empty() { return }

  sections = summary.split_text("\n\n").filter(section => not section.contains(" lost an order "))
  lines = undelivered.map(id => "No bus has {model.order_text(scenario, id)}.")
  expect sections[sections.size - 2] == lines.join("\n")
}

// The timeline says what became of each order in the script, and of no other. The totals count each
// once, and the lost ones are named just above them.
fn expect_orders_accounted_for(scenario: Scenario, cluster: Cluster, report: Report) {
  orders = scenario.events.filter(event => event.change is :issue(_))
  lines = cluster.timeline.map(entry => report.timeline_line(entry)).filter(line => {
    is_order = not line.contains(": crash") and not line.contains(": phone ")
    line.contains(" issues") or (line.contains(" skipped: ") and is_order)
  })

  expect lines.size == orders.size
  var issued = Map<NodeId, Int>(), skipped = 0, lost = List<Text>()
  for at, event in orders {
    (time, room) = (time_text(event.at), scenario.name(event.node))
    words = script.change_text(scenario, event.change)
    if lines[at] == "{time} {room} is down, so this is skipped: {words}\n" {
      skipped += 1
    } else if lines[at] == "{time} {room} crashes while saving, and never issues: {words}\n" {
      lost.push("{room} lost an order in a crash at {time}: {words}")
    } else {
      issued.increment(event.node)
      expect lines[at] == "{time} {room} issues {room}#{issued[event.node]} ({words})\n"
    }
  }

  var totals = "Orders: {issued.values().sum()} issued"
  if skipped > 0 { totals.add(", {skipped} skipped as the room was down") }
  if not lost.is_empty() { totals.add(", {lost.size} lost in a crash") }

  summary = report.summary()
  sections = summary.split_text("\n\n").list()
  expect sections[sections.size - 1].starts_with("{totals}.\n")
  expect summary.count(" lost an order ") == lost.size
  if not lost.is_empty() { expect sections[sections.size - 2] == lost.join("\n") }
}
