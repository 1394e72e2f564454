// Compares whole runs with a slow model that's written from the spec's words. The model keeps, for
// each order, the set of all that its room had issued or applied, and has no vector clocks.
import random
import ./audit
import ./cluster { Cluster }
import ./generate { City }
import ./node { NodeId }
import ./order { Action, Instruction, OrderId }
import ./radio { Conditions }
import ./report { Report }
import ./scenario { Change, Event, Scenario }
import ./script { instruction_text, time_text }
import ./timeline { Entry }

data Given { room: NodeId, trip: Text, action: Action, depends_on: Set<OrderId> }

type Model {
  given: Map<OrderId, Given> = Map(),
  applied: List<Set<OrderId>>,  // for each node, oldest first
  held: List<Set<OrderId>>,  // for each node, all that it has held since it last started
  reported: List<Set<(OrderId, OrderId)>>,  // for each node, as (winner, loser)
  down: Set<NodeId> = Set(),
}

// Replays a timeline, and checks each order as it's applied.
fn Model.of(cluster: Cluster) -> Model {
  nodes = cluster.machines.size
  var model = Model {
    applied: List.filled(nodes, Set()),
    held: List.filled(nodes, Set()),
    reported: List.filled(nodes, Set()),
  }

  for at, entry in cluster.timeline {
    if entry.what is :changed(change) and change is :phone(bus, trip) {
      expect not model.down.has(entry.node)
      lines = lines_of_call(cluster.timeline[at..])
      expect_call_shown(lines, bus, model.call(entry.node, bus, trip))
    }

    edit applied = model.applied[entry.node]
    match entry.what {
      :issued(order) => {
        expect not model.given.has(order.id)
        model.given[order.id] = Given {
          room: entry.node,
          trip: order.trip,
          action: order.action,
          depends_on: applied,
        }

        applied.add(order.id)
      }
      :applied(order) => {
        given = model.given[order.id]
        expect order.trip == given.trip and order.action == given.action
        expect applied.has_all(given.depends_on)
        expect not applied.has(order.id)
        applied.add(order.id)
      }
      :held(order) => model.held[entry.node].add(order.id)
      :reported(clash) => {
        pair = (clash.winner.id, clash.loser.id)
        expect not model.reported[entry.node].has(pair)
        model.reported[entry.node].add(pair)
      }
      :lost(_) | :crashed_on_save(_) => {
        expect not model.down.has(entry.node)
        model.down.add(entry.node)
      }
      :refused(_) => expect model.down.has(entry.node)
      :changed(change) if change is :crash => model.down.add(entry.node)
      :changed(change) if change is :restart => {
        _ = model.down.swap_remove(entry.node)
        model.held[entry.node] = Set()
      }
      else => {}
    }
  }

  model
}

// The lines that follow a call, up to the next event or moment. No radio here is instant.
fn lines_of_call(from_call: [Entry]) -> [Entry] {
  end = from_call[1..].find_where(entry => {
    entry.at != from_call[0].at or entry.what is :changed(_) | :refused(_) | :issued(_) | :lost(_)
  })

  from_call[1..][..end else from_call.size - 1]
}

// A call's lines show all that it should bring, unless the bus crashes partway through saving that.
fn expect_call_shown(lines: [Entry], bus: NodeId, call: CallResult) {
  if call.applied.is_empty() { expect lines.is_empty() }

  var applied = List<OrderId>(), ignored = List<OrderId>(), unsaved: Size? = none
  for line in lines {
    expect line.node == bus
    match line.what {
      :applied(order) => applied.push(order.id)
      :ignored(order) => ignored.push(order.id)
      :crashed_on_save(count) => unsaved = count
      else => expect false
    }
  }

  expect call.applied.has_all(Set.of(applied))
  if unsaved is some(count) {
    expect applied.size + count == call.applied.size and ignored.is_empty()
  } else {
    expect applied.size == call.applied.size and ignored == call.ignored
  }

  // A held order is applied as soon as it can be, and the rest as the room got them.
  fresh = applied.filter(id => call.fresh.has(id))
  expect fresh[..] == call.fresh.first_items(fresh.size)
}

// What a call should do at a bus that doesn't crash.
data CallResult {
  applied: Set<OrderId> = Set(),
  fresh: List<OrderId> = [],    // those that it wasn't holding, in the order that the room got them
  ignored: List<OrderId> = [],  // the trip's orders that it was holding
}

fn Model.call(self, room: NodeId, bus: NodeId, trip: Str) -> CallResult {
  on_offer = @applied[room].keys().filter(id => not @applied[bus].has(id))
  for_trip = on_offer.filter(id => @given[id].trip == trip)
  if @down.has(bus) or for_trip.is_empty() { return CallResult {} }

  var applied = Set.of(for_trip)
  while @next_in_call(bus, applied, on_offer) is some(id) { applied.add(id) }
  CallResult {
    applied,
    fresh: on_offer.filter(id => applied.has(id) and not @held[bus].has(id)),
    ignored: for_trip.filter(id => @held[bus].has(id)),
  }
}

// One more order that a bus applies in a call: a held one that those so far release, or else one of
// the room's that one of them depends on or is ended by.
fn Model.next_in_call(self, bus: NodeId, so_far: Set<OrderId>, on_offer: [OrderId]) -> OrderId? {
  known = @applied[bus].union(so_far)
  for id in @held[bus] {
    if not known.has(id) and known.has_all(@given[id].depends_on) { return id }
  }

  on_offer.first_where(id => {
    not known.has(id) and so_far.any(other => @given[other].depends_on.has(id) or @ends(id, other))
  })
}

// The lowest wins a tie-break.
fn Given.rank(self) -> (Int, Int) {
  match @action {
    :cancel => (1, @room)
    :short_turn(_) => (2, @room)
    :detour(_) => (3, @room)
    :lift | :lift_detour | :lift_short_turn => (4, @room)
  }
}

fn Given.is_lift(self) -> Bool { @action is :lift | :lift_detour | :lift_short_turn }

// Whether this order's kind can end the other's.
fn Given.can_end(self, other: Given) -> Bool {
  match @action {
    :detour(_) => other.action is :detour(_) | :cancel
    :short_turn(_) => other.action is :short_turn(_) | :cancel
    :cancel | :lift => not other.is_lift()
    :lift_detour => other.action is :detour(_)
    :lift_short_turn => other.action is :short_turn(_)
  }
}

fn Model.ends(self, later: OrderId, earlier: OrderId) -> Bool {
  a = @given[later]
  b = @given[earlier]
  a.trip == b.trip and a.depends_on.has(earlier) and a.can_end(b)
}

fn Model.follows(self, node: NodeId, trip: Str) -> List<OrderId> {
  ids = @applied[node].keys().filter(id => @given[id].trip == trip).sorted_by(id => @given[id].room)
  standing = ids.filter(id => not ids.any(other => @ends(other, id)))
  if standing.first_where(id => @given[id].action is :cancel) is some(id) { return [id] }

  detours = standing.filter(id => @given[id].action is :detour(_))
  short_turns = standing.filter(id => @given[id].action is :short_turn(_))
  pair = detours.first_items(1) + short_turns.first_items(1)
  if not pair.is_empty() { return pair }

  lifts = ids.filter(id => @given[id].is_lift())
  last_lifts = lifts.filter(id => not ids.any(other => @given[other].depends_on.has(id)))
  copy last_lifts.first_items(1)
}

fn Model.clashes(self, node: NodeId) -> Set<(OrderId, OrderId)> { @clashes_among(@applied[node]) }

fn Model.clashes_among(self, orders: Set<OrderId>) -> Set<(OrderId, OrderId)> {
  var pairs = Set<(OrderId, OrderId)>()
  for winner in orders {
    for loser in orders {
      (a, b) = (@given[winner], @given[loser])
      unaware = not a.depends_on.has(loser) and not b.depends_on.has(winner)
      at_odds = a.action != b.action and (a.can_end(b) or b.can_end(a))
      if unaware and a.trip == b.trip and at_odds and a.rank() < b.rank() {
        pairs.add((winner, loser))
      }
    }
  }

  pairs
}

fn Model.is_closed(self, winner: OrderId, loser: OrderId) -> Bool {
  @given.any((id, later) => {
    follows_lift = @given[loser].is_lift() and later.depends_on.has(loser)
    @ends(id, winner)
      or @ends(id, loser)
      or (follows_lift and later.can_end(@given[winner]) and later.trip == @given[winner].trip)
  })
}

// Whether the script leaves two nodes able to reach each other. The last word on each thing counts.
fn ends_connected(scenario: Scenario, a: NodeId, b: NodeId) -> Bool {
  is_out_of_range = [a, b].any(node => {
    last = scenario.events.last_where(event => {
      event.node == node and event.change is :out_of_range | :in_range
    })

    last?.change == :out_of_range
  })

  last_link = scenario.events.last_where(event => {
    event.change is :link(to, _) and ((event.node, to) == (a, b) or (event.node, to) == (b, a))
  })

  not is_out_of_range and last_link?.change is not some(:link(_, :cut))
}

// Every running node has what each running room within its reach has. This doesn't ask the cluster
// or its radio, since a run that stopped too soon would think that it had caught up.
fn expect_caught_up(scenario: Scenario, model: Model) {
  for room in 0..scenario.rooms.size {
    for node, applied in model.applied {
      are_running = not model.down.has(room) and not model.down.has(node)
      if are_running and ends_connected(scenario, room, node) {
        expect applied == model.applied[room]
      }
    }
  }
}

fn Model.order_text(self, scenario: Scenario, id: OrderId) -> Text {
  given = @given[id]
  "{scenario.rooms[given.room]}#{id.number} ({instruction_text(given.trip, given.action)})"
}

// The cells of the summary's table that has this heading, or no rows if it isn't there.
fn table_rows(summary: Str, heading: Str) -> List<List<Text>> {
  section = summary.split_text("\n\n").first_where(part => part.starts_with(heading)) else return []
  section.lines()[1..].map(line => {
    line.split_text("  ").filter_map(cell => if cell.is_blank() { none } else { Text(cell.trim()) })
  })
}

// The user is told what each running bus follows.
fn expect_trips_listed(scenario: Scenario, model: Model, summary: Str) {
  var followers = Map<(Text, Text), Int>()
  for trip in Set.of(model.given.values().map(given => given.trip)) {
    for bus in scenario.rooms.size..model.applied.size {
      if model.down.has(bus) { continue }
      choice = model.follows(bus, trip).map(id => model.order_text(scenario, id))
      followers.increment(
        (trip, if choice.is_empty() { "no order yet" } else { choice.join(" and ") })
      )
    }
  }

  var rows = List<List<Text>>()
  for (trip, choice), count in followers {
    rows.push([trip, "{count} of {scenario.buses.size}", choice])
  }

  expect table_rows(summary, "Trip").sorted() == rows.sorted()
}

// The user is told of every clash among all the orders that were given, whoever has heard them.
fn expect_clashes_listed(scenario: Scenario, model: Model, summary: Str) {
  var expected = List<(Text, Text, List<Text>)>()
  for (winner, loser) in model.clashes_among(Set.of(model.given.keys())) {
    var reporters = List<Text>()
    for room, name in scenario.rooms {
      if model.reported[room].has((winner, loser)) { reporters.push(name) }
    }

    if reporters.is_empty() { reporters.push("no room yet") }
    orders = "{model.order_text(scenario, winner)} beats {model.order_text(scenario, loser)}"
    status = if model.is_closed(winner, loser) { "closed" } else { "open" }
    expected.push((orders, status, reporters.sorted()))
  }

  listed = table_rows(summary, "Clash at").map(row => {
    (row[3], row[2], row[1].split_text(", ").map(name => Text(name)).sorted())
  })

  expect listed.sorted() == expected.sorted()
}

// The user is told of each node that's down or lacks an order.
fn expect_laggards_listed(scenario: Scenario, model: Model, summary: Str) {
  total = model.given.size
  for node, applied in model.applied {
    line = summary.lines().first_where(line => line.starts_with("{scenario.name(node)} is "))
    expect (line is not none) == (model.down.has(node) or applied.size < total)
    if line is some(text) {
      expect text.contains(" is down, ") == model.down.has(node)
      expect text.contains(" has {applied.size} of {total} ")
    }
  }

  expect summary.contains("every node had every order")
    == (total > 0 and model.applied.all(applied => applied.size == total))
}

// The user is told of each order that no bus has applied, as they were issued, and of no other.
// Only the lost orders come between those and the totals.
fn expect_undelivered_listed(scenario: Scenario, model: Model, summary: Str) {
  buses = model.applied[scenario.rooms.size..]
  undelivered = model.given.keys().filter(id => not buses.any(applied => applied.has(id)))
  expect summary.count("No bus has") == undelivered.size
  if undelivered.is_empty() { return }

  sections = summary.split_text("\n\n").filter(section => not section.contains(" lost an order "))
  lines = undelivered.map(id => "No bus has {model.order_text(scenario, id)}.")
  expect sections[sections.size - 2] == lines.join("\n")
}

// The timeline says what became of each order in the script, and of no other. The totals count each
// once, and the lost ones are named just above them.
fn expect_orders_accounted_for(scenario: Scenario, cluster: Cluster, report: Report) {
  orders = scenario.events.filter(event => event.change is :issue(_))
  lines = cluster.timeline.map(entry => report.timeline_line(entry)).filter(line => {
    is_order = not line.contains(": crash") and not line.contains(": phone ")
    line.contains(" issues") or (line.contains(" skipped: ") and is_order)
  })

  expect lines.size == orders.size
  var issued = Map<NodeId, Int>(), skipped = 0, lost = List<Text>()
  for at, event in orders {
    (time, room) = (time_text(event.at), scenario.name(event.node))
    words = script.change_text(scenario, event.change)
    if lines[at] == "{time} {room} is down, so this is skipped: {words}\n" {
      skipped += 1
    } else if lines[at] == "{time} {room} crashes while saving, and never issues: {words}\n" {
      lost.push("{room} lost an order in a crash at {time}: {words}")
    } else {
      issued.increment(event.node)
      expect lines[at] == "{time} {room} issues {room}#{issued[event.node]} ({words})\n"
    }
  }

  var totals = "Orders: {issued.values().sum()} issued"
  if skipped > 0 { totals.add(", {skipped} skipped as the room was down") }
  if not lost.is_empty() { totals.add(", {lost.size} lost in a crash") }

  summary = report.summary()
  sections = summary.split_text("\n\n").list()
  expect sections[sections.size - 1].starts_with("{totals}.\n")
  expect summary.count(" lost an order ") == lost.size
  if not lost.is_empty() { expect sections[sections.size - 2] == lost.join("\n") }
}

// Checks every rule that holds even if some nodes are left down or cut off.
fn expect_safe(scenario: Scenario, cluster: Cluster, model: Model) {
  expect cluster.timeline.map(entry => entry.at).is_sorted()
  last_applied = cluster.timeline.last_where(entry => entry.what is :issued(_) | :applied(_))
  if last_applied is some(entry) { expect cluster.last_progress == entry.at }

  findings = audit.check(scenario, audit.endings(cluster))
  expect findings.breaches == [] and findings.is_caught_up
  trips = Set.of(model.given.values().map(given => given.trip))
  for id, machine in cluster.machines {
    expect Set.of(machine.disk.map(order => order.id)) == model.applied[id]
    expect (machine.node is none) == model.down.has(id)
    expect model.clashes(id).has_all(model.reported[id])
    node = machine.node else continue
    expect node.applied() == machine.disk[..]
    for trip in trips {
      expect node.board.in_force(trip).map(order => order.id) == model.follows(id, trip)
    }

    expect model.reported[id] == if id < scenario.rooms.size { model.clashes(id) } else { Set() }
  }

  report = Report(scenario, cluster)
  expect_orders_accounted_for(scenario, cluster, report)
  summary = report.summary()
  expect_trips_listed(scenario, model, summary)
  expect_clashes_listed(scenario, model, summary)
  expect_laggards_listed(scenario, model, summary)
  expect_undelivered_listed(scenario, model, summary)
}

// Plays a scenario that ends with every node running and in reach, and checks every rule.
pub fn expect_rules_hold(scenario: Scenario) {
  cluster = cluster.play(scenario)
  model = Model.of(cluster)
  expect_safe(scenario, cluster, model)
  expect cluster.is_caught_up()
  for applied in model.applied { expect applied == Set.of(model.given.keys()) }
}

// With so few of each thing, generated events often meet.
type Room = Int where 0 <= it < 3
type Bus = Int where 3 <= it < 5
type AnyNode = Int where 0 <= it < 5
type Trip = first | second

type SampleAction =
  | quay
  | abbey
  | town_hall
  | hospital
  | cancel
  | lift
  | lift_detour
  | lift_short_turn

type Pause = no_time | seconds | minutes | hours

type Move =
  | order(Room, Trip, SampleAction)
  | everyone_orders(SampleAction, SampleAction, SampleAction)
  | phone(Room, Bus, Trip)
  | crash(AnyNode)
  | crash_on_save(AnyNode)
  | restart(AnyNode)
  | out_of_range(AnyNode)
  | in_range(AnyNode)
  | cut(Room, AnyNode)
  | slow(Room, AnyNode)
  | mend(Room, AnyNode)

type Moves = List<(Pause, Move)> where it.size <= 40
type Weather = fair | foul

table length(pause: Pause) -> Duration {
  :no_time => 0s
  :seconds => 5s
  :minutes => 3m
  :hours   => 2h
}

fn issue(trip: Trip, sample: SampleAction) -> Change {
  action: Action = match sample {
    :quay | :abbey => :detour(sample.name)
    :town_hall | :hospital => :short_turn(sample.name)
    :cancel => :cancel
    :lift => :lift
    :lift_detour => :lift_detour
    :lift_short_turn => :lift_short_turn
  }

  :issue(Instruction { trip: trip.name, action })
}

fn changes(move: Move) -> List<(NodeId, Change)> {
  match move {
    :order(room, trip, sample) => [(room, issue(trip, sample))]
    :everyone_orders(a, b, c) => [
      (0, issue(:first, a)),
      (1, issue(:first, b)),
      (2, issue(:first, c)),
    ]
    :phone(room, bus, trip) => [(room, :phone(bus, trip.name))]
    :crash(node) => [(node, :crash)]
    :crash_on_save(node) => [(node, :crash_on_save)]
    :restart(node) => [(node, :restart)]
    :out_of_range(node) => [(node, :out_of_range)]
    :in_range(node) => [(node, :in_range)]
    :cut(room, node) => [(room, :link(node, :cut))]
    :slow(room, node) => [(room, :link(node, :slow(20m)))]
    :mend(room, node) => [(room, :link(node, :clear))]
  }
}

fn scenario_of(moves: Moves, weather: Weather, seed: Int) -> Scenario {
  var events = List<Event>(), at = 0s
  for (pause, move) in moves {
    at += length(pause)
    for (node, change) in changes(move) { events.push(Event { at, node, change }) }
  }

  conditions = match weather {
    :fair => Conditions {}
    :foul => Conditions { loss: 60, repeat: 50, max_delay: 5m }
  }

  Scenario { rooms: ["a", "b", "c"], buses: ["d", "e"], conditions, seed, events }
}

test "whatever goes wrong, each node does as the model says" (
  moves: Moves,
  weather: Weather,
  seed: Int,
) {
  scenario = scenario_of(moves, weather, seed)
  cluster = cluster.play(scenario)
  model = Model.of(cluster)
  expect_safe(scenario, cluster, model)
  expect_caught_up(scenario, model)
  expect cluster.is_caught_up()
}

test "once all is mended, every node has every order" (moves: Moves, weather: Weather, seed: Int) {
  var scenario = scenario_of(moves, weather, seed)
  at = scenario.events.last()?.at else 0s
  for node in 0..5 {
    scenario.events.push(Event { at, node, change: :restart })
    scenario.events.push(Event { at, node, change: :in_range })
    for room in 0..3 {
      scenario.events.push(Event { at, node, change: :link(room, :clear) })
    }
  }

  expect_rules_hold(scenario)
}

// The moves above seldom leave a bus holding orders, or far behind, just as it's phoned.
test "every rule holds through a busy day of calls" (rooms: Room, seed: Int) {
  // With more trips, a call more often stops short of the room's newest orders.
  trips = each(3, 15)
  city = City { rooms: rooms + 1, buses: 2, trips, orders: 60, hours: 1, seed }
  var day = generate.scenario(city), rng = random.new(seed)
  day.conditions = Conditions { loss: 60, max_delay: 5m }
  for _ in 0..40 {
    change: Change = :phone(city.rooms + rng.below(2), "trip{rng.between(1, trips)}")
    day.events.push(Event { at: rng.below(3600) * 1s, node: rng.below(city.rooms), change })
  }

  day.events.sort_by(event => event.at)
  expect script.parse(script.write(day)) == day
  expect_rules_hold(day)
}

// How a room stands toward a node that keeps coming back. The largest backlog takes three messages.
type Standing = in_reach | down | cut_off
type Backlog = Int where 0 <= it <= 70
type Rooms = List<(Standing, Backlog)> where 1 <= it.size <= 5
type Seconds = Int where 1 <= it <= 60

// Each room gives its orders while one node is out of range. Then `comeback` befalls that node, and
// it has to get the orders of each room in reach as soon as it's `back`.
fn expect_prompt_catch_up(
  rooms: Rooms,
  node: NodeId,
  back: Duration,
  comeback: [(Duration, Change)],
) {
  bus = rooms.size
  var events = List<Event>()
  for away in Set.of([node, bus]) {
    events.push(Event { at: 0s, node: away, change: :out_of_range })
  }

  // The rooms can't hear each other, so each order has to be fetched from its own.
  for room, (standing, backlog) in rooms {
    var story = List<Change>()
    for other in 0..bus {
      if other != room and other != node and room != node { story.push(:link(other, :cut)) }
    }

    story.grow_by(backlog, issue(:first, :cancel))
    if room != node and standing is :down { story.push(:crash) }
    if room != node and standing is :cut_off { story.push(:link(node, :cut)) }
    for change in story { events.push(Event { at: 0s, node: room, change }) }
  }

  for (at, change) in comeback { events.push(Event { at, node, change }) }
  scenario = Scenario {
    rooms: List.filled_by(rooms.size, room => "room{room}"),
    buses: ["bus"],
    conditions: Conditions { loss: 0, min_delay: 1s, max_delay: 1s },
    events,
  }

  cluster = cluster.play(scenario)
  model = Model.of(cluster)
  expect_safe(scenario, cluster, model)

  // Three polls and their answers take six seconds.
  fetched = cluster.timeline.filter_map(entry => match entry.what {
    :applied(order) if entry.node == node and entry.at <= back + 6s => order.id
    else => none
  })

  within_reach = model.given.keys().filter(id => id.room != node and rooms[id.room].0 is :in_reach)
  expect Set.of(fetched) == Set.of(within_reach)
}

test "however often a node restarts, it gets the orders of each room in reach at once" (
  rooms: Rooms,
  pick: Size,
  wait: Seconds,
  period: Seconds,
  was_down: Bool,
) {
  node = pick % (rooms.size + 1)
  back = 1m + wait * 1s
  var comeback = List<(Duration, Change)>()
  if was_down { comeback.push((1s, :crash)) }

  // Its links are cut as it comes in range, so that only a restart's polls get through.
  links = List.filled_by(rooms.size, room => room).filter(room => rooms[room].0 is :in_reach)
  for room in links { comeback.push((back, :link(room, :cut))) }
  comeback.push((back, :in_range))
  for room in links { comeback.push((back, :link(room, :clear))) }
  for n in 0..20 { comeback.push((back + n * period * 1s, :restart)) }
  expect_prompt_catch_up(rooms, node, back, comeback)
}

test "however its outages fall, a node gets the orders of each room in reach once it's back" (
  rooms: Rooms,
  pick: Size,
  wait: Seconds,
  outage: Seconds,
) {
  back = 1m + wait * 1s
  var comeback = List<(Duration, Change)>()
  for n in 0..20 {
    at = back + n * (6s + outage * 1s)
    comeback.push((at, :in_range))
    comeback.push((at + 6s, :out_of_range))
  }

  expect_prompt_catch_up(rooms, pick % (rooms.size + 1), back, comeback)
}
