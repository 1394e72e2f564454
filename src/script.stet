// Reads and writes the scripts that describe scenarios. README.md describes the format.
import time
import unicode
import ./node { NodeId }
import ./order { Action, Instruction }
import ./radio { Conditions, Percent }
import ./scenario { Change, Event, Scenario }

// As in a timetable, the hours run on past 24. They have up to three digits.
pub const max_hours = 999

// `line` counts from 1, and is none for a fault of the whole script.
pub data Mistake { line: Size?, message: Text }

type Invalid { message: Text }

type Line = blank_or_comment | setting(words: List<Str>) | event(words: List<Str>)

// The settings, which can't be used until they've all been read.
type Header {
  rooms: List<Text> = [],
  buses: List<Text> = [],
  names: Set<Text> = Set(),
  conditions: Conditions = Conditions {},
  seed: Int = 1,
}

pub fn parse(text: Str) -> Scenario {
  var header = Header {}, event_lines = List<(Size, List<Str>)>()

  // `lines` drops a byte-order mark from the start of the script, so that one isn't refused.
  for index, line in text.lines() {
    match split_line(line) {
      :blank_or_comment => {}
      :setting(words) => header.read(words)
      :event(words) => event_lines.push((index + 1, words))
    } catch e {
      fail Mistake { line: index + 1, message: e.message }
    }
  }

  Header { rooms, buses, conditions, seed, .. } = take header
  if rooms.is_empty() or buses.is_empty() {
    fail Mistake { line: none, message: "a script needs a `rooms` line and a `buses` line" }
  }

  var ids = Map<Text, NodeId>(), events = List<Event>()
  for id, name in rooms + buses { ids[name] = id }
  for (line, words) in event_lines {
    events.push(read_event(words, ids, rooms.size) catch e {
      fail Mistake { line, message: e.message }
    })
  }

  events.sort_by(event => event.at)
  Scenario { rooms, buses, conditions, seed, events }
}

// Splits a line into words, and refuses any character or comment that it mustn't have.
fn split_line(line: Str) -> Line {
  refuse_stray_endings(line)

  // Unlike `Str.words`, this splits at every Unicode space, so each acts as a plain one.
  words = unicode.words(line)
  if words.is_empty() or words[0].starts_with("#") { return :blank_or_comment }

  refuse_hidden_characters(line, words)
  is_event = words[0][0].is_digit()
  refuse_trailing_comment(words, is_event)
  if is_event { :event(words) } else { :setting(words) }
}

fn refuse_stray_endings(line: Str) {
  c = line.chars.first_where(is_stray_ending) else return
  fail Invalid { message: "{code_text(c)} is a stray line ending, as only LF or CR LF ends a line" }
}

fn refuse_hidden_characters(line: Str, words: [Str]) {
  if line.chars.first_where(is_invisible) is some(c) {
    fail Invalid { message: "{code_text(c)} is invisible, so only a comment may have it" }
  }

  // This looks at the words, since a tab between them is a control character too.
  if words.any(word => word.chars.any(c => c.is_unsafe_to_print())) {
    fail Invalid { message: "the line has a control character" }
  }
}

// Only an event may have a word such as the last of `via Gate #2`.
fn refuse_trailing_comment(words: [Str], is_event: Bool) {
  mark = words.first_where(word => word == "#" or (word[0] == '#' and not is_event)) else return
  fail Invalid { message: "`{mark}` begins a comment, which needs a line of its own" }
}

// An editor may show any of these as the end of a line.
fn is_stray_ending(c: Char) -> Bool {
  c is '\r' | '\u{b}' | '\u{c}' | '\u{85}' | '\u{2028}' | '\u{2029}'
}

// These would make two words look the same. U+200C and U+200D are allowed, as some spellings need
// them.
fn is_invisible(c: Char) -> Bool { c is '\u{ad}' | '\u{200b}' | '\u{2060}' | '\u{feff}' }

fn code_text(c: Char) -> Text { "U+{Int(c).hex(4).upper_ascii()}" }

fn Header.read(edit self, words: [Str]) {
  match words {
    ["rooms", _, ..] => @rooms.append(@declare(words[1..]))
    ["buses", _, ..] => @buses.append(@declare(words[1..]))
    ["seed", seed] => @seed = seed.to_int() else fail expected("a whole number", seed)
    ["loss", share] => @conditions = Conditions { ..@conditions, loss: read_percent(share) }
    ["repeat", share] => @conditions = Conditions { ..@conditions, repeat: read_percent(share) }
    ["delay", low, "to", high] => {
      min_delay = read_delay(low)
      max_delay = read_delay(high)
      if min_delay > max_delay { fail Invalid { message: "{low} is longer than {high}" } }
      @conditions = Conditions { ..@conditions, min_delay, max_delay }
    }
    else => fail expected(
      "a time, or one of `rooms NAME...`, `buses NAME...`, `seed N`, `loss N%`, `repeat N%` and "
        + "`delay 1s to 9s`",
      words.join(" "),
    )
  }
}

fn Header.declare(edit self, names: [Str]) -> List<Text> {
  for name in names {
    if not @names.add(name) { fail Invalid { message: "`{name}` is named twice" } }
  }

  names.map(name => Text(name))
}

fn read_event(words: [Str], ids: Map<Text, NodeId>, room_count: Size) -> Event {
  [clock_time, name, _, ..] =
    words else fail expected("a time, a room or bus, and what happens to it", words.join(" "))

  at = read_time(clock_time)
    else fail expected("a time from 00:00 to {max_hours}:59:59", clock_time)
  node = read_node(name, ids)
  change = read_change(words[2..], ids)
  if change is :issue(_) and node >= room_count {
    fail Invalid { message: "`{name}` is a bus, and only rooms give orders" }
  }

  if change is :phone(bus, _) {
    if node >= room_count {
      fail Invalid { message: "`{name}` is a bus, and only rooms make calls" }
    }

    if bus < room_count {
      fail Invalid { message: "`{words[3]}` is a room, and only buses take calls" }
    }
  }

  if change is :link(to, _) and to == node {
    fail Invalid { message: "`{name}` has no link to itself" }
  }

  Event { at, node, change }
}

fn read_change(words: [Str], ids: Map<Text, NodeId>) -> Change {
  match words {
    ["detour", trip, "via", _, ..] => issue(trip, :detour(words[3..].join(" ")))
    ["short-turn", trip, "at", _, ..] => issue(trip, :short_turn(words[3..].join(" ")))
    ["cancel", trip] => issue(trip, :cancel)
    ["lift", trip] => issue(trip, :lift)
    ["lift-detour", trip] => issue(trip, :lift_detour)
    ["lift-short-turn", trip] => issue(trip, :lift_short_turn)
    ["phone", bus, trip] => :phone(read_node(bus, ids), trip)
    ["crash"] => :crash
    ["crash-on-save"] => :crash_on_save
    ["restart"] => :restart
    ["out-of-range"] => :out_of_range
    ["in-range"] => :in_range
    ["cut", other] => :link(read_node(other, ids), :cut)
    ["slow", other, "by", delay] => :link(read_node(other, ids), :slow(read_delay(delay)))
    ["mend", other] => :link(read_node(other, ids), :clear)
    else => fail expected(
      "one of `detour TRIP via ROAD`, `short-turn TRIP at STOP`, `cancel TRIP`, `lift TRIP`, "
        + "`lift-detour TRIP`, `lift-short-turn TRIP`, `phone BUS TRIP`, `crash`, "
        + "`crash-on-save`, `restart`, `out-of-range`, `in-range`, `cut NAME`, `slow NAME by 5m` "
        + "and `mend NAME`",
      words.join(" "),
    )
  }
}

fn issue(trip: Str, take action: Action) -> Change { :issue(Instruction { trip, action }) }

fn read_node(name: Str, ids: Map<Text, NodeId>) -> NodeId {
  ids.get(name) else fail Invalid { message: "there's no room or bus named `{name}`" }
}

// Reads HH:MM or HH:MM:SS.
fn read_time(word: Str) -> Duration? {
  parts = word.split(':').list()
  if not (2 <= parts.size <= 3) { return none }
  hours = try parts[0].parse_digits(10)
  if hours > max_hours { return none }
  seconds = if parts.size == 3 { try read_sixtieths(parts[2]) } else { 0 }
  Int(hours) * 1h + (try read_sixtieths(parts[1])) * 1m + seconds * 1s
}

fn read_sixtieths(digits: Str) -> Int? {
  number = try digits.parse_digits(10)
  if digits.size == 2 and number < 60 { Int(number) } else { none }
}

fn read_delay(word: Str) -> Duration {
  invalid = expected("a delay such as 200ms, 30s or 1h30m, up to {max_hours}h", word)
  delay = time.parse_duration(word) else fail invalid
  if not (0s <= delay <= max_hours * 1h) { fail invalid }
  delay
}

fn read_percent(word: Str) -> Percent {
  invalid = expected("a share from 0% to 100%", word)
  number = word.strip_suffix("%")?.to_int() else fail invalid
  Percent.of(number) else fail invalid
}

fn expected(wanted: Str, found: Str) -> Invalid {
  Invalid { message: "expected {wanted}, but found `{found}`" }
}

pub fn time_text(at: Duration) -> Text {
  seconds = at.seconds()
  "{(seconds / 3600).zero_pad(2)}:{(seconds / 60 % 60).zero_pad(2)}:{(seconds % 60).zero_pad(2)}"
}

pub fn instruction_text(trip: Str, action: Action) -> Text {
  match action {
    :detour(road) => "detour {trip} via {road}"
    :short_turn(stop) => "short-turn {trip} at {stop}"
    :cancel => "cancel {trip}"
    :lift => "lift {trip}"
    :lift_detour => "lift-detour {trip}"
    :lift_short_turn => "lift-short-turn {trip}"
  }
}

pub fn change_text(scenario: Scenario, change: Change) -> Text {
  match change {
    :issue(instruction) => instruction_text(instruction.trip, instruction.action)
    :phone(bus, trip) => "phone {scenario.name(bus)} {trip}"
    :crash => "crash"
    :crash_on_save => "crash-on-save"
    :restart => "restart"
    :out_of_range => "out-of-range"
    :in_range => "in-range"
    :link(to, :cut) => "cut {scenario.name(to)}"
    :link(to, :slow(delay)) => "slow {scenario.name(to)} by {time.format_duration(delay)}"
    :link(to, :clear) => "mend {scenario.name(to)}"
  }
}

// Writes a script that `parse` reads back, if the scenario's names are words and its times are
// whole seconds.
pub fn write(scenario: Scenario) -> Text {
  conditions = scenario.conditions
  min_delay = time.format_duration(conditions.min_delay)
  max_delay = time.format_duration(conditions.max_delay)
  var text = """
    rooms {scenario.rooms.join(" ")}
    buses {scenario.buses.join(" ")}
    seed {scenario.seed}
    loss {conditions.loss}%
    repeat {conditions.repeat}%
    delay {min_delay} to {max_delay}


    """
  for event in scenario.events {
    change = change_text(scenario, event.change)
    text.add("{time_text(event.at)} {scenario.name(event.node)} {change}\n")
  }

  text
}
