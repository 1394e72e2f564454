import unicode
import ./generate { City }

const cluster = "rooms north south\nbuses 12 14\n"

fn event(line: Str) -> Event { parse(cluster + line).events[0] }

// What's wrong with a line that follows the two of `cluster`.
fn complaint(line: Str) -> Text {
  _ = parse(cluster + line) catch e {
    expect e.line == 3
    return e.message
  }

  "nothing"
}

test "settings have defaults, and may come anywhere" {
  expect parse(cluster) == Scenario { rooms: ["north", "south"], buses: ["12", "14"] }
  scenario = parse("""
    # A comment, and then a blank line.

    buses 12
    8:00 14 crash
    rooms north
    buses 14
    seed -7
    loss 100%
    repeat 0%
    delay 50ms to 1m30s
    """)
  expect scenario == Scenario {
    rooms: ["north"],
    buses: ["12", "14"],
    conditions: Conditions { loss: 100, repeat: 0, min_delay: 50ms, max_delay: 90s },
    seed: -7,
    events: [Event { at: 8h, node: 2, change: :crash }],
  }
}

test "each kind of event" {
  expect event("08:00 south detour 7A via Gate  #2").change == issue("7A", :detour("Gate #2"))
  expect event("08:00 south short-turn 7A at Töölö").change == issue("7A", :short_turn("Töölö"))
  expect event("08:00 south cancel 7A").change == issue("7A", :cancel)
  expect event("08:00 south lift 7A").change == issue("7A", :lift)
  expect event("08:00 south lift-detour 7A").change == issue("7A", :lift_detour)
  expect event("08:00 south lift-short-turn 7A").change == issue("7A", :lift_short_turn)
  expect event("08:00 south phone 14 7A").change == :phone(3, "7A")
  expect event("08:00 12 crash-on-save").change == :crash_on_save
  expect event("08:00 12 restart").change == :restart
  expect event("08:00 12 out-of-range").change == :out_of_range
  expect event("08:00 12 in-range").change == :in_range
  expect event("08:00 12 cut south").change == :link(1, :cut)
  expect event("08:00 12 slow 14 by 40m").change == :link(3, :slow(40m))
  expect event("08:00 12 mend north").change == :link(0, :clear)
}

test "events are sorted by time, and those at one time stay as written" {
  events = parse(cluster + "25:00 12 restart\n9:00 14 crash\n9:00 12 crash").events
  expect events.map(each_event => each_event.node) == [3, 2, 2]
  expect events[2].at == 25h
}

test read_time {
  "00:00"                      => 0s
  "7:05:09"                    => 25509s
  "999:59:59"                  => 3599999s
  "1000:00"                    => none
  "7:60"                       => none
  "7:5"                        => none
  "7"                          => none
  "7:00:00:0"                  => none
  "99999999999999999999999:00" => none
}

test "a mistake is reported with its line" {
  expect complaint("buses north") == "`north` is named twice"
  expect complaint("seed x") == "expected a whole number, but found `x`"
  expect complaint("loss 101%") == "expected a share from 0% to 100%, but found `101%`"
  expect complaint("repeat 5") == "expected a share from 0% to 100%, but found `5`"
  expect complaint("delay 9s to 1s") == "9s is longer than 1s"
  expect complaint("delay soon to 1s").starts_with("expected a delay")
  expect complaint("delay -1s to 1s").starts_with("expected a delay")
  expect complaint("08:00 12 slow north by 1000h").starts_with("expected a delay")
  expect complaint("trams 1").starts_with("expected a time, or one of `rooms NAME...`")
  expect complaint("08:00 12").starts_with("expected a time, a room or bus")
  expect complaint("8am 12 crash") == "expected a time from 00:00 to 999:59:59, but found `8am`"
  expect complaint("08:00 east crash") == "there's no room or bus named `east`"
  expect complaint("08:00 12 cancel 7A") == "`12` is a bus, and only rooms give orders"
  expect complaint("08:00 12 cut 12") == "`12` has no link to itself"
  expect complaint("08:00 north detour 7A via").starts_with("expected one of `detour TRIP via")
  expect complaint("08:00 north cancel \u{1b}[2J") == "the line has a control character"
}

test "a lift of any kind names one trip, and comes from a room" {
  lift = each("lift", "lift-detour", "lift-short-turn")
  expect complaint("08:00 12 {lift} 7A") == "`12` is a bus, and only rooms give orders"
  expect complaint("08:00 north {lift}").contains("`{lift} TRIP`")
  expect complaint("08:00 north {lift} 7A 9B").contains("`{lift} TRIP`")
}

test "a call is from a room to a bus, about one trip" {
  expect complaint("08:00 14 phone 12 7A") == "`14` is a bus, and only rooms make calls"
  expect complaint("08:00 12 phone north 7A") == "`12` is a bus, and only rooms make calls"
  expect complaint("08:00 north phone south 7A") == "`south` is a room, and only buses take calls"
  expect complaint("08:00 north phone north 7A") == "`north` is a room, and only buses take calls"
  expect complaint("08:00 north phone 16 7A") == "there's no room or bus named `16`"
  words = each("", "12", "7A", "12 7A 9B")
  expect complaint("08:00 north phone {words}").contains("`phone BUS TRIP`")
}

test "a comment after some names isn't taken for more rooms or buses" {
  expect complaint("rooms east # depots") == "`#` begins a comment, which needs a line of its own"
  expect complaint("buses 16 #18") == "`#18` begins a comment, which needs a line of its own"
}

test "a comment at the end of any line is refused, and never read as part of it" (seed: Int) {
  text = write(generate.scenario(City { rooms: 2, buses: 2, orders: 8, seed }))
  remark = each("#", "# two words")
  for at, line in text.lines() {
    if line.is_blank() { continue }
    var lines = text.lines().map(other => Text(other))
    lines[at].add(" {remark}")
    expect parse(lines.join("\n")) fails Mistake { line: some(number), .. } and number == at + 1
  }
}

// A generated script, with a comment and blank lines among its settings and events.
fn sample_lines(seed: Int) -> List<Text> {
  text = write(generate.scenario(City { rooms: 2, buses: 2, orders: 8, seed }))
  "{text} # a comment\n\t\n".lines().map(line => Text(line))
}

// The script with a character put somewhere in one of its lines.
fn with_char(take lines: List<Text>, at: Size, pick: Size, c: Char) -> Text {
  lines[at].insert(pick % (lines[at].size + 1), "{c}")
  lines.join("\r\n")
}

test "a stray line ending is refused wherever it is, with its line and its code" (
  seed: Int,
  pick: Size,
) {
  (stray, code) = each(
    ('\r', "U+000D"),
    ('\u{b}', "U+000B"),
    ('\u{c}', "U+000C"),
    ('\u{85}', "U+0085"),
    ('\u{2028}', "U+2028"),
    ('\u{2029}', "U+2029"),
  )
  lines = sample_lines(seed)
  for at in 0..lines.size {
    expect parse(with_char(lines, at, pick, stray)) fails Mistake { line: some(number), message }
      and number == at + 1
      and message.contains(code)
  }
}

test "LF and CR LF may be mixed" (seed: Int, has_cr: List<Bool>) {
  lines = sample_lines(seed)
  var mixed = ""
  for at, line in lines {
    mixed.add(if has_cr.get(at) == true { "{line}\r\n" } else { "{line}\n" })
  }

  expect parse(mixed) == parse(lines.join("\n"))
}

test "every Unicode space reads as a plain one, wherever it is" (seed: Int) {
  text = sample_lines(seed).map(line => " {line} \n").join("")
  plain = parse(text)
  var spaces = 0
  for code in 0..=0x3000 {
    c = Char.of(u32(code)) else continue
    if unicode.category(c) is not :space_separator { continue }
    expect parse(text.replace(" ", "{c}")) == plain
    spaces += 1
  }

  expect spaces == 17
}

test "an invisible character is refused anywhere but in a comment, or as a byte-order mark" (
  seed: Int,
  pick: Size,
) {
  (invisible, code) = each(
    ('\u{ad}', "U+00AD"),
    ('\u{200b}', "U+200B"),
    ('\u{2060}', "U+2060"),
    ('\u{feff}', "U+FEFF"),
  )
  lines = sample_lines(seed)
  for at, line in lines {
    text = with_char(lines, at, pick, invisible)
    is_in_comment = line.starts_with(" #") and text.contains("\n #")
    if is_in_comment or text.starts_with("\u{feff}") {
      expect parse(text) == parse(lines.join("\n"))
    } else {
      expect parse(text) fails Mistake { line: some(number), message }
        and number == at + 1
        and message.contains(code)
    }
  }
}

test "a script may only begin with one byte-order mark" {
  expect parse("\u{feff}\u{feff}{cluster}") fails Mistake { line: some(1), message }
    and message.contains("U+FEFF")
}

test "words are otherwise kept exactly, joiners included" {
  trip = each("7\u{200c}A", "7\u{200d}A", "7a", "e\u{301}", "\u{ff17}A")
  expect event("08:00 north cancel {trip}").change == issue(trip, :cancel)
}

test "a script needs rooms and buses" {
  expect parse(each("", "rooms north", "buses 12")) fails Mistake { line: none, .. }
}
