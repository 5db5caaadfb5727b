import ./network_file
import ./samples { Name, Spelling, trip_to }
import ./screens {
  Height, Width, after, at_blank_settings, at_settings, down, press, press_in_bursts, single_spaced,
  to_top, typing, up,
}

fn found(query: Str) -> List<Text> {
  network = network_file.parse("""
    junction a 12 52 5 De Molen
    junction b 3 52 5 Viaduct A12
    junction c 12 52 5 Café De Sluis
    """)
  var picker = Picker { purpose: :home, query }
  picker.search(network)
  picker.matches.map(id => network.junctions[id].label())
}

test "junctions with the typed number come before names that contain it" {
  expect found("12") == ["12 De Molen", "12 Café De Sluis", "03 Viaduct A12"]
}

test "every word has to match" {
  expect found("12 CAFÉ") == ["12 Café De Sluis"] and found("03 molen").is_empty()
  expect found("").size == 3
}

test "a name that was pasted with a soft hyphen is found by the letters that she sees" {
  network = network_file.parse("junction a 12 52 5 De Mo\u{ad}len")
  var picker = Picker { purpose: :home, query: "molen" }
  picker.search(network)
  expect picker.matches.size == 1
}

test "--home and the picker find the junctions that she means, however either is spelled" {
  junctions: List<(Int, Name)> = [(5, :mill), (5, :lock), (12, :mill), (5, :river)]
  for written in Spelling.all {
    lines =
      junctions.map(((number, name)) => "junction {name}{number} {number} 52 5 {written.of(name)}")
    network = network_file.parse(lines.join("\n"))
    for typed in Spelling.all {
      for (number, name) in junctions {
        for prefix in ["", "{number} ", "{number.zero_pad(2)} ", " {number}\u{a0} "] {
          meant = junctions.filter(other => other.1 == name and (prefix == "" or other.0 == number))
          var picker = Picker { purpose: :home, query: "{prefix}{typed.of(name)}" }
          picker.search(network)
          expect picker.matches.map(id => junctions[Int(id)]) == meant
          expect network.find(picker.query).map(id => junctions[Int(id)]) == meant
        }
      }
    }
  }
}

test "a number lists every junction that has it, with its name and its neighbors" {
  screen = after("\r12", at_blank_settings())
  expect screen.contains("─ 12 North Bank leads to 01 12 12 South Bank leads to 09 12 esc")
}

test "a narrow picker shows the neighbors' numbers whole" {
  screen = after("\rbridge", at_blank_settings(), (46, 24))
  expect ["01", "44", "09"].all(sign => screen.drawn.words().has(sign))
}

test "both ends can be chosen on the screen" {
  screen = after("\r12{down}\r\rOFF\r\r", at_blank_settings())
  expect screen.contains("To 01 Office") and screen.contains("At 12 South Bank")
}

test "the first match is selected once she types, and for a new errand" {
  (keys, first) = each(("{up}\rs", "12 Oude Sluis"), ("{down.repeat(6)}\r", "01 Kantoorpark"))
  screen = after(keys, at_settings(trip_to("Thuis", 90)))
  expect single_spaced(screen.highlighted).starts_with(first)
}

test "Enter twice on a junction in the settings leaves it, and her ride, alone" {
  var app = typing("27 47", trip_to("Thuis", 90, [("Oude Sluis", 5, "")], from: "Station"))
  size = (80, 16)
  _ = press(edit app, "\rs", size)
  for (row, label) in [(0, "23 Station"), (1, "99 Thuis"), (8, "12 Oude Sluis")] {
    opened = press(edit app, "{to_top}{down.repeat(row)}\r", size)
    expect single_spaced(opened.highlighted).starts_with("{label} leads to")
    _ = press(edit app, "\r", size)
  }

  screen = press(edit app, "\r", size)
  expect screen.contains("At 47 Steenfabriek at 17:17") and app.notice.is_empty()
  expect screen.contains("a 52 Brug Noord") and screen.contains("18:07 23 min")
}

type SampleJunction = Int where 0 <= it < 32

// She may have searched just before, and the keys may come faster than the screen is drawn.
test "any picker opens on her junction, in view, and Enter leaves the settings and her ride alone" (
  start: SampleJunction,
  home: SampleJunction,
  errand_at: SampleJunction,
  size: (Width, Height),
  has_searched: Bool,
) {
  set_time_limit(120s)
  var app = at_settings(trip_to("Thuis", 600))
  ids = [start, home, errand_at].map(at => JunctionId.at(app.form.network.junctions, at))
  (app.form.start, app.form.home) = (ids[0], ids[1])
  expect app.form.place_errand(0, ids[2])
  form = app.form
  _ = press(edit app, "\rbas", size)
  plan = app.plan

  for at, row in [0, 1, 8] {
    label = form.network.junctions[ids[at]].label()
    opening = "{to_top}{down.repeat(row)}\r"
    bursts: List<Text> = if has_searched { [opening + label, "\r{opening}"] } else { [opening] }
    expect single_spaced(press_in_bursts(edit app, bursts, size).highlighted).starts_with(label)
    _ = press(edit app, "\r", size)
    expect app.screen is :settings and app.notice.is_empty() and app.plan == plan
    expect (app.form.start, app.form.home, app.form.errands)
      == (form.start, form.home, form.errands)
  }
}
