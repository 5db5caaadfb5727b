// A notice is shown whole, and the next key clears it.
import ./app { App }
import ./samples { long_names_trip, trip_to }
import ./screens {
  Height, Width, at_blank_settings, at_settings, down, left, press, too_late, typing,
}

test "the notice about a typed ride is whole on a narrow or a short screen" {
  var app = typing("12", long_names_trip())
  screen = press(edit app, "\r", each((30, 40), (45, 24), (80, 24), (30, 12), (80, 12), (80, 4)))
  expect app.notice.ends_with("aan de Lek, oost.") and screen.contains(app.notice)
}

test "the key that clears the notice about a typed ride does its job too" {
  var app = typing("23 99", trip_to("Thuis", 90)), by_keys = at_settings(trip_to("Thuis", 90))
  keys = each(down, "{down}\r", "b", "h", left, "z", "s")
  expect press(edit app, "\r{keys}") == press(edit by_keys, "\ra{keys}")
}

test "the notice that a shorter limit cut her ride is whole in a short window" {
  var app = typing("23 27 30 34 56 52 74 88 99", trip_to("Thuis", 90))
  expect press(edit app, "\rs-\r", each((80, 11), (40, 14), (30, 17), (30, 6))).contains(too_late)
  expect press(edit app, "").contains("At 30 Kerkebuurt at 17:25")
}

// The settings and keys that bring up each notice that there is.
fn ways_to_a_notice() -> List<(App, Text)> {
  errands = trip_to("Thuis", 150, [("Station", 10, ""), ("Theetuin", 5, ""), ("88", 5, "")])
  [
    (typing("23 99", trip_to("Thuis", 90)), "\r"),
    (typing("23 27 47 52 74 88 12", trip_to("Thuis", 120)), "\r"),
    (typing("23 27 30 34 56", trip_to("Thuis", 75)), "\r"),
    (typing("23 27 30 34 56", trip_to("Thuis", 90)), "\rs-\r"),
    (typing("23 * 27 30 34 56", errands), "\rs--\r"),
    (at_blank_settings(), "{down}{down}\r"),
    (at_settings(trip_to("Thuis", 45)), "\r"),
    (at_settings(trip_to("Thuis", 120, [("27", 10, "09:00-17:25")])), "\r"),
    (at_settings(trip_to("Thuis", 120, [("27", 10, "17:00-17:25")])), "\r"),
    (at_settings(errands), "{down.repeat(6)}\rtheetuin\r"),
  ]
}

test "every notice is whole, in any window from 30 by 6 up" (size: (Width, Height)) {
  set_time_limit(120s)
  for (start, keys) in ways_to_a_notice() {
    var app = copy start
    _ = press(edit app, keys)
    expect not app.notice.is_empty()
    for window in [size, (30, 6)] { expect press(edit app, "", window).contains(app.notice) }
  }
}

test "the key that clears any notice does its job too, even where the notice fills the window" {
  (key, size) = (each(down, "\r", left, "+", "a"), each((80, 24), (30, 6)))
  for (start, keys) in ways_to_a_notice() {
    var app = copy start, unnoticed = copy start
    _ = press(edit unnoticed, keys, size)
    unnoticed.notice.clear()
    _ = press(edit unnoticed, key, size)
    _ = press(edit app, keys + key, size)
    expect press(edit app, "") == press(edit unnoticed, "") and app.row == unnoticed.row
  }
}
