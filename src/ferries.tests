// How a ferry's timetable reaches the screen and the strip.
import ./network_file
import ./samples { crossing_trip, trip_across }
import ./screens { after, at_settings, down, left, press, ride_of, right, strip_of }

test "on a day when no ferry sails, it says that there's no way home" {
  network = network_file.parse("junction a 1 52 5\njunction b 2 52.01 5\nferry a b 200 5 sun 17:30")
  app = at_settings(trip_across(network, 60))
  expect after("\r", app).contains("There's no way home within a day.")
  expect after("{down.repeat(4)}{left}\r", app).contains("ferry 17:30")
}

test "a night sailing that's daily, or under the next day, is offered on the nights that it sails" {
  weekdays = "ferry a b 1200 5 mon-fri 23:30 tue-sat 00:15"
  daily = "ferry a b 1200 5 23:30 00:15"
  for trip in [
    crossing_trip(weekdays, :fri, "23:50"),
    crossing_trip(daily, :fri, "23:50"),
    crossing_trip(daily, :sun, "23:50"),
  ] {
    expect after("\r", at_settings(trip)).contains("ferry 00:15 00:20 00:20 30 min")
  }

  on_sunday = at_settings(crossing_trip(weekdays, :sun, "23:50"))
  expect after("\r", on_sunday).contains("The quickest way home takes 23 h 45.")
}

test "a ferry's last chance may be on another line of its timetable" {
  links = "ferry a b 1200 5 07:00-17:00/10\nferry a b 1200 5 17:20-22:00/20"
  var app = at_settings(crossing_trip(links, :fri))
  _ = press(edit app, "\r")
  expect ride_of(app).turns.size == 1
  _ = press(edit app, "a")
  expect strip_of(app).contains("ferry 17:00 last chance 17:40")
  expect strip_of(app).contains("40 min to spare")
}

test "a crossing that takes longer is a ferry of its own" {
  links = "ferry a b 1200 5 07:00-17:00/10\nferry a b 1200 8 17:20-22:00/20"
  var app = at_settings(crossing_trip(links, :fri))
  screen = press(edit app, "\r")
  expect ride_of(app).turns.size == 2
  expect screen.contains("ferry 17:00 17:05 17:05") and screen.contains("ferry 17:20 17:28 17:28")
}

test "a crossing is kept on a day that's on another line of its timetable" {
  links = "ferry a b 1200 5 mon-fri 07:00-19:00/20\nferry a b 1200 5 sat,sun 09:00-18:00/30"
  var app = at_settings(crossing_trip(links, :fri))
  screen = press(edit app, "\ras{down.repeat(4)}{right}\r")
  expect screen.contains("Home at 17:05") and app.notice.is_empty()
  lines = ["Saturday 17:00", "last chance 17:30", "30 min to spare"]
  expect lines.all(line => strip_of(app).contains(line))
}
