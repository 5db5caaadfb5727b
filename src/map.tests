import ./errand { Errand }
import ./network_file
import ./rides { started }
import ./samples { river_trip, trip_across, twelves }

fn drawn(take trip: Trip, zoom: Zoom, size: (Int, Int) = (60, 12)) -> Text {
  ride = started(trip)
  var frame = Frame.new(size)
  draw(edit frame, ride, ride.turns.first(), zoom)
  frame.text()
}

// Returns the numbers on a map, in reading order.
fn signs_on(map: Str) -> List<Text> {
  spaced = map.char_list().map(char => if char.is_digit() { "{char}" } else { " " }).join("")
  spaced.words().map(word => "{word}")
}

test "north is up and east is right" {
  expect signs_on(drawn(river_trip(60), :whole_ride, (90, 12)))
    == ["01", "12", "30", "44", "12", "09"]
}

fn colored(network: Str, choice: Size) -> List<(Text, Style)> {
  ride = started(trip_across(network_file.parse(network), 60))
  var frame = Frame.new((60, 12))
  draw(edit frame, ride, ride.turns[choice], :whole_ride)
  frame.runs().join([]).map(run => (run.text.replace("13", "12").replace("14", "12"), run.style))
}

test "home and the selected turn are marked in the same places when they share a number" {
  renumbered = twelves.replace("mill 12", "mill 13").replace("lock 12", "lock 14")
  choice = each(0, 1)
  expect colored(twelves, choice) == colored(renumbered, choice)
}

test "zooming in leaves out what's far from the next turns" {
  expect signs_on(drawn(river_trip(60), :next_turns)) == ["01", "12", "30"]
}

test "at any size, a map shows only whole numbers" (columns: u8, rows: u8, zoom: Zoom) {
  for sign in signs_on(drawn(river_trip(60), zoom, (Int(columns), Int(rows)))) {
    expect sign is "01" | "09" | "12" | "30" | "44"
  }
}

test "junctions may be in one place, or at the ends of the earth" {
  (other, link) =
    each(("52 5", "ferry a b 1 1 17:00"), ("-90 -180", "path a b 1"), ("90 180", "path a b 1"))
  network = network_file.parse("junction a 1 52 5\njunction b 2 {other}\n{link}")
  expect signs_on(drawn(trip_across(network, 60), :whole_ride)).has("01")
}

test "a crowded map keeps to the junctions that she's choosing between" {
  crowd = List.filled_by(100, n => "junction crowd{n} 50 52.005 5.{n.zero_pad(4)}\n").join("")
  network = network_file.parse("junction a 1 52.01 5\n{crowd}junction b 2 52 5\npath a b 1100")
  expect signs_on(drawn(trip_across(network, 60), :whole_ride)) == ["01", "02"]
}

test "an errand's junction has a star until it's done, and no other with its number does" {
  trip = trip_across(network_file.parse(twelves), 60)
  errand = Errand { junction: trip.network.find("Mill")[0], minutes: 5 }
  var ride = started(Trip { ..trip, errands: [errand] })
  for stars in [1, 1, 0] {
    var frame = Frame.new((60, 12))
    draw(edit frame, ride, ride.turns.first(), :whole_ride)
    map = frame.text()
    expect map.count("12") == 3 and map.count("12*") == stars and map.count("*") == stars
    ride.take_turn(0)
  }
}

test "an errand isn't hidden by the sign of the junction where she is" {
  network = network_file.parse("""
    junction a 1 52 5
    junction shop 7 52 5.0001
    junction b 2 52 5.5
    path a shop 10
    path a b 900
    """)
  errand = Errand { junction: network.find("shop")[0], minutes: 5 }
  map = drawn(Trip { ..trip_across(network, 60), errands: [errand] }, :whole_ride)
  expect map.count("07*") == 1 and signs_on(map) == ["07", "01", "02"]
}
