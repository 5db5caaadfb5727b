import ./samples { river_trip }

test "a path takes its length at her speed, rounded up to the second" {
  calm = river_trip(60)
  south = calm.junction(calm.start).exits[0]
  expect calm.leg(calm.first_stop(), :link(south)).arrives == calm.leaves + 300

  // 1500 metres at 14 km/h take 385.7 seconds.
  windy = Trip { ..calm, wind: Wind { from: :south, force: 3 } }
  expect windy.leg(windy.first_stop(), :link(south)).arrives == calm.leaves + 386
}

test "a link's speed goes by its exact heading" {
  trip = Trip { ..river_trip(60), wind: Wind { from: :north, force: 6 } }
  link = trip.junction(trip.start).exits[0]
  expect [0, 30, 80, 100, 320].map(bearing => trip.speed_on(Link { ..link, bearing }))
    == [7, 8, 16, 20, 10]
}

test "a ferry is waited for, and takes as long in any wind" (wind: Wind) {
  trip = Trip { ..river_trip(60), wind }
  bank = trip.network.find("North Bank")[0]
  leg = trip.leg(
    Stop { place: Place { ..trip.goal(), junction: bank }, time: trip.leaves },
    :link(trip.junction(bank).exits[1]),
  )
  expect leg.departs == trip.leaves + 10 * minute and leg.arrives == trip.leaves + 14 * minute
}
