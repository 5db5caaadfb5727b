// Which screen is showing, and how the rider gets from one to another.
import ./clock
import ./cue { Cue }
import ./errand { ErrandId }
import ./form { Form, Purpose, Row }
import ./kept_ride { retake, retraces, steps_to_keep }
import ./network { JunctionId, max_minutes }
import ./picker { Picker }
import ./planner { Planner }
import ./ride { Ride }
import ./search { quickest_way_home }
import ./trip { Leg, Trip }
import ./typed_ride { follow, is_as_typed }

pub type Screen = settings | picking(Picker) | riding(Planner)

// The turns to take when the ride screen opens.
pub type Plan =
  | typed(List<Cue>)  // her string, until it's been used
  | kept(List<Leg>)   // the ride that she had built when she opened the settings

const too_late = "The rest of your ride no longer gets you home in time."

pub data App {
  form: Form,
  screen: Screen = :settings,
  row: Row,
  plan: Plan?,
  // This is shown until the next key.
  notice: Text = "",
}

pub fn App.new(take form: Form, take plan: Plan? = none) -> App {
  App { row: form.next_row(), form, plan }
}

pub fn App.open_picker(edit self, purpose: Purpose) {
  claim identical(@form, old @form) and @plan == old @plan
  claim if @form.junction_for(purpose) is some(id) {
    @screen is :picking(picker)
      and picker.purpose == purpose
      and picker.matches.get(picker.selected) == id
  }

  @screen = :picking(Picker.new(@form.network, purpose, @form.junction_for(purpose)))
}

pub fn App.accept_pick(edit self) {
  claim if old @screen is :picking(shown) and @screen is :settings {
    @form.junction_for(shown.purpose) == some(shown.matches[shown.selected])
  }

  // Picking the junction that she had already changes neither her settings nor her ride.
  claim if old @screen is :picking(shown)
      and shown.matches.get(shown.selected) == (old @form).junction_for(shown.purpose) {
    identical(@form, old @form) and @plan == old @plan
  }

  :picking(picker) = @screen else panic("only the picker has a pick to accept")
  id = picker.matches.get(picker.selected) else return
  match picker.purpose {
    :start => {
      if @form.start != id { @plan = none }
      @form.start = id
    }
    :home => @form.home = id
    :errand(errand) => if not @form.place_errand(errand, id) {
      return @notice.add("There's already an errand at {@form.network.junctions[id].label()}.")
    }
  }

  @row = @form.row_after(picker.purpose)
  @screen = :settings
}

pub fn App.cancel_pick(edit self) { @screen = :settings }

pub fn App.remove_errand(edit self, id: ErrandId) {
  @form.remove_errand(id)
  @row = @form.next_row()
}

pub fn App.open_settings(edit self) {
  :riding(planner) = @screen else panic("only the ride screen opens the settings")
  @plan = :kept(planner.ride.legs)
  @screen = :settings
}

// The plan's turns are taken under these settings, for as long as they're offered.
pub fn App.start_riding(edit self) {
  claim identical(@form, old @form) and @plan == old @plan
  claim if old @screen is :settings and @screen is :riding(planner) {
    identical(some(planner.ride.trip), @form.trip())
      and (if old @plan is none { planner.ride.legs.is_empty() })
      and if old @plan is some(:kept(legs)) {
        retraces(planner.ride, steps_to_keep(planner.ride.trip, legs))
      }
  }

  // Her string is followed as far as it can be, and she's told if that isn't to its end.
  claim if old @screen is :settings
      and @screen is :riding(planner)
      and old @plan is some(:typed(cues)) {
    any count in 0..=cues.size {
      is_as_typed(planner.ride, cues, count) and (count == cues.size or not @notice.is_empty())
    }
  }

  // She's only kept off the road if nothing would get her home in time.
  claim if @screen is not :riding(_) and @form.trip() is some(asked) {
    every way: List<Leg> { not asked.is_way_home(asked.first_stop(), way) }
  }

  trip = @form.trip() else return @notice.add("Choose where you start and where home is.")
  var ride = Ride.start(trip) else return @notice.add(why_there_is_no_ride(trip))
  match @plan {
    none => {}
    some(:typed(cues)) => {
      count = follow(edit ride, cues)
      if count < cues.size { @notice = why_it_stops(ride, cues[count]) }
    }
    some(:kept(legs)) => {
      kept = steps_to_keep(trip, legs)
      retake(edit ride, kept)
      if ride.legs.size < kept.size { @notice = too_late }
    }
  }

  @screen = :riding(Planner { ride })
}

// Says why this cue can't be followed from the end of the ride.
fn why_it_stops(ride: Ride, cue: Cue) -> Text {
  :number(sign) = cue else return too_late
  trip = ride.trip
  place = ride.here().place
  here = trip.junction(place.junction).label()
  labels = cue.junctions(trip, place).map(id => trip.junction(id).label())
  if labels.is_empty() { return "No turn from {here} goes to {sign}." }
  if cue.steps(trip, place).all(step => ride.find_turn(step) is none) { return too_late }
  "From {here}, {sign} could be {labels.join(" or ")}."
}

fn why_there_is_no_ride(trip: Trip) -> Text {
  fits_if_open = trip.has_opening_hours()
    and quickest_way_home(trip.always_open(), trip.first_stop()) is not none
  blame = if fits_if_open { " It would fit but for the opening hours." } else { "" }

  all_day = Trip { ..trip, limit: max_minutes }
  way = quickest_way_home(all_day, trip.first_stop())
    else return "There's no way home within a day.{blame}"
  needed = (way[way.size - 1].arrives - trip.leaves).round_up(clock.minute)
  "That isn't enough time. The quickest way home takes {clock.span_text(needed)}.{blame}"
}
