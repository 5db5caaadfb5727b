// Loads a network, lets the rider build a ride on the screen, and prints its strip.
import cli
import io
import screen_io { ScreenIo }
import system
import terminal
import zone
import extra/term_ui as ui
import ./app { App, Plan }
import ./clock { TimeOfDay, TimeOfWeek, Weekday }
import ./cue
import ./errand { Errand, Errands, max_errands }
import ./form { Form }
import ./network { JunctionId, Minutes, Network }
import ./network_file
import ./strip
import ./view
import ./wind { CalmSpeed, Wind }

// Builds a bicycle ride one junction at a time, offering only the turns that get you home in time.
data Options {
  network: cli.File,
  from: Text?,            // where you start, by its number, its name or both
  home: Text?,            // where you're going
  minutes: Minutes?,      // how long you can spend
  wind: Wind?,            // where it blows from, and its Beaufort force, as in SW4
  speed: CalmSpeed = 18,  // your km/h in still air
  day: Weekday?,          // today, if it's left out
  leave: Text?,           // now, if it's left out. A time that has passed today needs --day
  // up to three, as in Station,10 or, with opening hours, Station,10,09:00-17:30
  errands: List<Text>,
  ride: Text?,  // the numbers after your start, as in "23 27 47", with * to do an errand
}

Options is cli.Cli {
  network as "NETWORK",
  from as "--from JUNCTION",
  home as "--home JUNCTION",
  wind as "--wind WIND",
  day as "--day",
  leave as "--leave HH:MM",
  errands as "--errand JUNCTION,MINUTES",
  ride as "--ride NUMBERS"
}

// How long the program has to finish after a signal such as SIGTERM.
const time_to_stop = 5s

const suggested_limit = 60

type Failure { message: LogLine, exit_code: u8 = 1 }

fn bad_option(message: Str) -> Failure {
  Failure { message: system.unquoted_line(message), exit_code: 2 }
}

fn load(path: Path) -> Network {
  text = io.read_text(path) catch e { fail Failure { message: "can't read the network: {e}" } }
  network_file.parse(text) catch e {
    fail Failure { message: "line {e.line} of the network: {system.unquoted_line(e.message)}" }
  }
}

fn only_match(network: Network, wanted: Str) -> JunctionId {
  claim succeeds == (network.find(wanted).size == 1)
  claim if succeeds { network.find(wanted) == [result] }

  matches = network.find(wanted)
  if matches is [id] { return id }
  if matches.is_empty() { fail bad_option("the network has no junction {wanted}") }
  labels = matches.map(id => network.junctions[id].label())
  fail bad_option("{wanted} could be {labels.join(" or ")}, so give the number and the name")
}

spec fn is_errand_asked_for(network: Network, text: Str, given: Errand) -> Bool {
  errand.parse(text) returns request
    and network.find(request.junction) == [given.junction]
    and given.minutes == request.minutes
    and given.hours == request.hours
}

spec fn are_errands_asked_for(network: Network, texts: [Text], errands: [Errand]) -> Bool {
  errands.size == texts.size
    and every at in 0..texts.size { is_errand_asked_for(network, texts[at], errands[at]) }
}

fn errands_from(network: Network, texts: [Text]) -> Errands {
  claim if succeeds { are_errands_asked_for(network, texts, result) }

  if texts.size > max_errands { fail bad_option("--errand can be given up to three times") }
  var errands = List<Errand>()
  for text in texts {
    request = errand.parse(text) catch e { fail bad_option("--errand {text}: {e.message}") }
    junction = only_match(network, request.junction)
    if errands.any(other => other.junction == junction) {
      fail bad_option("there are two errands at {network.junctions[junction].label()}")
    }

    errands.push(Errand { junction, minutes: request.minutes, hours: request.hours })
  }

  errands
}

spec fn is_plan_asked_for(options: Options, plan: Plan?) -> Bool {
  if options.ride is some(text) {
    options.from is not none and cue.parse(text) returns cues and plan == some(:typed(cues))
  } else {
    plan is none
  }
}

fn plan_from(options: Options) -> Plan? {
  claim if succeeds { is_plan_asked_for(options, result) }

  text = try options.ride
  if options.from is none { fail bad_option("--ride needs --from") }
  :typed(cue.parse(text) catch e { fail bad_option("--ride \"{text}\": {e.message}") })
}

fn minute_shown(local: zone.Zone, now: Moment) -> (Weekday, TimeOfDay) {
  wall = local.to_local(now)
  (
    Weekday.all[wall.date.weekday() - 1],
    wall.time.hour * clock.hour + wall.time.minute * clock.minute,
  )
}

// The minute that has begun is too late for a ferry that left at its start.
fn next_minute(local: zone.Zone, now: Moment) -> (Weekday, TimeOfDay) {
  minute_shown(local, now + 59_999ms)
}

// A time that has passed could mean today or tomorrow, whose ferries may differ.
fn today_at(time: TimeOfDay, today: Weekday, shown: TimeOfDay) -> TimeOfWeek {
  claim succeeds == (time >= shown)
  claim if succeeds {
    clock.weekday_of(result) == today and result % clock.day == time
  }

  if time < shown {
    fail bad_option("{clock.text(time)} has passed today, so give --day as well")
  }

  clock.on(today, time)
}

spec fn leaves_as_asked(options: Options, leaves: TimeOfWeek) -> Bool {
  (if options.day is some(day) { clock.weekday_of(leaves) == day })
    and (if options.leave is some(text) { clock.parse(text) == leaves % clock.day })
}

fn leaving_time(options: Options) -> TimeOfWeek {
  claim if succeeds { leaves_as_asked(options, result) }

  given_time = options.leave.map(text => {
    clock.parse(text) else fail bad_option("--leave must be a time such as 17:30")
  })

  if options.day is some(day) and given_time is some(time) { return clock.on(day, time) }

  local = zone.local(system.time_zone()) catch e { fail Failure { message: "{e}" } }
  if given_time is some(time) {
    (today, shown) = minute_shown(local, Clock.now())
    return today_at(time, today, shown)
  }

  (today, now) = next_minute(local, Clock.now())
  clock.on(options.day else today, now)
}

// The screen goes to the terminal even if the strip is going to a file or a printer.
fn run_on_screen(edit app: App) -> ui.Ending {
  (ending, received) = terminal.take_over_output(() => {
    terminal.full_screen(time_to_stop, screen => with ScreenIo = screen.io() {
      ui.run(edit app, (edit draft, edit provider) => with ui.View = edit provider {
        view.show(edit draft)
      })
    })
  }) catch e {
    fail Failure { message: "can't use the terminal: {e}" }
  }

  // If a signal stopped the program, it exits by that signal once main has returned.
  if received is some(signal) { Signals.exit_with_signal(signal) }
  ending
}

spec fn is_junction_asked_for(network: Network, wanted: Text?, chosen: JunctionId?) -> Bool {
  if wanted is some(text) {
    chosen is some(id) and network.find(text) == [id]
  } else {
    chosen is none
  }
}

spec fn is_as_asked(options: Options, form: Form) -> Bool {
  is_junction_asked_for(form.network, options.from, form.start)
    and is_junction_asked_for(form.network, options.home, form.home)
    and are_errands_asked_for(form.network, options.errands, form.errands)
    and leaves_as_asked(options, form.leaves)
    and form.calm_speed == options.speed
    and (if options.minutes is some(minutes) { form.limit == minutes })
    and (if options.wind is some(wind) { form.wind == wind })
}

fn run(options: Options) -> u8 {
  // The first screen has all that she stated, and so does any ride that's on it.
  claim before run_on_screen(shown) {
    is_as_asked(options, shown.form)
      and is_plan_asked_for(options, shown.plan)
      and if shown.screen is :riding(planner) {
        identical(some(planner.ride.trip), shown.form.trip())
      }
  }

  network = load(options.network.path())
  form = Form {
    start: options.from.map(wanted => only_match(network, wanted)),
    home: options.home.map(wanted => only_match(network, wanted)),
    errands: errands_from(network, options.errands),
    network: Frozen.of(network),
    leaves: leaving_time(options),
    limit: options.minutes else suggested_limit,
    calm_speed: options.speed,
    wind: options.wind else Wind {},
  }

  var app = App.new(form, plan_from(options))
  if options.minutes is not none and options.wind is not none { app.start_riding() }
  if run_on_screen(edit app) is :interrupted { return 130 }  // as a shell reports Ctrl-C
  if app.screen is :riding(planner) and planner.wants_strip {
    io.write_stdout(strip.text(planner.ride)) catch e {
      fail Failure { message: "can't print the strip: {e}" }
    }
  }

  0
}

fn main() -> u8 {
  options = cli.read<Options>("long-way-home") catch e { return cli.report(e) }
  run(options) catch e { io.report(e.exit_code, "long-way-home: {e.message}") }
}
