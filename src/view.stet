// Shows the current screen. The settings and the picker are drawn here, and the ride in
// ride_view.stet.
import extra/term_ui as ui
import extra/tui { Style }
import ./app { App }
import ./clock
import ./errand { Errand }
import ./form { ErrandField, Field, Form, Purpose, Row }
import ./network { Network }
import ./picker { Picker }
import ./ride_view
import ./wind { Compass }

pub fn show(edit app: App) {
  ui.intercept_keys(_ => {
    app.notice.clear()
    false
  })

  ui.column(padding: (1, 0), () => {
    // She has to see a notice, so the screen then only gets the rows that are left.
    if app.notice.is_empty() {
      current_screen(edit app)
    } else {
      ui.with_size(height: :fill, (_, _) => current_screen(edit app))
    }

    if app.screen is :riding(_) and ui.is_pressed(:char('s'), help: "settings") {
      app.open_settings()
    }

    if app.screen is :picking(_) {
      if ui.is_pressed(:escape, help: "cancel") { app.cancel_pick() }
    } else if ui.is_pressed(:char('q'), help: "quit") {
      ui.quit()
    }

    if not app.notice.is_empty() {
      ui.text(app.notice, style: Style { color: :red, bold: true })
    }

    ui.key_help()
  })
}

fn current_screen(edit app: App) {
  match edit app.screen {
    :settings => settings(edit app)
    :picking(picker) => if junction_list(edit picker, app.form.network) { app.accept_pick() }
    :riding(planner) => ride_view.show(edit planner)
  }
}

fn settings(edit app: App) {
  ui.label("The Long Way Home", style: Style { bold: true })
  ui.separator()
  rows = app.form.rows()
  current = rows.find(app.row) else panic("the cursor is on a row of the settings")
  selected = ui.list("fields", rows.size, current, at => ui.row(() => {
    (title, text) = row_text(app.form, rows[at])
    ui.label(title, width: :fixed(16))
    ui.text(text, width: :fill)
  }))

  row = rows[selected]
  app.row = row

  match row {
    :junction(purpose) => if ui.is_pressed(:enter, help: "choose") { app.open_picker(purpose) }
    :trip(field) => if adjusting_keys(edit app, field.stride) is some(steps) {
      app.form.adjust(field, steps)
    }
    :errand(id, field) => if adjusting_keys(edit app, field.stride) is some(steps) {
      app.form.adjust_errand(id, field, steps)
    }
  }

  if app.form.errand_on(row) is some(id)
      and (ui.is_pressed(:char('x'), help: "remove") or ui.is_pressed(:delete)) {
    app.remove_errand(id)
  }
}

// Returns by how many steps she has changed the setting, if she has.
fn adjusting_keys(edit app: App, stride: Int) -> Int? {
  var steps: Int? = none
  if ui.is_pressed(:enter, help: "ride") { app.start_riding() }
  if ui.is_pressed(:left, help: "less") { steps = -1 }
  if ui.is_pressed(:right, help: "more") { steps = 1 }
  stride_help = if stride > 1 { "{stride} min" } else { "" }
  if ui.is_pressed(:char('-'), help: stride_help) { steps = -stride }
  if ui.is_pressed(:char('+'), help: stride_help) { steps = stride }
  steps
}

fn row_text(form: Form, row: Row) -> (Text, Text) {
  match row {
    :junction(purpose) => junction_row_text(form, purpose)
    :trip(field) => (field.title, field_text(form, field))
    :errand(id, field) => (field.title, errand_text(form.errands[id], field))
  }
}

fn junction_row_text(form: Form, purpose: Purpose) -> (Text, Text) {
  chosen = form.junction_for(purpose)
  text = if chosen is some(id) { form.network.junctions[id].label() } else { "not chosen yet" }
  match purpose {
    :start => ("From", text)
    :home => ("Home", text)
    :errand(_) => if chosen is none { ("Add an errand", "") } else { ("Errand at", text) }
  }
}

fn errand_text(errand: Errand, field: ErrandField) -> Text {
  match (field, errand.hours) {
    (:minutes, _) => clock.span_text(errand.minutes * clock.minute)
    (_, none) => "always open"
    (:hours, some(_)) => "the same every day"
    (:opens, some(hours)) => clock.text(hours.opens)
    (:closes, some(hours)) => clock.text(hours.closes)
  }
}

fn field_text(form: Form, field: Field) -> Text {
  wind = form.wind
  match field {
    :limit => clock.span_text(form.limit * clock.minute)
    :wind_from => "{wind.from.letters} {Compass.nearest(wind.downwind()).arrow}"
    :wind_force => "{wind.force} Bft"
    :speed => {
      slowest = wind.speed(form.calm_speed, wind.upwind())
      fastest = wind.speed(form.calm_speed, wind.downwind())
      "{form.calm_speed} km/h in still air, so {slowest} into this wind and {fastest} with it"
    }
    :day => clock.weekday_of(form.leaves).title
    :leaves => clock.text(form.leaves)
  }
}

// Returns true when she presses Enter.
fn junction_list(edit picker: Picker, network: Network) -> Bool {
  question = match picker.purpose {
    :start => "Where do you start?"
    :home => "Where is home?"
    :errand(_) => "Where is the errand?"
  }

  ui.label(question, style: Style { bold: true })
  is_entered = ui.text_input("query", edit picker.query, placeholder: "Type a number or a name")
  if ui.has_changed("search", picker.query) { picker.search(network) }
  ui.separator()

  if picker.matches.is_empty() { ui.label("No junction matches.") }
  picker.selected = ui.list(
    "matches",
    picker.matches.size,
    picker.selected,
    takes_focus: false,
    row => {
      junction = network.junctions[picker.matches[row]]
      signs = junction.exits.map(link => network.junctions[link.to].sign())
      ui.row(gap: 1, () => {
        ui.text(junction.label(), width: :fill)
        ui.text("leads to {signs.join(" ")}", width: :percent(35))
      })
    },
  )

  is_entered
}
