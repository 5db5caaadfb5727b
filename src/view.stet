// Shows the current screen. The settings and the picker are drawn here, and the ride in
// ride_view.stet.
import extra/term_ui as ui
import extra/tui { Style }
import ./app { App }
import ./clock
import ./form { Field, Form }
import ./network { JunctionId, Network }
import ./picker { Picker }
import ./ride_view
import ./wind { Compass }

pub fn show(edit app: App) {
  ui.intercept_keys(_ => {
    app.notice.clear()
    false
  })

  ui.column(padding: (1, 0), () => {
    match edit app.screen {
      :settings => settings(edit app)
      :picking(picker) => if junction_list(edit picker, app.form.network) { app.accept_pick() }
      :riding(planner) => ride_view.show(edit planner)
    }

    if app.screen is :riding(_) and ui.is_pressed(:char('s'), help: "settings") {
      app.open_settings()
    }

    if app.screen is :picking(_) {
      if ui.is_pressed(:escape, help: "cancel") { app.open_settings() }
    } else if ui.is_pressed(:char('q'), help: "quit") {
      ui.quit()
    }

    if not app.notice.is_empty() {
      ui.text(app.notice, style: Style { color: :red, bold: true })
    }

    ui.key_help()
  })
}

fn settings(edit app: App) {
  ui.label("The Long Way Home", style: Style { bold: true })
  ui.separator()
  selected = ui.list("fields", Field.all.size, Int(app.field), row => ui.row(() => {
    ui.label(Field.all[row].title, width: :fixed(16))
    ui.text(field_text(app.form, Field.all[row]), width: :fill)
  }))

  app.field = Field.all[selected]

  match app.field {
    :start => if ui.is_pressed(:enter, help: "choose") { app.open_picker(:start) }
    :home => if ui.is_pressed(:enter, help: "choose") { app.open_picker(:home) }
    else => adjusting_keys(edit app)
  }
}

fn adjusting_keys(edit app: App) {
  field = app.field
  if ui.is_pressed(:enter, help: "ride") { app.start_riding() }
  if ui.is_pressed(:left, help: "less") { app.form.adjust(field, -1) }
  if ui.is_pressed(:right, help: "more") { app.form.adjust(field, 1) }
  stride_help = if field.stride > 1 { "{field.stride} min" } else { "" }
  if ui.is_pressed(:char('-'), help: stride_help) { app.form.adjust(field, -field.stride) }
  if ui.is_pressed(:char('+'), help: stride_help) { app.form.adjust(field, field.stride) }
}

fn field_text(form: Form, field: Field) -> Text {
  wind = form.wind
  match field {
    :start => junction_text(form, form.start)
    :home => junction_text(form, form.home)
    :limit => clock.span_text(form.limit * clock.minute)
    :wind_from => "{wind.from.letters} {Compass.nearest(wind.downwind()).arrow}"
    :wind_force => "{wind.force} Bft"
    :speed => {
      slowest = wind.speed(form.calm_speed, wind.upwind())
      fastest = wind.speed(form.calm_speed, wind.downwind())
      "{form.calm_speed} km/h in still air, so {slowest} into this wind and {fastest} with it"
    }
    :day => clock.weekday_of(form.leaves).title
    :leaves => clock.text(form.leaves)
  }
}

fn junction_text(form: Form, chosen: JunctionId?) -> Text {
  if chosen is some(id) { form.network.junctions[id].label() } else { "not chosen yet" }
}

// Returns true when she presses Enter.
fn junction_list(edit picker: Picker, network: Network) -> Bool {
  question = match picker.end {
    :start => "Where do you start?"
    :home => "Where is home?"
  }

  ui.label(question, style: Style { bold: true })
  is_entered = ui.text_input("query", edit picker.query, placeholder: "Type a number or a name")
  if ui.has_changed("search", picker.query) { picker.search(network) }
  ui.separator()

  if picker.matches.is_empty() { ui.label("No junction matches.") }
  picker.selected = ui.list(
    "matches",
    picker.matches.size,
    picker.selected,
    takes_focus: false,
    row => {
      junction = network.junctions[picker.matches[row]]
      signs = junction.exits.map(link => network.junctions[link.to].sign())
      ui.row(gap: 1, () => {
        ui.text(junction.label(), width: :fill)
        ui.text("leads to {signs.join(" ")}", width: :percent(35))
      })
    },
  )

  is_entered
}
