// Shows the current screen. The settings are drawn here, and the ride in ride_view.stet.
import extra/term_ui as ui
import extra/tui { Style }
import ./app { App }
import ./clock
import ./form { Field, Form }
import ./network { JunctionId }
import ./ride_view
import ./wind { Compass }

pub fn show(edit app: App) {
  ui.intercept_keys(_ => {
    app.notice.clear()
    false
  })

  ui.column(padding: (1, 0), () => {
    match edit app.screen {
      :settings => settings(edit app)
      :riding(planner) => ride_view.show(edit planner)
    }

    if app.screen is :riding(_) and ui.is_pressed(:char('s'), help: "settings") {
      app.open_settings()
    }

    if ui.is_pressed(:char('q'), help: "quit") { ui.quit() }
    if not app.notice.is_empty() {
      ui.text(app.notice, style: Style { color: :red, bold: true })
    }

    ui.key_help()
  })
}

fn settings(edit app: App) {
  ui.label("The Long Way Home", style: Style { bold: true })
  ui.separator()
  selected = ui.list("fields", Field.all.size, Int(app.field), row => ui.row(() => {
    ui.label(Field.all[row].title, width: :fixed(16))
    ui.label(field_text(app.form, Field.all[row]))
  }))

  app.field = Field.all[selected]

  field = app.field
  if ui.is_pressed(:enter, help: "ride") { app.start_riding() }
  if ui.is_pressed(:left, help: "less") { app.form.adjust(field, -1) }
  if ui.is_pressed(:right, help: "more") { app.form.adjust(field, 1) }
  stride_help = if field.stride > 1 { "{field.stride} min" } else { "" }
  if ui.is_pressed(:char('-'), help: stride_help) { app.form.adjust(field, -field.stride) }
  if ui.is_pressed(:char('+'), help: stride_help) { app.form.adjust(field, field.stride) }
}

fn field_text(form: Form, field: Field) -> Text {
  wind = form.wind
  match field {
    :start => junction_text(form, form.start)
    :home => junction_text(form, form.home)
    :limit => clock.span_text(form.limit * clock.minute)
    :wind_from => "{wind.from.letters} {Compass.nearest(wind.downwind()).arrow}"
    :wind_force => "{wind.force} Bft"
    :speed => {
      slowest = wind.speed(form.calm_speed, wind.upwind())
      fastest = wind.speed(form.calm_speed, wind.downwind())
      "{form.calm_speed} km/h in still air, so {slowest} into this wind and {fastest} with it"
    }
    :day => clock.weekday_of(form.leaves).title
    :leaves => clock.text(form.leaves)
  }
}

fn junction_text(form: Form, chosen: JunctionId?) -> Text {
  if chosen is some(id) { form.network.junctions[id].label() } else { "not chosen yet" }
}
