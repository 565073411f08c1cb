// What the screen shows, and what each key does.
import extra/term_ui as ui
import ./app { App }

pub fn show(edit app: App) {
  ui.panel("Pipes", () => ui.scroll_list("pipes", app.network.pipes.size, pipe => {
    ui.label("{app.network.pipes[pipe].name} {app.network.street_name(pipe)}")
  }))

  if ui.is_pressed(:char('q'), mods: :ctrl, help: "quit") { ui.quit() }
  ui.key_help()
}
