// What the screen shows, and what each key does.
import extra/term_ui as ui
import extra/tui { Event }
import ./app { App }
import ./steps_pane
import ./styles

// This runs again after every key, so it changes the state only inside a handler.
pub fn show(edit app: App) {
  ui.intercept_keys(event => handle(edit app, event))
  ui.panel(
    "Steps",
    height: :fill,
    () => ui.canvas((edit frame) => steps_pane.draw(edit frame, app.document)),
  )
  status_line(app)
}

fn handle(edit app: App, event: Event) -> Bool {
  app.notice.clear()
  match event {
    :key(:char('n'), :ctrl) => app.go_to_next_flag()
    :key(:char('q'), :ctrl) => ui.quit()
    else => return app.edit_text(event)
  }

  true
}

fn status_line(app: App) {
  if app.notice.is_empty() {
    ui.label("^N next flag  ^Q quit", style: styles.muted)
  } else {
    ui.text(app.notice, style: styles.caution)
  }
}
