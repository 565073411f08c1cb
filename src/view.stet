// What the screen shows, and what each key does.
import extra/term_ui as ui
import extra/tui { Event }
import ./app { App, Page, Question, Save }
import ./steps_pane
import ./styles
import ./summary

const help: Str = embed "help.txt"

// This runs again after every key, so it changes the state only inside a handler.
pub fn show(edit app: App) {
  ui.intercept_keys(event => handle(edit app, event))
  if app.page is some(page) { show_page(page) } else { show_document(app) }
  status_line(app)
}

fn handle(edit app: App, event: Event) -> Bool {
  // Unsaved changes are only discarded by Ctrl-D, in answer to the question about them.
  claim before ui.quit() {
    old app.document.text == old app.saved_text
      or (old app.question is some(:save_before_quitting) and event is :key(:char('d'), :ctrl))
  }

  // No key makes the text count as saved. Only writing the file does.
  claim app.saved_text == old app.saved_text

  app.notice.clear()
  if app.question.take() is some(question) {
    answer(edit app, question, event)
    return true
  }

  if app.use_suggestions(event) { return true }
  match event {
    :key(:char('q' | 'c'), :ctrl) if app.has_unsaved_changes() =>
      app.question = :save_before_quitting
    :key(:char('q' | 'c'), :ctrl) => ui.quit()
    :key(:char('s'), :ctrl) => app.request = :save(Save {})
    :key(:char('p'), :ctrl) => app.print_checklist()
    :key(:function(1), _) => app.toggle_page("Help", help)
    :key(:function(2), _) => app.toggle_page("All the lists", summary.full_text(app.document))
    :key(:escape, _) if app.page is not none => app.page = none
    _ if app.page is not none => return false  // The page scrolls itself.
    :key(:tab, :plain) => app.complete_name()
    :key(:char('r'), :ctrl) => app.draft_reopening()
    :key(:char('n'), :ctrl) => app.go_to_next_flag()
    else => return app.edit_text(event)
  }

  true
}

// Each answer needs Ctrl, so that typing on after a slip can't discard anything.
fn answer(edit app: App, question: Question, event: Event) {
  match (question, event) {
    (:save_before_quitting, :key(:char('s'), :ctrl)) =>
      app.request = :save(Save { then_quits: true })
    (:save_before_quitting, :key(:char('d'), :ctrl)) => ui.quit()
    (:overwrite(save), :key(:char('o'), :ctrl)) =>
      app.request = :save(Save { ..save, overwrites: true })
    else => {}
  }
}

table prompt(question: Question) -> Str {
  :save_before_quitting => "There are unsaved changes. ^S save and quit  ^D discard them  Esc go back"
  :overwrite(_)         => "Not saved: the file was changed elsewhere. ^O overwrite it  Esc go back"
}

fn show_document(app: App) {
  document = app.document
  ui.row(height: :fill, () => {
    ui.column(width: :weighted(3), () => {
      ui.panel(steps_title(app), height: :fill, () => ui.canvas((edit frame) => {
        steps_pane.draw(edit frame, document)
        if app.suggestions is some(names) {
          steps_pane.draw_suggestions(edit frame, document, names)
        }
      }))

      ui.panel("At the end", height: :fixed(7), () => ui.canvas((edit frame) => {
        summary.draw(edit frame, summary.at_end(document, summary.room_in(frame)))
      }))
    })

    ui.panel(summary.caret_title(document), width: :weighted(2), () => ui.canvas((edit frame) => {
      summary.draw(edit frame, summary.at_caret(document, summary.room_in(frame)))
    }))
  })
}

// The count comes first, since a flag may be out of sight and a long name gets cut off.
fn steps_title(app: App) -> Text {
  flags = app.document.procedure.flags.size
  warning = if flags > 0 { "{flags.with_noun("flag", "flags")} in " } else { "" }
  "{warning}{app.file_name}{if app.has_unsaved_changes() { " (unsaved)" } else { "" }}"
}

fn show_page(page: Page) {
  ui.panel(page.title, height: :fill, () => {
    ui.scroll_list(page.title, page.lines.size, at => ui.text(page.lines[at]))
  })
}

fn status_line(app: App) {
  if app.question is some(question) { return ui.text(prompt(question), style: styles.caution) }
  if not app.notice.is_empty() { return ui.text(app.notice, style: styles.caution) }
  keys = if app.page is none {
    "F1 help  F2 lists  ^N next flag  ^R reopen  ^P checklist  ^S save  ^Q quit"
  } else {
    "↑ ↓ PgUp PgDn scroll  Esc back"
  }

  ui.label(keys, style: styles.muted)
}
