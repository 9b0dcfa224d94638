// What the screen shows, and what each key does.
import extra/term_ui as ui
import extra/tui { Style }
import ./app { App }

// This runs again after every key, so it changes the state only inside a handler.
pub fn show(app: App) {
  ui.panel(app.draft.title, height: :fill, () => {
    for article in app.draft.articles {
      ui.text(article.heading, style: Style { bold: true })
      ui.text(article.text)
    }
  })

  if ui.is_pressed(:char('q'), help: "quit") { ui.quit() }
  ui.key_help()
}
