// What the screen shows.
import extra/term_ui as ui
import ./app { App }
import ./card { Card }

pub fn show(edit app: App) {
  ui.intercept_keys(event => {
    :key(key, :plain) = event else return false
    app.press(key)
    if app.wants_to_quit { ui.quit() }
    true
  })

  ui.label("Total {Card.of(app.book.game, app.side).score}")
  if app.mode is :picking(picker) { ui.label(picker.pick.question()) }
}
