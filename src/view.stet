// What the screen shows.
import extra/term_ui as ui
import ./app { App }
import ./ball { Play }

pub fn show(edit app: App) {
  ui.label("Total {app.plays.sum(play => play.credit().total())}")
  ui.text(app.plays.map(play => play.mark()).join(" "))
  for runs in 0..=9 {
    if ui.is_pressed(:char(Char(u8('0' + runs)))) { app.plays.push(Play { kind: :hit, runs }) }
  }

  if ui.is_pressed(:char('q')) { ui.quit() }
}
