// What the screen shows, and what each key does.
import extra/term_ui as ui
import ./mine { Mine }

pub fn show(mine: Mine) {
  ui.label(mine.name)
  ui.panel("Tunnels", height: :fill, () => for tunnel in mine.tunnels { ui.label(tunnel.name) })
  if ui.is_pressed(:char('q'), help: "quit") { ui.quit() }
  ui.key_help()
}
