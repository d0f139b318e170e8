// mineboard FOLDER
//
// Shows who is underground, who is overdue, and which tunnels have lost their air.
import cli
import io
import screen_io { ScreenIo }
import system
import terminal
import zone
import extra/term_ui as ui
import ./board { Board }
import ./mine { Mine }
import ./view

// Shows who is underground, who is overdue, and which tunnels have lost their air. FOLDER holds the
// map, mine.json.
data Options { folder: cli.File }

Options is cli.Cli { folder as "FOLDER" }

// How long the program has to finish after a signal such as SIGTERM.
const time_to_stop = 5s

const tick = 250ms

type App { board: Board, desk: view.Desk }

// Takes over the terminal, runs the view until it ends, and then puts the terminal back.
fn run_on_screen(edit app: App) -> ui.Ending {
  (ending, received) = terminal.full_screen(time_to_stop, screen => with ScreenIo = screen.io() {
    ui.run(edit app, (edit draft, edit provider) => with ui.View = edit provider {
      if ui.every("tick", tick) { draft.board.tick(Clock.now()) }
      view.show(edit draft.desk, draft.board)
    })
  })

  // If a signal stopped the program, it exits by that signal once main has returned.
  if received is some(signal) { Signals.exit_with_signal(signal) }
  ending
}

fn report(problem: Str) -> u8 { io.report(1, "mineboard: {system.unquoted_line(problem)}") }

fn main() -> u8 {
  options = cli.read<Options>("mineboard") catch e { return cli.report(e) }
  contents = io.read("{options.folder.path()}/mine.json") catch e { return report(e.unquoted()) }
  mine = Mine.parse(contents) catch e { return report("mine.json: {e.reason}") }
  local = zone.local(system.time_zone()) catch e { return report("{e}") }
  var app = App { board: Board.new(mine, Clock.now()), desk: view.Desk { local } }
  ending = run_on_screen(edit app) catch e { return report("can't use the terminal: {e}") }
  match ending {
    :quit => 0
    :interrupted => 130  // as a shell reports Ctrl-C
  }
}
