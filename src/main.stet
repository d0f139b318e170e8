// mineboard FOLDER
//
// Shows who is underground, who is overdue, and which tunnels have lost their air.
import cli
import io
import screen_io { ScreenIo }
import system
import terminal
import extra/term_ui as ui
import ./mine { Mine }
import ./view

// Shows who is underground, who is overdue, and which tunnels have lost their air. FOLDER holds the
// map, mine.json.
data Options { folder: cli.File }

Options is cli.Cli { folder as "FOLDER" }

// How long the program has to finish after a signal such as SIGTERM.
const time_to_stop = 5s

// Takes over the terminal, runs the view until it ends, and then puts the terminal back.
fn run_on_screen(edit mine: Mine) -> ui.Ending {
  (ending, received) = terminal.full_screen(time_to_stop, screen => with ScreenIo = screen.io() {
    ui.run(edit mine, (edit draft, edit provider) => with ui.View = edit provider {
      view.show(draft)
    })
  })

  // If a signal stopped the program, it exits by that signal once main has returned.
  if received is some(signal) { Signals.exit_with_signal(signal) }
  ending
}

fn report(problem: Str) -> u8 { io.report(1, "mineboard: {system.unquoted_line(problem)}") }

fn main() -> u8 {
  options = cli.read<Options>("mineboard") catch e { return cli.report(e) }
  contents = io.read("{options.folder.path()}/mine.json") catch e { return report(e.unquoted()) }
  var mine = Mine.parse(contents) catch e { return report("mine.json: {e.reason}") }
  ending = run_on_screen(edit mine) catch e { return report("can't use the terminal: {e}") }
  match ending {
    :quit => 0
    :interrupted => 130  // as a shell reports Ctrl-C
  }
}
