// mineboard FOLDER
//
// Shows who is underground, who is overdue, and which tunnels have lost their air.
import cli
import io
import screen_io { ScreenIo }
import system
import tasks
import terminal
import zone
import extra/term_ui as ui
import ./bell { Bell }
import ./entry { Entry }
import ./station { Station }
import ./view { Notice }

// Shows who is underground, who is overdue, and which tunnels have lost their air. FOLDER holds the
// map, mine.json, and the equipment's reports.log.
data Options { folder: cli.File }

Options is cli.Cli { folder as "FOLDER" }

// How long the program has to finish after a signal such as SIGTERM.
const time_to_stop = 5s

const tick = 250ms

const ring_every = 5s

type App { station: Station, bell: Bell, desk: view.Desk }

fn step(edit app: App) {
  edit station = app.station
  if ui.every("tick", tick) {
    station.update()
    app.bell.watch(station.board)
  }

  sound(app.bell)
  request = view.show(
    edit app.desk,
    station.board,
    app.bell,
    station.problems(),
    station.logbook.warnings,
  ) else return
  match request {
    :acknowledge => station.acknowledge()
    :enter(entry) => app.desk.notice = enter(edit station, entry)
    :save_roll_call => app.desk.notice = save_roll_call(edit station, app.desk.local)
    :hush(hush) => {
      app.bell.hush(hush)
      station.log_hush(hush.names(station.board.mine))
    }
  }

  app.bell.watch(station.board)
}

// The timers are named for the latest alarm, so each new one rings at once.
fn sound(bell: Bell) {
  if not bell.is_ringing() { return }

  is_new = ui.after("first ring {bell.raised}", 0s)
  if ui.every("ring {bell.raised}", ring_every) or is_new {
    // A terminal that has stopped taking output mustn't keep the board from its reports.
    _ = tasks.limit_waits(tick, () => ScreenIo.draw("\x07"))
  }
}

fn enter(edit station: Station, entry: Entry) -> Notice {
  words = station.enter(entry) catch e { return :refused("Not recorded: {e.reason}.") }
  :done(words)
}

fn save_roll_call(edit station: Station, local: zone.Zone) -> Notice {
  name = station.save_roll_call(local) catch e {
    return :refused("Roll call not saved: {e.unquoted()}.")
  }

  :done("Saved {name}.")
}

// Takes over the terminal, runs the view until it ends, and then puts the terminal back.
fn run_on_screen(edit app: App) -> ui.Ending {
  (ending, received) = terminal.full_screen(time_to_stop, screen => with ScreenIo = screen.io() {
    ui.run(edit app, (edit draft, edit provider) => with ui.View = edit provider {
      step(edit draft)
    })
  })

  // If a signal stopped the program, it exits by that signal once main has returned.
  if received is some(signal) { Signals.exit_with_signal(signal) }
  ending
}

fn report(problem: Str) -> u8 { io.report(1, "mineboard: {system.unquoted_line(problem)}") }

fn main() -> u8 {
  options = cli.read<Options>("mineboard") catch e { return cli.report(e) }
  folder = options.folder.path()
  _lock = io.lock("{folder}/", 0s) catch e {
    return report(
      if e.reason is :busy { "another board is using that folder" } else { e.unquoted() }
    )
  }

  var station = Station.open(folder) catch e { return report(e.reason) }
  local = zone.local(system.time_zone()) catch e { return report("{e}") }
  station.update()
  var app = App { station, bell: Bell.new(), desk: view.Desk { local } }
  app.bell.watch(app.station.board)
  ending = run_on_screen(edit app) catch e { return report("can't use the terminal: {e}") }

  app.station.save()
  if app.station.has_unsaved_changes {
    Console.print(app.station.roll_call(app.desk.local))
    return report("the board couldn't be saved, so its roll call is printed above")
  }

  match ending {
    :quit => 0
    :interrupted => 130  // as a shell reports Ctrl-C
  }
}
