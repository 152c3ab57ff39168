// stutter LOG
//
// Follows a game's log of nested work, and shows which work makes its frames stutter.
import cli
import io
import screen_io { ScreenIo }
import terminal
import extra/term_ui as ui
import ./app { App }
import ./baseline { Percent, Threshold }
import ./demo { Game }
import ./follower { Follower }
import ./monitor { Monitor }
import ./sight { Sight, TimedTerminal }
import ./source { Source }
import ./view
import ./waits { Waits }

// Nothing in the program can change or remove a file that's already there.
claim never uses files except [files.read, io.make_folders, io.save_new]

type WaitName = Text where not it.is_blank(), "can't be empty"

// Follows a game's log of nested work, and shows which work makes its frames stutter.
data Options {
  log: cli.File?,
  demo: Bool,                                   // watch a made-up game in place of a log
  reports: cli.File?,                           // the folder for saved stutters (default: stutters)
  percent: Percent = baseline.default_percent,  // a stutter is this many percent longer than usual
  extra: Duration = baseline.default_extra,     // and at least this much longer
  wait: List<WaitName>,                         // work that only waits, as for the display
}
  where extra >= 0s, "--extra can't be negative",
    demo == (log is none), "give either a LOG or --demo"

Options is cli.Cli {
  log as "LOG", reports as "--reports FOLDER", wait as "--wait NAME"
}

// How long the program has to finish after a signal such as SIGTERM.
const time_to_stop = 5s

// Takes over the terminal, runs the view until it ends, and then puts the terminal back.
fn run_on_screen(options: Options) -> ui.Ending {
  threshold = Threshold { percent: options.percent, extra: options.extra }
  var input: Source = if options.log is some(file) {
    :log(Follower.new(file.path()))
  } else {
    :demo(Game.new(1))
  }

  reports: Path = if options.reports is some(folder) { folder.path() } else { "stutters" }
  watcher = Monitor.new(threshold, Waits.new(options.wait))
  var state = App.new(options.log?.text() else "demo", reports, watcher)
  (ending, received) = terminal.full_screen(
    time_to_stop,
    screen => with ScreenIo = screen.io(), ScreenIo = TimedTerminal {} {
      // `ui.run` would copy every baseline for each key and each poll.
      ui.run_without_undo(
        ui.Options { uses_alt: false },
        (edit provider) => with ui.View = edit provider {
          input.keep_reading(edit state)
          Sight.begin_view(state.shown_number())
          view.show(edit state)
        },
      )
    },
  )

  // If a signal stopped the program, it exits by that signal once main has returned.
  if received is some(signal) { Signals.exit_with_signal(signal) }
  ending
}

fn main() -> u8 {
  options = cli.read<Options>("stutter") catch e { return cli.report(e) }
  ending = run_on_screen(options) catch e {
    return io.report(1, "stutter: can't use the terminal: {e}")
  }

  match ending {
    :quit => 0
    :interrupted => 130  // as a shell reports Ctrl-C
  }
}
