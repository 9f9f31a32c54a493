// voterwalk PLAN [--sheet]
//
// Walks a voter through a planned polling place. Changes are saved in PLAN as they're made, and the
// setup sheet is printed at the end.
import cli
import io
import screen_io { ScreenIo }
import system
import terminal
import extra/term_ui as ui
import ./app { App, RescueOutcome, SaveFailure }
import ./plan_file
import ./sheet
import ./storage { Rescue, Stored }
import ./survey { Survey }
import ./view

// Walks a voter through the polling place in PLAN, to find what's wrong with it.
data Options {
  plan: cli.File,
  sheet: Bool,  // just print the setup sheet
}

Options is cli.Cli { plan as "PLAN" }

// Only the two saves write files, and each says which. Nothing is ever removed.
claim never uses files except [files.read, Stored.save, Rescue.save]

const save_interval = 250ms

// How long the program has to finish after a signal such as SIGTERM.
const time_to_stop = 5s

type State { app: App, stored: Stored, rescue: Rescue = Rescue.new(), last_save: MonotonicTime }

// This has to come before the view, which takes the keys.
fn autosave(path: Path, edit state: State) {
  if ui.every("save", save_interval) { state.save(path) }

  // A timer waits behind all the keys that have been typed, which in a large hall can take seconds.
  ui.intercept_keys(_ => {
    if Clock.monotonic() - state.last_save >= save_interval { state.save(path) }
    false
  })
}

// Work goes on after a failure, and the save is tried again.
fn State.save(edit self, path: Path) {
  @app.save_failure = none
  @stored.save(path, @app.survey.plan) catch e {
    @app.save_failure = SaveFailure { reason: "{e}", rescue: @save_rescue_copy(path) }
  }

  @last_save = Clock.monotonic()
}

fn State.save_rescue_copy(edit self, path: Path) -> RescueOutcome {
  if not @app.has_made_change { return :not_needed }
  :kept(@rescue.save(path, @app.survey.plan) catch e { return :failed("{e.reason}") })
}

fn unsaved_message(failure: SaveFailure) -> Text {
  "the plan wasn't saved, so it's printed above: {failure.reason}" + match failure.rescue {
    :not_needed => ""
    :kept(name) => ". It's also kept beside that file, in {name}"
    :failed(reason) => ". Can't write a rescue copy either: {reason}"
  }
}

// Takes over the terminal, runs the view until it ends, saves, and then puts the terminal back.
fn run_on_screen(path: Path, edit state: State) -> ui.Ending {
  options = ui.Options { uses_mouse: false, uses_alt: false }
  (ending, received) = terminal.full_screen(time_to_stop, screen => with ScreenIo = screen.io() {
    ended = ui.run(
      edit state,
      options,
      (edit draft, edit provider) => with ui.View = edit provider {
        autosave(path, edit draft)
        view.show(edit draft.app)
      },
    )

    // Signals are caught only in here, so after this a closed terminal could cut a save short.
    as_cleanup(() => state.save(path))
    ended
  })

  // If a signal stopped the program, it exits by that signal once main has returned.
  if received is some(signal) { Signals.exit_with_signal(signal) }
  ending
}

fn report(message: Str) -> u8 { io.report(1, "voterwalk: {system.unquoted_line(message)}") }

pub fn main() -> u8 {
  options = cli.read<Options>("voterwalk") catch e { return cli.report(e) }
  path = options.plan.path()
  stored = storage.load(path) catch e { return report("{e}") }
  if options.sheet {
    Console.print(sheet.text(Survey.new(stored.plan.value)))
    return 0
  }

  var state = State { app: App.new(stored.plan.value), stored, last_save: Clock.monotonic() }
  ending = run_on_screen(path, edit state) catch e { return report("can't use the terminal: {e}") }
  if state.app.save_failure is some(failure) {
    Console.print(plan_file.format(state.app.survey.plan))
    return report(unsaved_message(failure))
  }

  if ending is :interrupted { return 130 }  // as a shell reports Ctrl-C
  Console.print(sheet.text(state.app.survey.value))
  0
}
