// Shows a game in the terminal's window, and finds out how it ended.
import screen_io { ScreenIo }
import sockets  // This is where std has `until_signal`. The game uses no network.
import terminal
import unix { SignalKind }
import extra/term_ui as ui
import ./app { App }
import ./view

pub data Ending {
  // The signal that ended the game, if one did. Of several, it's the strongest.
  signal: SignalKind?,
  // Whether the window was closed or the terminal hung up, so that nothing printed will be seen.
  has_hung_up: Bool,
}

pub data NoScreen { reason: LogLine }

// How long the game has to end after a signal, before it's killed.
const grace = 2s

// Lets the player play until they quit, a signal comes or the terminal goes.
pub fn show(edit state: App) -> Ending {
  // The full screen watches for signals too, but reports only the strongest, and a shell that's
  // hung up on sends a suspended game SIGTERM as well. So SIGHUP has a watcher of its own.
  (signal, hang_up) = sockets.until_signal([:hup], grace, () => show_full_screen(edit state))

  // If SIGHUP is ignored, the only sign of a hang-up is that the terminal has gone.
  Ending { signal, has_hung_up: hang_up is some(:hup) or not Terminal.is_terminal(:input) }
}

// Returns the signal that ended the game, if one did.
fn show_full_screen(edit state: App) -> SignalKind? {
  (_, received) = terminal.full_screen(grace, screen => with ScreenIo = screen.io() {
    // Without Alt, a key that quickly follows Escape is read as itself.
    keyboard_only = ui.Options { uses_mouse: false, uses_alt: false }
    ui.run(edit state, keyboard_only, (edit draft, edit provider) => with ui.View = edit provider {
      view.show(edit draft)
    })
  }) catch e {
    fail NoScreen { reason: "{e}" }
  }

  received
}
