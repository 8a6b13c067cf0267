// Keeps the game in the browser. A storage slot would follow other tabs' saves, but each tab plays
// its own game, so this only reads as the page opens.
import widgets/toasts
import ../realm/kingdom { Kingdom }
import ../realm/save

pub const key = "dragons-small-change"

// This leaves a second to spare, for a slow frame.
const interval = 4s

var found = Storage.get(:local, key)

// The game that the page opened with, if there was a save that could be used.
pub var loaded = if @found is some(text) { save.read(text) } else { none }

// The game as this tab last loaded or saved it.
var kept = @loaded.map(save.write)
var tried_at = Clock.monotonic()
var has_warned = false

task report_refusal {
  if @found is not none and @loaded is none {
    warn("Your saved game couldn’t be used, so this is a new one.")
  }
}

// It stays until it's dismissed, since it won't be said again.
fn warn(text: Str) { toasts.show(text, kind: :warning, duration: 0s) }

// A game that hasn't changed isn't saved again, or an idle tab would undo another's play.
pub fn keep(realm: Kingdom) {
  @tried_at = Clock.monotonic()
  text = save.write(realm)
  if @kept == text { return }
  if Storage.set(:local, key, text) {
    @kept = text
  } else if not @has_warned {
    @has_warned = true
    warn(
      "This browser won’t save your game. You can play on, but a reload will lose your progress."
    )
  }
}

pub fn is_due() -> Bool { Clock.monotonic() - @tried_at >= interval }

// Saves even a game that this tab has saved before, since another tab may have saved since.
pub fn replace_with(realm: Kingdom) {
  @kept = none
  keep(realm)
}
