// The game that's being played. Nothing here is on the GPU, so it all outlasts losing that.
import ../realm/kingdom { Kingdom }

// No step is longer than this, so a slow screen plays the same game as a quick one.
const longest_step = 0.1

pub var realm = Kingdom.opening(1)

pub fn advance(seconds: F64) {
  var left = seconds
  while left > 0 {
    _ = @realm.step(F32(min(left, longest_step)))
    left -= longest_step
  }
}
