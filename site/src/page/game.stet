// The game that's being played. Nothing here is on the GPU, so it all outlasts losing that.
import ../realm/kingdom { Kingdom }
import ../realm/market { News }

// No step is longer than this, so a slow screen plays the same game as a quick one.
const longest_step = 0.1

pub var realm = Kingdom.opening(1)

pub fn advance(seconds: F64) -> List<News> {
  var happened = List<News>(), left = seconds
  while left > 0 {
    happened += @realm.step(F32(min(left, longest_step)))
    left -= longest_step
  }

  happened
}
