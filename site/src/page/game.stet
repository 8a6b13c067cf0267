// The game that's being played. Nothing here is on the GPU, so it all outlasts losing that.
import widgets/toasts
import ../realm/kingdom { Kingdom }
import ../realm/market { News }
import ../realm/roads { Refusal, Road }

// No step is longer than this, so a slow screen plays the same game as a quick one.
const longest_step = 0.1

pub var realm = Kingdom.opening(1)

pub fn advance(seconds: F64) -> List<News> {
  var happened = List<News>(), left = seconds
  while left > 0 {
    happened += @realm.step(F32(min(left, longest_step)))
    left -= longest_step
  }

  happened
}

pub fn build_road(road: Road) {
  @realm.build_road(road) catch refusal { toasts.show(explain(refusal), kind: :warning) }
}

fn explain(refusal: Refusal) -> Text {
  match refusal {
    :same_place => "A road has to lead somewhere else."
    :already_joined => "Those two already have a road."
    :too_long(short) =>
      "That road needs {short.with_noun("more league", "more leagues")} of paving."
  }
}
