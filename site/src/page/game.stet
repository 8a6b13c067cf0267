// The game that's being played. Nothing here is on the GPU, so it all outlasts losing that.
import widgets/toasts
import ../realm/carts { Livery, most_stops }
import ../realm/chronicle { Rank }
import ../realm/kingdom { Kingdom }
import ../realm/market { News }
import ../realm/places { Place }
import ../realm/roads { Refusal, Road }
import ./keeper

// No step is longer than this, so a slow screen plays the same game as a quick one.
const longest_step = 0.1

pub table Speed | title: Str | factor: F64 {
  paused        | "Pause"    | 0
  normal        | "Play"     | 1
  fast          | "Fast"     | 3
}

fn opening() -> Kingdom { Kingdom.opening(1) }

pub var realm = keeper.loaded else opening()

// A saved game has been brought back, and hasn't been played yet.
pub var is_brought_back = keeper.loaded is not none
pub var speed = if @is_brought_back { Speed.paused } else { Speed.normal }

pub fn set_speed(chosen: Speed) {
  @speed = chosen
  if chosen == :paused { keeper.keep(@realm) } else { @is_brought_back = false }
}

pub fn start_over() {
  @realm = opening()
  set_speed(:normal)
  keeper.replace_with(@realm)
}

pub fn play_on() {
  @realm.play_on()
  set_speed(:normal)
  keeper.keep(@realm)
}

pub fn advance(seconds: F64) -> List<News> {
  (rank, judged) = (@realm.chronicle.rank(), @realm.court.verdicts.all.size)
  var happened = List<News>(), left = seconds
  while left > 0 and @realm.court.unanswered_ending() is none {
    happened += @realm.step(F32(min(left, longest_step)))
    left -= longest_step
  }

  if @realm.chronicle.rank() != rank { congratulate(rank, @realm.chronicle.rank()) }

  // A verdict is saved at once, so that a reload can't take it back.
  has_verdict = @realm.court.verdicts.all.size > judged
  if has_verdict and @realm.court.unanswered_ending() is not none { @speed = :paused }
  if has_verdict or (seconds > 0 and keeper.is_due()) { keeper.keep(@realm) }
  happened
}

fn congratulate(before: Rank, now: Rank) {
  cart = if now.carts > before.carts { " and another cart" } else { "" }
  toasts.show(
    "You are now {now.title}, with {now.paving - before.paving} more leagues of paving{cart}.",
    kind: :success,
    duration: 9s,
  )
}

pub fn build_road(road: Road) {
  @realm.build_road(road) catch refusal { toasts.show(explain(refusal), kind: :warning) }
  keeper.keep(@realm)
}

fn explain(refusal: Refusal) -> Text {
  match refusal {
    :same_place => "A road has to lead somewhere else."
    :already_joined => "Those two already have a road."
    :too_long(short) =>
      "That road needs {short.with_noun("more league", "more leagues")} of paving."
  }
}

pub fn toggle_stop(livery: Livery, town: Place) {
  if not @realm.toggle_stop(livery, town) { explain_rounds() }
  keeper.keep(@realm)
}

pub fn set_round(livery: Livery, towns: [Place]) {
  left_out = @realm.set_round(livery, towns)
  for _ in left_out { explain_rounds() }
  keeper.keep(@realm)
}

fn explain_rounds() {
  toasts.show("A round starts at the hoard, and calls at up to {most_stops} towns.")
}

pub fn send_carts_to_fair() {
  _ = @realm.send_carts_to_fair()
  keeper.keep(@realm)
}

pub fn send_dragon(town: Place) -> Bool {
  is_sent = @realm.send_dragon(town)
  keeper.keep(@realm)
  is_sent
}

pub fn remove_road(a: Place, b: Place) {
  @realm.remove_road(a, b)
  keeper.keep(@realm)
}
