// The bar above the map.
import icons { Icon }
import widgets/dialog
import ./game { Speed }
import ./hand

view SpeedButton(speed: Speed, children: view()) {
  <button
    class="icon"
    aria-label={speed.title}
    aria-pressed={game.speed == speed}
    on.click={game.set_speed(speed)}
  >
    children()
  </button>
}

action offer_new_game() {
  skip if running

  is_agreed = await dialog.confirm(
    "Start a new game?",
    detail: "This game and its save will be lost.",
    accept: "Start again",
    decline: "Keep this game",
    is_destructive: true,
  )

  if is_agreed { hand.start_over() }
}

pub view Masthead() {
  live renown = game.realm.chronicle.renown
  live rank = game.realm.chronicle.rank()

  <header class="masthead">
    <h1>"The Dragon’s Small Change"</h1>
    <div class="standing">
      <b>{@rank.title}</b>
      if @rank.next() is some(next) {
        <small>"{@renown} of {next.renown} renown"</small>
        <progress
          aria-label="Renown"
          value={@renown - @rank.renown}
          max={next.renown - @rank.renown}
        ></progress>
      } else {
        <small>"{@renown} renown"</small>
      }
    </div>
    <div class="paving">
      <Icon name={icons.route}/>"{game.realm.paving_left()} leagues of paving"
    </div>
    <button class="ghost small end" on.click={offer_new_game()}>"New game"</button>
    <div class="segmented" role="group" aria-label="Speed">
      <SpeedButton speed={:paused}><Icon name={icons.pause}/></SpeedButton>
      <SpeedButton speed={:normal}><Icon name={icons.play}/></SpeedButton>
      <SpeedButton speed={:fast}><Icon name={icons.fast_forward}/></SpeedButton>
    </div>
  </header>
}
