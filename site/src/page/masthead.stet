// The bar above the map, and the line of advice below it.
import icons { Icon }
import widgets/dialog
import ./advice
import ./game { Speed }
import ./hand

view SpeedButton(speed: Speed, children: view()) {
  <button
    class="icon"
    aria-label={speed.title}
    aria-pressed={game.speed == speed}
    on.click={game.set_speed(speed)}
  >
    children()
  </button>
}

action offer_new_game() {
  skip if running

  is_agreed = await dialog.confirm(
    "Start a new game?",
    detail: "This game and its save will be lost.",
    accept: "Start again",
    decline: "Keep this game",
    is_destructive: true,
  )

  if is_agreed { hand.start_over() }
}

pub view Masthead(children: view()) {
  live renown = game.realm.chronicle.renown
  live rank = game.realm.chronicle.rank()

  <header class="masthead">
    <h1>"The Dragon’s Small Change"</h1>
    <div class="standing">
      <b>{@rank.title}</b>
      if @rank.next() is some(next) {
        <small>"{@renown} of {next.renown} renown"</small>
        <progress
          aria-label="Renown"
          value={@renown - @rank.renown}
          max={next.renown - @rank.renown}
        ></progress>
      } else {
        <small>"{@renown} renown"</small>
      }
    </div>
    <div class="paving">
      <Icon name={icons.route}/>"{game.realm.paving_left()} leagues of paving"
    </div>
    <button class="ghost small end" on.click={offer_new_game()}>"New game"</button>
    <div class="segmented" role="group" aria-label="Speed">
      <SpeedButton speed={:paused}><Icon name={icons.pause}/></SpeedButton>
      <SpeedButton speed={:normal}><Icon name={icons.play}/></SpeedButton>
      <SpeedButton speed={:fast}><Icon name={icons.fast_forward}/></SpeedButton>
    </div>
    children()
  </header>
}

pub view Advice() {
  <p class="advice" role="status">
    match hand.tool {
      :round(livery) => {
        <span>
          "Tap towns to add or drop the {livery.title} cart’s stops, or drag through them in order."
        </span>
        <button class="primary small" on.click={hand.put_down()}>"Done"</button>
      }
      :dragon => "Tap the town that the dragon should fly to."
      :road
        if hand.leagues_drawn
          > 0 => "This road takes {hand.leagues_drawn} leagues. Let go over a town to build it."
      :road if game.is_brought_back => "Your saved game was brought back, and is paused."
      :road => <span>"{advice.of(game.realm)}"</span>
    }
  </p>
}
