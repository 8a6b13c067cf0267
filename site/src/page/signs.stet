// The name under each place. A pointer passes through to the map, so that a road can be drawn from
// a name, but each is a button for the keyboard's sake.
import ../realm/places { Place }
import ./aim
import ./game
import ./hand
import ./lens { Lens }

pub view Signs(viewport: Lens) {
  for place in Place.all {
    pixel = viewport.to_pixels(place.sign_at())
    queueing = game.realm.market.queueing_in(place)
    <button
      id={aim.sign_id(place)}
      class="plain sign"
      aria-label={place.title}
      style.left="{pixel.x}px"
      style.top="{pixel.y}px"
      on.click={hand.choose(place)}
    >
      {place.title}
      if queueing > 0 { <small>"{queueing} waiting"</small> }
    </button>
  }
}
