// The row of buttons under the map: one for each cart, and one for the dragon.
import ../realm/carts { Cart }
import ../realm/dragon { Dragon }
import ../realm/roads { Roads }
import ./game
import ./hand

fn cart_status(cart: Cart, roads: Roads) -> Text {
  if cart.round.first_where(stop => not roads.connects(:hoard, stop)) is some(stop) {
    return "No way to {stop.title}"
  }

  match cart.status(roads) {
    :idle => "Idle"
    :cut_off => "Cut off from the hoard"
    :trading(_) => "Changing coins"
    :bound_for(place) => "To {place.title}"
  }
}

fn dragon_status(beast: Dragon) -> Text {
  match beast.doing {
    :sleeping if beast.can_wake() => "Flies change to any town"
    :sleeping => "Napping for {beast.seconds.ceil().to_int_clamped()} s"
    :flying_to(place) => "Flying to {place.title}"
    :hovering => "Changing coins"
  }
}

view CartButton(cart: Cart) {
  <button
    class="plain order {cart.livery.name}"
    aria-label="{cart.livery.title} cart"
    aria-pressed={hand.tool == :round(cart.livery)}
    on.click={hand.toggle(:round(cart.livery))}
  >
    <span><b>{cart.livery.title}</b><small>{cart_status(cart, game.realm.roads)}</small></span>
    <span class="round">
      if cart.round.is_empty() {
        "Draw its round"
      } else {
        {cart.round.map(stop => stop.title).join(" → ")}
      }
    </span>
  </button>
}

pub view Dock() {
  <div class="dock">
    for cart in game.realm.carts() key cart.livery { <CartButton cart={cart}/> }
    <button
      class="plain order dragon"
      aria-label="Wake the dragon"
      aria-pressed={hand.tool == :dragon}
      disabled={not game.realm.dragon.can_wake()}
      on.click={hand.toggle(:dragon)}
    >
      <b>"Wake the dragon"</b>
      <span>{dragon_status(game.realm.dragon)}</span>
    </button>
  </div>
}
