// The row of buttons under the map: one for each cart, and one for the dragon.
import icons { Icon }
import ../realm/carts { Cart }
import ../realm/dragon { Dragon }
import ../realm/roads { Roads }
import ./game
import ./hand

fn cart_status(cart: Cart, roads: Roads) -> Text {
  match cart.status(roads) {
    :idle => "Idle"
    :waiting => "Waiting for a road"
    :trading(_) => "Changing coins"
    :bound_for(place) => "To {place.title}"
  }
}

// A line for the stops that the cart can't reach, and one for the Hoard.
fn road_warnings(cart: Cart, roads: Roads) -> List<Text> {
  var lines = List<Text>(), names = cart.stops_out_of_reach(roads).map(stop => stop.title)
  if names.pop() is some(last) {
    lines.push("No way to {if names.is_empty() { "" } else { names.join(", ") + " and " }}{last}")
  }

  if cart.is_cut_off(roads) { lines.push("Cut off from the Hoard") }
  lines
}

fn dragon_status(beast: Dragon) -> Text {
  match beast.doing {
    :sleeping if beast.can_wake() => "Flies change to any town"
    :sleeping => "Napping for {beast.seconds.ceil().to_int_clamped()} s"
    :flying_to(place) => "Flying to {place.title}"
    :hovering => "Changing coins"
  }
}

// All that there is to say of a cart. A small window's button shows just the first part.
view CartReport(cart: Cart) {
  <span><b>{cart.livery.title}</b>" "<small>{cart_status(cart, game.realm.roads)}</small></span>
  <span class="round">
    if cart.round.is_empty() {
      "Draw its round"
    } else {
      {cart.round.map(stop => stop.title).join(" → ")}
    }
  </span>
  for line in road_warnings(cart, game.realm.roads) { <small class="warning">{line}</small> }
}

view CartButton(cart: Cart) {
  <button
    class="plain order {cart.livery.name}"
    aria-label="{cart.livery.title} cart"
    aria-pressed={hand.tool == :round(cart.livery)}
    on.click={hand.toggle(:round(cart.livery))}
  >
    <CartReport cart={cart}/>
    if not road_warnings(cart, game.realm.roads).is_empty() {
      <span class="mark" role="img" aria-label="Lacks a road" title="Lacks a road">
        <Icon name={icons.triangle_alert}/>
      </span>
    }
  </button>
}

// In a small window, this shows over the map what the chosen cart's button has no room for.
pub view CartCard(cart: Cart) {
  <aside class="cart-card {cart.livery.name}"><CartReport cart={cart}/></aside>
}

pub view Dock() {
  <div class="dock">
    for cart in game.realm.carts() key cart.livery { <CartButton cart={cart}/> }
    <button
      class="plain order dragon"
      aria-label="Wake the dragon"
      aria-pressed={hand.tool == :dragon}
      disabled={not game.realm.dragon.can_wake()}
      on.click={hand.toggle(:dragon)}
    >
      <b>"Wake the dragon"</b>
      <span>{dragon_status(game.realm.dragon)}</span>
    </button>
  </div>
}
