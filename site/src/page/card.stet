// The card for the place that has been tapped: its coins, its latest sales and its roads.
import widgets/menus
import ../art/metals
import ../money/coins { Purse }
import ../realm/market { Sale }
import ../realm/places { Place }
import ../realm/roads { Road }
import ./game
import ./hand

fn as_sum(handful: Purse) -> Text {
  var terms = List<Text>()
  for coin, count in reverse handful {
    if count > 0 { terms.push("{count}×{coins.worth(coin)}") }
  }

  if terms.is_empty() { "none" } else { terms.join(" + ") }
}

expect as_sum([2, 0, 0, 1, 0]) == "1×30 + 2×1"

fn receipt(sale: Sale) -> Text {
  goods = if sale.errand.is_selling { "stock" } else { sale.town.goods }
  "{sale.errand.price} for {goods}: paid {as_sum(sale.payment.paid)}, change {as_sum(sale.payment.change)}"
}

pub view PlaceCard(place: Place) {
  live held = game.realm.market.coins_in(place)

  <aside class="place-card" class.west={place.x > 120}>
    <h2>{place.title}<small>"{coins.value(@held).with_commas()} pence"</small></h2>
    if game.realm.market.fair.host() == place { <SendCartsButton/> }
    if game.realm.court.verdicts.has_charter(place) {
      <p class="charter">"Holds a royal charter"</p>
    }
    for coin, count in @held key coin {
      metal = metals.of(coin)
      <div class="holding {metal.name}">
        <b>"{coins.worth(coin)}"</b>
        <span>{count.with_noun(metal.one, metal.many)}</span>
        if game.realm.market.is_short_of(place, coin) { <small class="danger">"short"</small> }
      </div>
    }
    for k, sale in game.realm.chronicle.tally(place).latest key k {
      <small class="receipt">{receipt(sale)}</small>
    }
    for neighbor in game.realm.roads.neighbors(place) {
      <button class="small" on.click={game.remove_road(place, neighbor)}>
        "Take up the road to {neighbor.title}"
      </button>
    }
    <RoadMenu place={place}/>
    <button class="ghost small" on.click={hand.put_down()}>"Close"</button>
  </aside>
}

view SendCartsButton() {
  live is_sent = game.realm.carts_sent_to is not none

  <div class="send-carts">
    <button class.primary={not @is_sent} disabled={@is_sent} on.click={game.send_carts_to_fair()}>
      if @is_sent { "Carts sent" } else { "Send every cart to the fair" }
    </button>
  </div>
}

// This is how a road is built without a pointer.
view RoadMenu(place: Place) {
  live joined = game.realm.roads.neighbors(place)
  live unjoined = Place.all.filter(other => other != place and not @joined.has(other))

  <menus.Menu class="small" disabled={@unjoined.is_empty()}>
    view label() { "Build a road" }
    for end in @unjoined {
      road = Road(place, end)
      <menus.MenuItem on.click={game.build_road(road)}>
        "{end.title}, {road.leagues} leagues"
      </menus.MenuItem>
    }
  </menus.Menu>
}
