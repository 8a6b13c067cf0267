// The strip under the map: the Crown's bulletin, and the steward's advice or a hint for the tool.
import ./advice
import ./bulletin { Bulletin }
import ./game
import ./hand

pub view Counsel() {
  <div class="counsel"><Bulletin/><Advice/></div>
}

view Advice() {
  <p class="advice" role="status">
    match hand.tool {
      :round(livery) => {
        <span>
          "Tap towns to add or drop the {livery.title} cart’s stops, or drag through them in order."
        </span>
        <button class="primary small" on.click={hand.put_down()}>"Done"</button>
      }
      :dragon => "Tap the town that the dragon should fly to."
      :road
        if hand.leagues_drawn
          > 0 => "This road takes {hand.leagues_drawn} leagues. Let go over a town to build it."
      :road if game.is_brought_back => "Your saved game was brought back, and is paused."
      :road => <span>"{advice.of(game.realm)}"</span>
    }
  </p>
}
