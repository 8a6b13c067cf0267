// The canvas, and the loop that steps the game and draws it there.
import browser
import gpu
import graphics
import extra/gestures
import ../art/scene { Scene }
import ./card { PlaceCard }
import ./dock { CartCard }
import ./game
import ./hand
import ./signs { Signs }

var screen: HTMLCanvasElement? = none
var has_gpu: Bool? = none

// A browser may take its GPU away, as after a long sleep, and then have none for a while.
task find_gpu {
  loop {
    @has_gpu = await gpu.start()
    if @has_gpu == true {
      await gpu.lost()
      @has_gpu = none
    }

    await sleep(2s)
  }
}

task play {
  run while @has_gpu == true and @screen is some(canvas)

  var scene = Scene(), last_frame = await Window.next_frame()
  loop {
    now = await Window.next_frame()

    // A hidden tab gets no frames, so the gap is limited.
    seconds = min((now - last_frame) / 1000, 0.25) * game.speed.factor
    last_frame = now
    happened = game.advance(seconds)
    scene.follow(game.realm, happened, F32(seconds))

    graphics.resize_to_display(canvas)
    hand.fit(F64(canvas.client_width), F64(canvas.client_height))
    if hand.viewport is some(lens) { scene.draw(canvas, lens.camera(), game.realm, hand.dots()) }
  }
}

fn pan_by_key(event: KeyEvent) {
  canvas = @screen else return
  hand.pan(gestures.key(event, F64(canvas.client_width), F64(canvas.client_height)) else return)
}

pub view IslandMap() {
  <div class="map">
    <canvas
      role="img"
      aria-label="An island with seven market towns and a dragon's hoard"
      tabindex="0"
      on.mount={@screen = element}
      on.pointerdown={hand.press(event)}
      on.pointermove={hand.move(event)}
      on.pointerup={hand.lift(event)}
      // Otherwise a finger's tap would go on to click whatever it has just opened on a card.
      on.touchend.prevent={}
      on.pointercancel={hand.cancel(event)}
      on.pointerleave={hand.leave()}
      on.wheel.prevent={hand.pan(gestures.wheel(event, always_zooms: true))}
      on.keydown={pan_by_key(event)}
    ></canvas>
    if hand.viewport is some(viewport) { <Signs viewport={viewport}/> }
    if hand.selected is some(place) { <PlaceCard place={place}/> }
    if hand.tool is :round(livery) { <CartCard cart={game.realm.carts()[Int(livery)]}/> }
    if @has_gpu == false {
      <p class="alert" role="alert">"This page needs a browser with WebGPU."</p>
    }
  </div>
}
