// The canvas, and the loop that steps the game and draws it there.
import browser
import gpu
import graphics
import ../art/scene { Scene }
import ./game
import ./lens { Lens }

var screen: HTMLCanvasElement? = none
var has_gpu: Bool? = none

// A browser may take its GPU away, as after a long sleep, and then have none for a while.
task find_gpu {
  loop {
    @has_gpu = await gpu.start()
    if @has_gpu == true {
      await gpu.lost()
      @has_gpu = none
    }

    await sleep(2s)
  }
}

task play {
  run while @has_gpu == true and @screen is some(canvas)

  var scene = Scene(), last_frame = await Window.next_frame()
  loop {
    now = await Window.next_frame()

    // A hidden tab gets no frames, so the gap is limited.
    seconds = min((now - last_frame) / 1000, 0.5)
    last_frame = now
    happened = game.advance(seconds)
    scene.follow(game.realm, happened, F32(seconds))

    graphics.resize_to_display(canvas)
    scene.draw(
      canvas,
      Lens(F64(canvas.client_width), F64(canvas.client_height)).camera(),
      game.realm,
    )
  }
}

pub view IslandMap() {
  <div class="map">
    <canvas
      role="img"
      aria-label="An island with seven market towns and a dragon's hoard"
      on.mount={@screen = element}
    ></canvas>
    if @has_gpu == false {
      <p class="alert" role="alert">"This page needs a browser with WebGPU."</p>
    }
  </div>
}
