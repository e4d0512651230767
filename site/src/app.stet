// The page: it finds a GPU, passes the pointer to the camera, and draws each frame.
import browser
import gpu
import graphics
import router
import shading { vec2 }
import extra/gestures
import ./camera { Camera }
import ./draw/picture { Scenery }
import ./world { World }

var screen: HTMLCanvasElement? = none
var has_gpu: Bool? = none
var world = World(first_seed())
var pointers = gestures.Pointers.new()
var lens = Camera(vec2(1280, 800))

// An address such as /?town=7 always gives the same town and the same storm.
fn first_seed() -> u32 {
  asked = (router.query("town") else "").to_int() else Random.below(100_000)
  u32.wrap(asked)
}

// A browser may take its GPU away, as after a long sleep, and then have none for a while.
task find_gpu {
  loop {
    @has_gpu = await gpu.start()
    if @has_gpu == true {
      await gpu.lost()
      @has_gpu = none
    }

    await sleep(2s)
  }
}

task animate {
  run while @has_gpu == true and @screen is some(canvas)

  scenery = Scenery(@world.town)
  var last_frame = await Window.next_frame()
  loop {
    now = await Window.next_frame()

    // A hidden tab gets no frames, so the gap is limited.
    @world.advance(F32(min(now - last_frame, 250.0) / 1000))
    last_frame = now
    graphics.resize_to_display(canvas)
    @lens.resize(vec2(F32(max(canvas.client_width, 1)), F32(max(canvas.client_height, 1))))
    picture.draw(canvas, scenery, @world, @lens)
  }
}

view Page() {
  <main>
    <canvas
      role="img"
      aria-label="A snowy town at night, seen from above."
      on.mount={@screen = element}
      on.pointerdown={@pointers.press(event)}
      on.pointermove={if @pointers.move(event) is some(motion) { @lens.follow(motion) }}
      on.pointerup={@pointers.lift(event)}
      on.pointercancel={@pointers.cancel(event)}
      on.wheel.prevent={@lens.follow(gestures.wheel(event, always_zooms: true))}
    ></canvas>
    if @has_gpu == false { <p>"This page needs WebGPU."</p> }
  </main>
}
