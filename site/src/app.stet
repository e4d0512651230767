// The page: it finds a GPU, passes the pointer to the camera, and draws each frame.
import browser
import gpu
import graphics
import shading { vec2 }
import extra/gestures
import ./camera { Camera }
import ./draw/picture { Scenery }
import ./town { Town }

var screen: HTMLCanvasElement? = none
var has_gpu: Bool? = none
var pointers = gestures.Pointers.new()
var lens = Camera(vec2(1280, 800))

// A browser may take its GPU away, as after a long sleep, and then have none for a while.
task find_gpu {
  loop {
    @has_gpu = await gpu.start()
    if @has_gpu == true {
      await gpu.lost()
      @has_gpu = none
    }

    await sleep(2s)
  }
}

task animate {
  run while @has_gpu == true and @screen is some(canvas)

  scenery = Scenery(Town(1))
  loop {
    now = await Window.next_frame()
    graphics.resize_to_display(canvas)
    @lens.resize(vec2(F32(max(canvas.client_width, 1)), F32(max(canvas.client_height, 1))))
    picture.draw(canvas, scenery, @lens, F32(now / 1000))
  }
}

view Page() {
  <main>
    <canvas
      role="img"
      aria-label="A snowy town at night, seen from above."
      on.mount={@screen = element}
      on.pointerdown={@pointers.press(event)}
      on.pointermove={if @pointers.move(event) is some(motion) { @lens.follow(motion) }}
      on.pointerup={@pointers.lift(event)}
      on.pointercancel={@pointers.cancel(event)}
      on.wheel.prevent={@lens.follow(gestures.wheel(event, always_zooms: true))}
    ></canvas>
    if @has_gpu == false { <p>"This page needs WebGPU."</p> }
  </main>
}
