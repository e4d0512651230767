// The page: it finds a GPU, passes on the input, and draws each frame.
import browser
import gpu
import graphics
import shading { vec2 }
import extra/gestures
import widgets/dialog
import widgets/toasts
import ./controls
import ./draw/picture { Scenery }
import ./help
import ./idle
import ./leaving
import ./notices
import ./panels
import ./session
import ./signs
import ./strays
import ./viewport
import ./world { World }

// No handler or task drops a night with work to lose, unless the player has agreed.
claim never uses World.new except [session.first_world, session.begin]

claim before session.begin(_) {
  World.has_work_to_lose returned false or dialog.confirm returned true
}

// A toast's own timer stops for the mouse and the focus, so no notice's turn is left to one.
claim never uses toasts.show
claim before toasts.show_with_button(duration: timer) { timer == 0s }

var screen: HTMLCanvasElement? = none
var has_gpu: Bool? = none
var pointers = gestures.Pointers.new()
live is_paused = help.is_open or leaving.is_asking

// A browser may take its GPU away, as after a long sleep, and then have none for a while.
task find_gpu {
  loop {
    @has_gpu = await gpu.start()
    if @has_gpu == true {
      await gpu.lost()
      @has_gpu = none
    }

    await sleep(2s)
  }
}

task animate {
  run while @has_gpu == true and @screen is some(canvas)
  restart on session.world.seed

  scenery = Scenery(session.world.town)
  var last_frame = await Window.next_frame()
  loop {
    now = await Window.next_frame()
    graphics.resize_to_display(canvas)
    window_size = vec2(F32(max(canvas.client_width, 1)), F32(max(canvas.client_height, 1)))

    // A hidden tab gets no frames, so the gap is limited.
    seconds: F32 = if @is_paused { 0 } else { F32(min(now - last_frame, 250.0) / 1000) }
    covers = panels.measure()
    session.advance(seconds)
    viewport.steer(seconds, window_size, covers)
    idle.start_helper_if_due()
    last_frame = now
    picture.draw(canvas, scenery, session.world, viewport.lens, viewport.shown)
  }
}

view Page() {
  <main
    class="dark"
    on.mount={strays.stop_clicks(element)}
    on.pointerdown={
      idle.note_touch()
      strays.press(event)
    }
    on.pointerup={strays.lift(event)}
    on.wheel={idle.note_touch()}
    on.keydown={
      idle.note_touch()
      controls.press(event)
    }
  >
    <canvas
      role="img"
      aria-label="A snowy town at night, seen from above."
      class.pointing={viewport.previewed is not none}
      on.mount={@screen = element}
      on.pointerdown={@pointers.press(event)}
      on.pointermove={
        if @pointers.move(event) is some(motion) {
          viewport.move_camera(motion)
        } else {
          viewport.hover(event)
        }
      }
      on.pointerleave={viewport.leave(event)}
      on.pointerup={
        if @pointers.lift(event) and event.button == 0 and not strays.is_stray {
          viewport.tap(event)
        }
      }
      on.pointercancel={@pointers.cancel(event)}
      on.wheel.prevent={viewport.move_camera(gestures.wheel(event, always_zooms: true))}
    ></canvas>
    if @has_gpu == false {
      <p class="needs-gpu">"This page needs WebGPU."</p>
    } else {
      <panels.SubstationLabels/>
      <signs.MapSigns/>
      if viewport.previewed is some(line) { <panels.SwitchCard line={line}/> }
      <div class="panels">
        <panels.Legend/>
        <panels.Progress/>
        <notices.NoticeRoom is_paused={@is_paused}/>
        <controls.Toolbar/>
        <signs.FacilityList/>
        if session.world.night.is_won() { <panels.Finale/> } else { <panels.Helper/> }
      </div>
    }
    <dialog.ConfirmDialog/>
    <toasts.ToastList/>
  </main>
}
