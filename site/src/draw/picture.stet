// Draws a frame, from the ground up.
import browser
import gpu
import graphics { Frame, RenderPass }
import shading { Rgb, black, transparent, vec2 }
import ../buildings { Building }
import ../camera { Camera }
import ../river { River }
import ../streets { Street }
import ../town { Town }
import ./ground
import ./houses
import ./roads
import ./scene { Scene }

// The parts of a town that never change, which stay on the GPU.
pub type Scenery { river: River, streets: gpu.Buffer<Street>, buildings: gpu.Buffer<Building> }

pub fn Scenery.new(town: Town) -> Scenery {
  Scenery {
    river: town.layout.river,
    streets: gpu.Buffer.of(town.streets),
    buildings: gpu.Buffer.of(town.buildings),
  }
}

pub fn draw(canvas: HTMLCanvasElement, scenery: Scenery, camera: Camera, time: F32) {
  var frame = Frame.new(canvas)
  view = camera.rectangle()
  scene = Scene { time, pixel: view.size.y / F32(frame.height) }
  town = frame.render_to_texture(frame.width, frame.height, transparent, (edit pass) => {
    pass.camera = view
    draw_town(edit pass, scenery, scene)
  })

  frame.render_to_screen(black, (edit pass) => pass.fill(pixel => {
    vignette = 1.15 - (pixel.uv - vec2(0.5, 0.5)).length_squared() * 1.2
    develop(pixel.sample(town, pixel.uv).rgb() * vignette)
  }))
}

fn draw_town(edit pass: RenderPass, scenery: Scenery, scene: Scene) {
  river = scenery.river
  pass.fill(pixel => ground.color_at(pixel.position_2d(), river, scene))
  pass.draw_quads(
    scenery.streets,
    :alpha,
    street => roads.quad(street, scene),
    (pixel, street) => roads.color_at(pixel.position_2d(), street, scene),
  )
  pass.draw_quads(
    scenery.buildings,
    :alpha,
    building => houses.quad(building, scene),
    (pixel, building) => houses.color_at(pixel.position_2d(), building, scene),
  )
}

// Like film, this lets bright colors fade gently to white.
fn develop(light: Rgb) -> Rgb { light.map(amount => 1 - (-amount).exp()) }
