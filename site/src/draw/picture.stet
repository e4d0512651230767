// Draws a frame, from the ground up.
import browser
import gpu
import graphics { Frame, RenderPass, Texture }
import shading { black, transparent }
import ../buildings { Building }
import ../camera { Camera }
import ../preview { Preview }
import ../river { River }
import ../streets { Street }
import ../town { Town }
import ../world { World }
import ./feeders
import ./film
import ./fireworks
import ./glow { Glow }
import ./ground
import ./helper_ring
import ./houses
import ./roads
import ./scene { Scene }
import ./sparks
import ./switches
import ./traces
import ./weather
import ./yards

// The parts of a town that never change, which stay on the GPU.
pub type Scenery {
  river: River,
  streets: gpu.Buffer<Street>,
  buildings: gpu.Buffer<Building>,
  flakes: gpu.Buffer<u32>,
}

pub fn Scenery.new(town: Town) -> Scenery {
  Scenery {
    river: town.layout.river,
    streets: gpu.Buffer.of(town.streets),
    buildings: gpu.Buffer.of(town.buildings),
    flakes: gpu.Buffer.filled_by(weather.flake_count, k => u32.wrap(k)),
  }
}

pub fn draw(
  canvas: HTMLCanvasElement,
  scenery: Scenery,
  world: World,
  camera: Camera,
  shown: Preview,
) {
  var frame = Frame.new(canvas)
  view = camera.rectangle()
  scene = Scene {
    view,
    time: world.time,
    pixel: view.size.y / F32(frame.height),
    symbol_size: camera.symbol_size(),
    lightning: weather.lightning(world),
  }

  glows = gpu.Buffer.of(glow.of_sites(world, shown.sites))

  (width, height) = (max(frame.width / 2, 1), max(frame.height / 2, 1))
  pools = frame.render_to_texture(width, height, transparent, (edit pass) => {
    pass.camera = view
    draw_pools(edit pass, scenery, glows)
  })

  lit_town = frame.render_to_texture(frame.width, frame.height, transparent, (edit pass) => {
    pass.camera = view
    draw_town(edit pass, scenery, glows, pools, scene)
    draw_grid(edit pass, world, scene)
    draw_sparks(edit pass, world, scene)
    draw_snow(edit pass, scenery, pools, scene)
  })

  halo = film.bloom(edit frame, lit_town)
  frame.render_to_screen(black, (edit pass) => {
    pass.camera = view
    pass.fill(pixel => film.develop(pixel.uv, lit_town, halo))
    pass.draw_quads(
      gpu.Buffer.of(traces.traces(shown, world.town.layout)),
      :alpha,
      band => band.quad(scene),
      (pixel, band) => band.color_at(pixel.position_2d(), scene),
    )
    draw_switches(edit pass, world, scene)
  })
}

fn draw_pools(edit pass: RenderPass, scenery: Scenery, glows: gpu.Buffer<Glow>) {
  pass.draw_quads(
    scenery.streets,
    :add,
    street => roads.pool_quad(street, glows.items()[street.site]),
    (pixel, street) => roads.pool_at(pixel.position_2d(), street, glows.items()[street.site]),
  )
  pass.draw_quads(
    scenery.buildings,
    :add,
    building => houses.pool_quad(building, glows.items()[building.site]),
    (pixel, building) => houses.pool_at(pixel.uv, building, glows.items()[building.site]),
  )
}

fn draw_town(
  edit pass: RenderPass,
  scenery: Scenery,
  glows: gpu.Buffer<Glow>,
  pools: Texture,
  scene: Scene,
) {
  river = scenery.river
  pass.fill(pixel => ground.color_at(pixel.position_2d(), river, pools, scene))
  pass.draw_quads(
    scenery.streets,
    :alpha,
    street => roads.quad(street, scene),
    (pixel, street) => roads.color_at(
      pixel.position_2d(),
      street,
      glows.items()[street.site],
      scene,
    ),
  )
  pass.draw_quads(
    scenery.buildings,
    :alpha,
    building => houses.quad(building, scene),
    (pixel, building) => houses.color_at(
      pixel.position_2d(),
      building,
      glows.items()[building.site],
      pools,
      scene,
    ),
  )
}

fn draw_grid(edit pass: RenderPass, world: World, scene: Scene) {
  pass.draw_quads(
    gpu.Buffer.of(feeders.wires(world)),
    :premultiplied,
    wire => wire.quad(scene),
    (pixel, wire) => wire.color_at(pixel.position_2d(), scene),
  )
  pass.draw_quads(
    gpu.Buffer.of(yards.yards(world)),
    :alpha,
    yard => yard.quad(),
    (pixel, yard) => yard.color_at(pixel.position_2d(), scene),
  )
}

fn draw_sparks(edit pass: RenderPass, world: World, scene: Scene) {
  stars = fireworks.stars(world.seconds_won, world.town.layout.river)
  pass.draw_quads(
    gpu.Buffer.of(sparks.flashes(world)),
    :add,
    flash => flash.quad(),
    (pixel, flash) => flash.color_at(pixel.position_2d()),
  )
  pass.draw_quads(
    gpu.Buffer.of(sparks.sparks(world) + stars),
    :add,
    spark => spark.quad(scene),
    (pixel, spark) => spark.color_at(pixel.uv),
  )
}

fn draw_snow(edit pass: RenderPass, scenery: Scenery, pools: Texture, scene: Scene) {
  pass.draw_quads(
    scenery.flakes,
    :add,
    flake => weather.quad(flake, scene),
    (pixel, _) => weather.color_at(pixel.uv, pixel.position_2d(), pools, scene),
  )
}

fn draw_switches(edit pass: RenderPass, world: World, scene: Scene) {
  if world.night.advice.line() is some(line) {
    pass.draw_quads(
      gpu.Buffer.of([world.town.layout.spans[line].switch]),
      :alpha,
      switch => helper_ring.quad(switch, scene),
      (pixel, switch) => helper_ring.color_at(pixel.position_2d(), switch, scene),
    )
  }

  pass.draw_quads(
    gpu.Buffer.of(switches.badges(world)),
    :alpha,
    badge => badge.quad(scene),
    (pixel, badge) => badge.color_at(pixel.position_2d(), scene),
  )
}
