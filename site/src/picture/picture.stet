// Draws the world, one pass after another.
import browser
import gpu
import graphics { Frame, Texture }
import shading { Camera2d, black, transparent }
import ../world/world { Pointer, World }
import ./lighting { Relief, develop }
import ./scene { Scene }
import ./terrain

pub fn draw(world: World, pointer: Pointer?, canvas: HTMLCanvasElement, camera: Camera2d) {
  var frame = Frame.new(canvas)
  var scene = Scene.of(world)
  if pointer is some(it) { scene.add_pointer(it) }
  (sky, blur) = (scene.sky, pixel_width(frame, camera))
  relief = draw_relief(edit frame, world, scene, camera)
  lamplight = draw_lamplight(edit frame, scene, camera)
  glows = draw_glows(edit frame, scene, camera)
  frame.render_to_screen(black, (edit pass) => {
    pass.camera = camera
    pass.fill(pixel => {
      at = relief.seen_at(pixel.position_2d())
      lit = relief.shade(at, sky, lamplight.sample(relief.uv(at)).rgb())
      glow = glows.sample(pixel.uv)
      develop(lit * (1 - glow.a) + glow.rgb(), pixel.uv)
    })

    pass.draw_quads(
      gpu.Buffer.of(scene.figures),
      :alpha,
      figure => figure.quad(),
      (pixel, figure) => {
        at = pixel.position_2d()
        color = figure.color_at(at, blur, sky)
        develop(color.rgb() / max(color.a, 0.001), relief.uv(at)).with_alpha(color.a)
      },
    )
  })
}

fn pixel_width(frame: Frame, camera: Camera2d) -> F32 { camera.size.y / F32(frame.height) }

fn draw_relief(edit frame: Frame, world: World, scene: Scene, camera: Camera2d) -> Relief {
  (time, blur) = (world.time(), pixel_width(frame, camera))
  tiles = gpu.Buffer.of(world.tiles.all)
  texture = frame.render_to_texture(frame.width, frame.height, transparent, (edit pass) => {
    pass.camera = camera
    pass.fill_with_alpha(
      :replace,
      pixel => terrain.surface_at(tiles, pixel.position_2d(), time, blur).texel(),
    )
    pass.draw_quads(
      gpu.Buffer.of(scene.props),
      :replace,
      prop => prop.quad(),
      (pixel, prop) => (try prop.surface_at(pixel.position_2d(), time)).texel(),
    )
  })

  Relief { texture, camera }
}

// Pools of light are soft, so a small texture does for them.
fn draw_lamplight(edit frame: Frame, scene: Scene, camera: Camera2d) -> Texture {
  frame.render_to_texture(
    frame.width.ceil_div(3),
    frame.height.ceil_div(3),
    transparent,
    (edit pass) => {
      pass.camera = camera
      pass.draw_quads(
        gpu.Buffer.of(scene.lamps),
        :add,
        lamp => lamp.quad(),
        (pixel, lamp) => lamp.color_at(pixel.position_2d()),
      )
    },
  )
}

// Keeping the brighter of two strokes lets them overlap without a visible joint.
fn draw_glows(edit frame: Frame, scene: Scene, camera: Camera2d) -> Texture {
  blur = pixel_width(frame, camera)
  frame.render_to_texture(frame.width, frame.height, transparent, (edit pass) => {
    pass.camera = camera
    pass.draw_quads(
      gpu.Buffer.of(scene.glows),
      :max,
      glow => glow.quad(),
      (pixel, glow) => glow.color_at(pixel.position_2d(), blur),
    )
  })
}
