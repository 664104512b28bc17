// Draws the world, one pass after another.
import browser
import gpu
import graphics { Frame }
import shading { Camera2d, black, transparent }
import ../world { World }
import ./lighting { Relief }
import ./sky { Sky }
import ./terrain

pub fn draw(world: World, canvas: HTMLCanvasElement, camera: Camera2d) {
  var frame = Frame.new(canvas)
  sky = Sky.at(world.time)
  relief = draw_relief(edit frame, world, camera)
  frame.render_to_screen(black, (edit pass) => {
    pass.camera = camera
    pass.fill(pixel => {
      at = relief.seen_at(pixel.position_2d())
      lighting.develop(relief.shade(at, sky), pixel.uv)
    })
  })
}

fn draw_relief(edit frame: Frame, world: World, camera: Camera2d) -> Relief {
  (time, blur) = (world.time, camera.size.y / F32(frame.height))
  tiles = gpu.Buffer.of(world.tiles.all)
  texture = frame.render_to_texture(frame.width, frame.height, transparent, (edit pass) => {
    pass.camera = camera
    pass.fill_with_alpha(
      :replace,
      pixel => terrain.surface_at(tiles, pixel.position_2d(), time, blur).texel(),
    )
  })

  Relief { texture, camera }
}
