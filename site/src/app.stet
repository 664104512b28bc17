// The page. On each frame it passes a person's requests to the world, steps it, and draws it.
import browser
import gpu
import graphics
import page
import widgets/dialog
import widgets/toasts
import widgets/tooltips
import ./address
import ./clicks
import ./controls { Origin, Request }
import ./garden/garden { Garden }
import ./garden/shapes { Shape }
import ./garden/stones { stones_per_delivery }
import ./keys
import ./panels { PuzzleBar, Tally, Title, Toolbar, TrialBar, UndoButton }
import ./picture/picture
import ./places { square_under }
import ./question
import ./rules/grid { Heading, Square }
import ./rules/maze { Maze }
import ./share { BrowserCopier, Copier }
import ./sharing/handout { Handout }
import ./status { Status }
import ./viewport { Viewport }
import ./world/world { World }

with Copier = BrowserCopier {}

// A new maze only comes with a new garden, so nothing else can start one over.
claim never uses Maze.new except [Garden.plant]
claim never uses Garden.plant except [World.plant, Garden.rebuild]
claim never uses Garden.rebuild except [Handout.from_link]
claim never uses World.new except [new_world]
claim never uses World.open except [new_world]

// Only a yes to the question asks for a garden that has been worked on to be replaced.
claim before controls.ask(request) {
  if request is :start_over(_) { dialog.confirm returned true }
}

var screen: HTMLCanvasElement? = none
var has_gpu: Bool? = none
var status = Status {}

// A browser may take its GPU away, as after a long sleep, and then have none for a while.
task find_gpu {
  loop {
    @has_gpu = await gpu.start()
    if @has_gpu == true {
      await gpu.lost()
      @has_gpu = none
    }

    await sleep(2s)
  }
}

task play {
  run while @screen is some(canvas)

  var last_frame = await Window.next_frame()
  var world = start_garden(:shape(:cloud), canvas)
  loop {
    now = await Window.next_frame()
    (width, height) = size_of(canvas)
    controls.resize(width, height)
    for request in controls.take_requests() {
      // Any press asks for this when it ends, and a mere lift mustn't close a link that's on show.
      if request is :end_stroke and not world.is_in_stroke() { continue }
      obey(edit world, request, canvas)
      share.offer(world.handout())
    }

    // The room for a puzzle changes with the window, and with the words that are in it.
    if world.puzzle is not none and controls.viewport.is_fitted { fit_view(world) }

    // A hidden tab gets no frames, so the gap is limited.
    world.step(F32(min(now - last_frame, 100.0) / 1000.0), controls.pointer())
    last_frame = now
    address.keep_up(world.is_worked_on)
    @status = Status.of(world)
    if @has_gpu == true {
      graphics.resize_to_display(canvas, most_pixels: 2_600_000)
      picture.draw(world, controls.pointer(), canvas, controls.viewport.camera())
    }
  }
}

fn size_of(canvas: HTMLCanvasElement) -> (F64, F64) {
  (F64(max(canvas.client_width, 1)), F64(max(canvas.client_height, 1)))
}

fn fit_view(world: World) {
  (some(garden), some(header), some(footer)) =
    (world.garden, page.rect("header.overlay"), page.rect("footer.overlay")) else return
  controls.fit(garden.bounds(), header.y + header.height, footer.y)
}

// Sets the whole page up for a new garden, and returns its world.
fn start_garden(origin: Origin, canvas: HTMLCanvasElement) -> World {
  address.note_new_garden(origin)
  controls.choose(origin.first_tool())
  (width, height) = size_of(canvas)
  world = new_world(origin, Viewport(width, height), address.seed())
  if origin is :shape(_) { controls.reset_view(width, height) } else { fit_view(world) }
  world
}

fn new_world(origin: Origin, viewport: Viewport, seed: Int) -> World {
  match origin {
    :shape(shape) => World(shape, viewport.island_reach(), seed)
    :link(_, handout) => World.open(handout, seed)
  }
}

fn obey(edit world: World, request: Request, canvas: HTMLCanvasElement) {
  spec may_replace =
    request is :start_over(_) or (request is :start(_) and not old world.is_worked_on)
  claim if may_replace { not world.is_worked_on } else { world.keeps_garden_of(old world) }
  claim if old world.is_worked_on and request is not :start_over(_) { world.is_worked_on }
  claim if old world.is_worked_on and request is :start(_) { identical(world, old world) }
  claim if not may_replace
      and request is not :order_stones | :undo
      and old world.garden is not none {
    world.stones() == old world.stones()
  }

  // Those would hold if it ignored every request, so it has to do what's asked too.
  claim if may_replace and request is :start(:link(_, handout)) | :start_over(:link(_, handout)) {
    identical(world.handout(), some(handout))
  }

  claim if request is :undo { world.has_undone(old world) }
  claim if old world.garden is not none {
    match request {
      :tap(at) if not (old world).is_setting_puzzle() => world.has_sent_lantern_to(square_under(at))
      :tap(at) if (old world).is_at_gate(square_under(at)) => identical(world, old world)
      :tap(at) => world.has_moved_flag_to(square_under(at))
      :choose_hardest if (old world).is_setting_puzzle() => world.has_hardest_flag()
      :order_stones => world.stones() == old world.stones() + stones_per_delivery
      :steer(step) => world.follows_choice(old world, step)
      :head(heading) => if (old world).trial?.step_toward(heading) is some(step) {
        world.follows_choice(old world, step)
      } else {
        identical(world, old world)
      }
      else => true
    }
  }

  match request {
    :start(origin) if world.is_worked_on => question.ask(origin)
    :start(origin) | :start_over(origin) => world = start_garden(origin, canvas)
    :tap(at) => tap(edit world, square_under(at))
    :paint(line) => world.paint(line)
    :end_stroke => world.end_stroke()
    :order_stones => world.order_stones()
    :undo => world.undo()
    :start_trial => world.start_trial()
    :steer(step) => world.steer(step)
    :head(heading) => head(edit world, heading)
    :end_trial => world.end_trial()
    :start_puzzle => {
      world.start_puzzle()
      fit_view(world)
    }
    :choose_hardest => world.choose_hardest()
    :end_puzzle => world.end_puzzle()
  }
}

fn head(edit world: World, heading: Heading) {
  trial = world.trial else return
  if trial.ends_at_goal() { return }
  if trial.step_toward(heading) is some(step) {
    world.steer(step)
  } else {
    toasts.show("No left turns, and no turning back.", duration: 2s)
  }
}

fn tap(edit world: World, square: Square) {
  if world.garden is none {
    if not world.plant(square) { toasts.show("An entrance needs more lawn than that.") }
  } else if world.is_setting_puzzle() {
    if not world.move_flag(square) { toasts.show("The flag can't stand at the gate.") }
  } else {
    world.send_lantern(square)
  }
}

view Page() {
  <main
    class="dark"
    class.puzzle={@status.has_flag}
    on.keydown={if not question.is_open() { keys.press(event, @status.is_in_trial()) }}
    on.pointerup={clicks.notice(event)}
  >
    <canvas
      role="img"
      aria-label="A hedge maze that's growing on an island"
      on.mount={@screen = element}
      on.pointerdown={if not clicks.is_second_half(event) { controls.press(event) }}
      on.pointermove={controls.move(event)}
      on.pointerup={controls.lift(event)}
      on.pointercancel={controls.cancel(event)}
      on.pointerleave={controls.leave(event)}
      on.wheel.prevent={controls.turn_wheel(event)}
      on.contextmenu={event.prevent_default()}
    ></canvas>
    <header class="overlay">
      <Title status={@status}/>
      if @status.phase != :unplanted { <Tally status={@status}/> }
    </header>
    <footer class="overlay">
      if @has_gpu == false {
        <p class="caption" role="alert">"This page needs a browser that has WebGPU."</p>
      }
      if @status.caption is some(caption) { <p id="caption" class="caption">{caption}</p> }
      match @status.mode {
        :gardening => {
          <div class="bars">
            <Toolbar status={@status}/>
            <UndoButton can_undo={@status.can_undo}/>
          </div>
        }
        :setting => <PuzzleBar/>
        else => <TrialBar is_solved={@status.mode == :solved} has_flag={@status.has_flag}/>
      }
    </footer>
    <share.LinkToCopy/>
    <dialog.ConfirmDialog/>
    <toasts.ToastList/>
    <tooltips.Tooltips/>
  </main>
}
