// The words and buttons that lie over the picture.
import icons { Icon }
import widgets/menus
import ./controls { Request, Tool }
import ./garden/shapes { Shape }
import ./garden/stones { stones_per_delivery }
import ./share
import ./status { Status, advice }

pub view Title(status: Status) {
  <hgroup class="title">
    <h1>"Right Turns Only"</h1>
    <p id="advice">{advice(status.mode, status.phase)}</p>
  </hgroup>
}

pub view Tally(status: Status) {
  <dl class="tally">
    <div><dt>"in the pile"</dt><dd id="pile">{status.pile.with_commas()}</dd></div>
    <div><dt>"stones laid"</dt><dd id="paved">{status.paved.with_commas()}</dd></div>
    <div><dt>"loops"</dt><dd id="loops">"{status.loops}"</dd></div>
    <div><dt>"traps refused"</dt><dd id="traps">{status.traps.with_commas()}</dd></div>
  </dl>
}

pub view Toolbar(status: Status) {
  <div class="toolbar" role="group" aria-label="Tools">
    for tool in Tool.all {
      <ToolButton tool={tool} is_planted={status.phase != :unplanted}/>
    }
    <hr/>
    <button
      class="ghost"
      data-tip="Find the shortest way yourself"
      disabled={status.phase == :unplanted}
      on.click={ask_with_lantern(:start_trial)}
    >
      <Icon name={icons.footprints}/>"Try it"
    </button>
    <button
      class="ghost"
      data-tip="Plant a flag, and hand the maze out"
      disabled={status.phase == :unplanted}
      on.click={ask_with_lantern(:start_puzzle)}
    >
      <Icon name={icons.flag}/>"Puzzle"
    </button>
    <button
      class={if status.phase == :out_of_stones { "primary" } else { "ghost" }}
      data-tip="Add {stones_per_delivery} stones to the pile"
      disabled={status.phase == :unplanted}
      on.click={controls.ask(:order_stones)}
    >
      <Icon name={icons.layers}/>"More stones"
    </button>
    <menus.Menu class="ghost">
      view label() { <Icon name={icons.sprout}/>"New garden" }
      for shape in Shape.all {
        <menus.MenuItem on.click={controls.ask(:start(:shape(shape)))}>
          {shape.label}
        </menus.MenuItem>
      }
    </menus.Menu>
  </div>
}

// A phone's toolbar has no room for it, so it stands apart. A tip would cover the caption.
pub view UndoButton(can_undo: Bool) {
  <div class="undo">
    <button class="ghost" disabled={not can_undo} on.click={controls.ask(:undo)}>
      <Icon name={icons.undo_2}/>"Undo"
    </button>
  </div>
}

// Until there's an entrance, the tool that sends lanterns plants one.
view ToolButton(tool: Tool, is_planted: Bool) {
  is_planter = tool == :lantern and not is_planted

  <button
    class="ghost"
    aria-pressed={controls.tool == tool}
    data-tip={if is_planter { "Tap the lawn to plant the entrance" } else { tool.tip }}
    on.click={controls.choose(tool)}
  >
    match tool {
      :lantern => <Icon name={if is_planter { icons.door_open } else { icons.flame }}/>
      :paint => <Icon name={icons.paintbrush}/>
      :flood => <Icon name={icons.droplets}/>
    }
    if is_planter { "Entrance" } else { {tool.label} }
  </button>
}

// These have no tips, which would cover the caption.
pub view PuzzleBar() {
  <div class="toolbar" role="group" aria-label="Puzzle">
    <button class="ghost" on.click={controls.ask(:choose_hardest)}>
      <Icon name={icons.mountain}/>"Hardest"
    </button>
    <button class="ghost" on.click={controls.ask(:start_trial)}>
      <Icon name={icons.footprints}/>"Try it"
    </button>
    <menus.Menu class="ghost">
      view label() { <Icon name={icons.share_2}/>"Share" }
      <menus.MenuItem on.click={share.download_sheet()}>"Sheet"</menus.MenuItem>
      <menus.MenuItem on.click={share.download_answer()}>"Answer"</menus.MenuItem>
      <menus.MenuItem on.click={share.copy_link()}>"Copy link"</menus.MenuItem>
    </menus.Menu>
    <hr/>
    <button class="ghost" on.click={controls.ask(:end_puzzle)}>
      <Icon name={icons.arrow_left}/>"Back"
    </button>
  </div>
}

pub view TrialBar(is_solved: Bool, has_flag: Bool) {
  <div class="toolbar" role="group" aria-label="Steering">
    <button class="primary" disabled={is_solved} on.click={controls.ask(:steer(:straight))}>
      <Icon name={icons.arrow_up}/>"Straight on"
    </button>
    <button class="primary" disabled={is_solved} on.click={controls.ask(:steer(:right))}>
      <Icon name={icons.corner_up_right}/>"Turn right"
    </button>
    <hr/>
    <button class="ghost" on.click={controls.ask(:start_trial)}>
      if has_flag {
        <Icon name={icons.rotate_ccw}/>"Again"
      } else {
        <Icon name={icons.shuffle}/>"Another"
      }
    </button>
    <button class="ghost" on.click={controls.ask(:end_trial)}><Icon name={icons.x}/>"Leave"</button>
  </div>
}

// The other toolbars have no tools to choose from, and a press would paint if a brush were kept.
fn ask_with_lantern(request: Request) {
  controls.choose(:lantern)
  controls.ask(request)
}
