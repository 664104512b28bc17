// Hands out sheets, answers and links from the page, and opens links in it.
import test_tabs { BoundingBox, css, wait }
import ../rules/grid { Square }
import ../share { Copier }
import ../sharing/link
import ../testing/blueprints { rested_link, sound_blueprint, unsound_blueprints }
import ../testing/pixels { at, color_of, fitted, look_after }
import ../testing/pointers { lift, put_down, tap_on }
import ../testing/sheets { squares_in }
import ../testing/tabs {
  advice_in, caption_in, choose_garden, chosen_tool, copy_link, download, figure, figures_in,
  open_page, paste_address, press, question, refusal, stones_in, wait_for_rest,
}
import ../testing/worlds { garden_of, rested_cloud }

with test_tabs

// ## On paper

test "the sheet has the puzzle that's set, whatever the lanterns, the hour or the zoom" {
  set_time_limit(1200s)
  (tab, garden) = (open_page("/?seed=5"), garden_of(rested_cloud(5)))
  wait_for_rest(tab)
  press(tab, "Puzzle")
  expect caption_in(tab) == "The shortest way takes 92 steps. No other is as short."
  sheet = download(tab, "Sheet", "puzzle.svg")
  expect Set.of(squares_in(sheet, "paths")) == garden.maze.survey.paved
  expect squares_in(sheet, "flag") == [Square { x: 16, y: 13 }]

  tap_on(tab, fitted(tab, garden.bounds(), -2, 0))
  expect squares_in(download(tab, "Sheet", "puzzle.svg"), "flag") == [Square { x: -2, y: 0 }]

  // This is half a day.
  wait(100s)
  tap_on(tab, fitted(tab, garden.bounds(), 16, 13))
  tab.scroll_by(css("canvas"), 0.0, -100.0)
  expect download(tab, "Sheet", "puzzle.svg") == sheet and tab.downloads().size == 3
}

test "the answer has the caption and the route" {
  tab = open_page("/?seed=1")
  press(tab, "Puzzle")
  answer = download(tab, "Answer", "answer.svg")
  expect answer.contains(">The shortest way takes 23 steps. No other is as short.<")
  expect squares_in(answer, "flag") == [Square { x: -2, y: 2 }] and answer.contains(`id="route"`)
}

// ## Links

test "a link opens the same puzzle on a phone, in Try it, and hands it on unchanged" {
  set_time_limit(1200s)
  (tab, garden) = (open_page("/?seed=1"), garden_of(rested_cloud(1)))
  wait_for_rest(tab)
  press(tab, "More stones")
  press(tab, "Puzzle")
  tap_on(tab, fitted(tab, garden.bounds(), -10, -18))
  (address, sheet) = (copy_link(tab), download(tab, "Sheet", "puzzle.svg"))
  tab.close()

  phone = open_page(address, width: 390, height: 844)
  expect caption_in(phone).starts_with("The lantern can be reached in 39 steps.")
  expect phone.is_visible("Again") and figures_in(phone) == [772, 1028, 101, 0]
  press(phone, "Leave")
  expect copy_link(phone) == address and download(phone, "Sheet", "puzzle.svg") == sheet

  // The flag counts as tapped, but not as work.
  press(phone, "Back")
  press(phone, "Puzzle")
  expect caption_in(phone) == "The shortest way takes 39 steps. 4 ways are that short."
  press(phone, "Back")
  choose_garden(phone, "Heart")
  expect not phone.is_visible(question) and figures_in(phone) == [24, 1476, 1, 0]
  expect phone.address() == "/"
}

test "the whole of a link's maze is drawn at once, clear of the words and the buttons" {
  set_time_limit(1200s)
  blueprint = sound_blueprint()
  tab = open_page("/#{link.write(blueprint)}", width: 390, height: 844, has_gpu: true)
  look_after(tab, 100ms)
  bounds = garden_of(rested_cloud(1)).bounds()
  words = tab.bounding_boxes(css(".title, .tally, .caption, .toolbar"))
  var seen = 0
  for corner in blueprint.loops.flat_map(it => it.corners()) {
    if bounds.left < corner.x < bounds.right and bounds.top < corner.y < bounds.bottom { continue }
    if corner.distance_to(blueprint.flag) < 4 { continue }
    pixel = fitted(tab, bounds, F64(corner.x), F64(corner.y))
    hedged = BoundingBox { x: pixel.x - 9.0, y: pixel.y - 9.0, width: 18.0, height: 18.0 }
    expect 9.0 < pixel.x < 381.0 and not words.any(it => it.overlaps(hedged))

    // Paving has more red in it than any hedge, lawn or water.
    color = color_of(tab, pixel)
    expect color.r > 120 and color.b > 110
    seen += 1
  }

  expect seen > 20
}

test "a link that's cut short, nonsense or unsound is refused, and a Cloud grows" {
  set_time_limit(1200s)
  whole = link.write(sound_blueprint())
  broken: List<Text> = [whole.first_bytes(whole.size - 1), "nonsense", "%E0%A4%A"]
  tab = open_page("/#{each(broken + unsound_blueprints().map(it => link.write(it)))}")
  expect tab.is_visible(refusal) and tab.is_visible("New garden")
  expect figures_in(tab) == [24, 1476, 1, 0]
  wait(3s)
  expect figure(tab, "paved") > 24 and advice_in(tab).starts_with("The maze grows")
}

test "a link opens with an enormous pile, but not with one that's past the limit" {
  set_time_limit(1200s)
  if each(true, false) {
    tab = open_page("/#{rested_link(pile: 999_999_999_999_728)}")
    expect tab.is_visible("Again") and tab.texts(css("#pile")) == ["999,999,999,999,728"]
  } else {
    tab = open_page("/#{rested_link(pile: 1_000_000_000_000_028)}")
    expect tab.is_visible(refusal) and figures_in(tab) == [24, 1476, 1, 0]
  }
}

test "a link that's pasted into an untouched page opens at once, and puts the brush away" {
  set_time_limit(1200s)
  tab = open_page("/")
  press(tab, "Flood")
  paste_address(tab, "/#{rested_link()}")
  expect tab.is_visible("Again") and not tab.is_visible(question)
  for label in ["Leave", "Back"] { press(tab, label) }
  expect chosen_tool(tab) == ["Lantern"] and tab.is_disabled("Undo")
}

test "a link that's pasted into an open page asks before it replaces someone's work" {
  set_time_limit(1200s)
  address = "/#{link.write(sound_blueprint())}"
  tab = open_page("/")
  press(tab, "More stones")
  press(tab, "More stones")
  paste_address(tab, "/#nonsense")
  expect tab.is_visible(refusal) and not tab.is_visible(question) and stones_in(tab) == 2100
  paste_address(tab, address)
  press(tab, "Keep this one")
  expect stones_in(tab) == 2100 and tab.address() == "/"
  paste_address(tab, address)
  press(tab, "Start over")
  expect tab.is_visible("Again") and figures_in(tab) == [772, 1028, 101, 0]

  tab.reload()
  wait(300ms)
  expect tab.is_visible("Again") and figures_in(tab) == [772, 1028, 101, 0]
  paste_address(tab, "/#nonsense")
  expect tab.is_visible(refusal) and figures_in(tab) == [772, 1028, 101, 0]
  expect tab.address() == address
}

type LockedClipboard {}

LockedClipboard is Copier {
  fn copy_text(self, _text: Str) -> Copier.copy_text { :refused }
}

test "a link that the browser won't copy is shown" with Copier = LockedClipboard {} {
  set_time_limit(1200s)
  tab = open_page("/?seed=1", width: 280, height: 500)
  press(tab, "Puzzle")
  press(tab, "Share")
  press(tab, "Copy link")
  expect tab.copied() is none and not tab.is_visible("Link copied.")
  expect tab.is_focused(css("input")) and not tab.overflows_horizontally(css("dialog"))
  expect link.read(tab.value(css("input")).cut('#').1 else "")?.flag == Square { x: -2, y: 2 }
  press(tab, "Done")
  expect tab.count(css("input")) == 0
}

test "a link that's shown stays when a resting finger lifts" with Copier = LockedClipboard {} {
  set_time_limit(1200s)
  tab = open_page("/?seed=1")
  press(tab, "Puzzle")
  put_down(tab, at(-33, 0), device: :finger)
  tab.press_in("Share", "enter")
  tab.press_in("Copy link", "enter")
  wait(1s)
  lift(tab, device: :finger)
  expect tab.count(css("input")) == 1
}
