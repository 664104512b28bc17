const corner = Pose { square: Square { x: 4, y: -2 }, heading: :east }
const on_right = Loop { left: 4, top: -2, right: 10, bottom: 0 }

expect Loop.from_corner(corner, 3, 1) == on_right
expect Loop.from_corner(corner, 1, -2) == Loop { left: 4, top: -6, right: 6, bottom: -2 }
expect on_right.sides() == (1, 3)
expect on_right.path().size == 16 and Set.of(on_right.path()).size == 16
expect on_right.plots() == [5, 7, 9].map(x => Square { x, y: -1 })
expect plot_ahead_right(corner) == Square { x: 5, y: -1 }
expect on_right.clearance(Island(square => square.x < 13)) == 2.5
