// Where things go in the picture. Neighboring places are 100 units apart.
import math { pi }
import ./board { Board }
import ./hex { Hex }
import ./numbers { Number }

pub const spacing = 100.0

const row_height = spacing * (0.75).sqrt()

pub data Point { x: F64 = 0.0, y: F64 = 0.0 }
pub Point is vector

pub fn Point.length(self) -> F64 { (@x * @x + @y * @y).sqrt() }

// As SVG writes a point, in a path or a transform.
pub fn Point.coordinates(self) -> Text { "{@x.to_fixed(1)} {@y.to_fixed(1)}" }

// Angles run clockwise from three o'clock.
pub fn polar(radius: F64, degrees: Int) -> Point {
  angle = F64(degrees) * pi / 180.0
  Point { x: radius * angle.cos(), y: radius * angle.sin() }
}

pub fn center(place: Hex) -> Point {
  Point { x: F64(place.column()) * spacing / 2.0, y: F64(place.r) * row_height }
}

pub fn translation(point: Point) -> Text { "translate({point.coordinates()})" }

// A hexagon round the origin, with its corners rounded off.
pub fn hexagon(radius: F64) -> Text {
  var path = ""
  for degrees in 30..390 by 60 {
    corner = polar(radius, degrees)
    before = corner + (polar(radius, degrees - 60) - corner) * 0.16
    after = corner + (polar(radius, degrees + 60) - corner) * 0.16
    path.add(if path.is_empty() { "M" } else { "L" })
    path.add("{before.coordinates()} Q{corner.coordinates()} {after.coordinates()} ")
  }

  path + "Z"
}

// Each number has its own corner of a cell for its marks, in reading order.
pub fn corner(number: Number) -> Point { polar(28.5, [210, 270, 330, 150, 90, 30][number]) }

// The part of the plane that the picture shows.
pub data Frame { origin: Point, width: F64, height: F64 }

pub fn frame_of(board: Board) -> Frame {
  margin = 60.0
  points = board.cells.map(cell => center(cell.place)) + board.clues.map(clue => center(clue.place))
  (xs, ys) = (points.map(point => point.x), points.map(point => point.y))
  origin = Point { x: (xs.min() else 0.0) - margin, y: (ys.min() else 0.0) - margin }
  Frame {
    origin,
    width: (xs.max() else 0.0) + margin - origin.x,
    height: (ys.max() else 0.0) + margin - origin.y,
  }
}

pub fn Frame.view_box(self) -> Text {
  "{@origin.coordinates()} {@width.to_fixed(1)} {@height.to_fixed(1)}"
}

// The point under a pixel, where the frame is drawn as large as fits in the middle of a box.
pub fn Frame.point_at(self, pixel: Point, box_width: F64, box_height: F64) -> Point {
  scale = min(box_width / @width, box_height / @height)
  from_middle = (pixel - Point { x: box_width, y: box_height } / 2.0) / scale
  @origin + Point { x: @width, y: @height } / 2.0 + from_middle
}

// A drag only catches a cell near its middle, so that it can slip between two to reach a third.
pub fn cell_caught_at(board: Board, point: Point) -> Int? {
  board.cells.find_where(cell => (center(cell.place) - point).length() < 38.0)
}
