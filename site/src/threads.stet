// Groups, drawn as a bead in each cell with a thread through the beads. A bead sits in its number's
// corner, so that groups of different numbers never hide each other.
import ./board { Board }
import ./advice
import ./controls
import ./game
import ./geometry { Point, center, corner, translation }
import ./numbers { Number }
import ./sheet { Group, stitches }
import ./trouble { Fate, fate_of }

live are_players_own = advice.light.groups.is_empty()

// A hint's promises take the place of the player's groups, and one that's kept has no more to say.
live groups = if not @are_players_own {
  advice.light.groups
} else if advice.combination is some(:clash(crowd) | :fit(crowd, _)) {
  crowd.groups()
} else {
  game.sheet.groups.filter(group => fate(group) is not :kept)
}

pub view Threads() {
  live thread_stitches = stitches(@groups)

  for index, group in @groups key index {
    path = thread_path(beaded_cells(group).map(cell => bead_point(game.board, cell, group.number)))
    <g
      class="thread"
      class.dashed={@thread_stitches[index] > 0}
      class.broken={fate(group) is :homeless}
      class.faded={is_faded(group)}
      data-number={group.number}
    >
      <path class="glow" d={path}/>
      <path class="line" d={path} stroke-dasharray={dashes(@thread_stitches[index])}/>
    </g>
  }
}

// The first stitch after the plain line is dots. Then come a dash, a dash and a dot, and so on.
fn dashes(stitch: Int) -> Text? {
  match stitch {
    0 => none
    1 => "1 9"
    else => "14 9" + " 1 9".repeat(stitch - 2)
  }
}

// These are a layer of their own, so that no thread runs over one.
pub view Beads() {
  for index, group in @groups key index {
    for cell in beaded_cells(group) {
      <g
        class="bead"
        class.broken={fate(group) is :homeless}
        class.faded={is_faded(group)}
        data-number={group.number}
        data-cell={cell}
        transform={translation(bead_point(game.board, cell, group.number))}
      >
        <circle r="14"/>
        <text>"{group.number}"</text>
      </g>
    }
  }
}

fn fate(group: Group) -> Fate { fate_of(game.board, game.written, group.cells, group.number) }

fn is_faded(group: Group) -> Bool {
  @are_players_own and controls.singled_out is some(other) and other != group
}

// The player's groups keep to their open cells. In one that has none, and in a hint's, a cell that
// has been filled drops out, unless that would leave nothing to see.
fn beaded_cells(group: Group) -> List<Int> {
  open = game.sheet.open_cells(game.board, group)
  if @are_players_own and not open.is_empty() { return open }
  empty = group.cells.filter(cell => game.written[cell] is none)
  if empty.is_empty() { group.cells } else { empty }
}

fn bead_point(board: Board, cell: Int, number: Number) -> Point {
  center(board.cells[cell].place) + corner(number)
}

// Joins the beads by the shortest links. Each is bowed, so that it misses the same corner of any
// cell that it passes over.
fn thread_path(beads: [Point]) -> Text {
  var joined = beads.first_items(1).list(), loose = beads[joined.size..].list(), path = ""
  while nearest_pair(joined, loose) is some((from, to)) {
    along = to - from
    bend = (from + to) / 2.0 + Point { x: along.y, y: -along.x } * 0.2
    path.add("M{from.coordinates()} Q{bend.coordinates()} {to.coordinates()} ")
    loose.retain(bead => bead != to)
    joined.push(to)
  }

  path
}

fn nearest_pair(joined: [Point], loose: [Point]) -> (Point, Point)? {
  pairs = joined.flat_map(from => loose.map(to => (from, to)))
  pairs.min_by(((from, to)) => (to - from).length().to_int_clamped(0, 10_000))
}
