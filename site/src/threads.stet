// Groups, drawn as a bead in each cell with a thread through the beads. A bead sits in its number's
// corner, so that groups of different numbers never hide each other.
import ./board { Board }
import ./advice
import ./controls
import ./game
import ./geometry { Point, center, corner, translation }
import ./numbers { Number }
import ./sheet { Group, stitches }
import ./trouble { Fate, fate_of }

// The player's groups are faded under a guide, and fainter still beside one that's singled out.
type Strength = full | legible | faint

// A group as it's drawn, with the cells that have its beads.
data Strand { group: Group, cells: List<Int>, strength: Strength = :full }

live hinted = advice.light.groups.map(group => Strand { group, cells: empty_cells(group) })

// A group that's kept has no more to say.
live players_groups = if advice.combination is some(:clash(crowd) | :fit(crowd, _)) {
  crowd.groups()
} else {
  game.sheet.groups.filter(group => fate(group) is not :kept)
}

// A hint's promises take the place of the player's groups, but a guide's only come before them.
live strands = if @hinted.is_empty() or advice.is_guiding {
  @hinted + @players_groups.map(group => players_strand(group)).filter(it => not is_hinted(it))
} else {
  @hinted
}

pub view Threads() {
  live thread_stitches = stitches(@strands.map(strand => copy strand.group))

  for index, strand in @strands key index {
    group = strand.group
    path = thread_path(strand.cells.map(cell => bead_point(game.board, cell, group.number)))
    <g
      class="thread"
      class.dashed={@thread_stitches[index] > 0}
      class.broken={fate(group) is :homeless}
      class.faded={strand.strength != :full}
      class.legible={strand.strength == :legible}
      data-number={group.number}
    >
      <path class="glow" d={path}/>
      <path class="line" d={path} stroke-dasharray={dashes(@thread_stitches[index])}/>
    </g>
  }
}

// The first stitch after the plain line is dots. Then come a dash, a dash and a dot, and so on.
fn dashes(stitch: Int) -> Text? {
  match stitch {
    0 => none
    1 => "1 9"
    else => "14 9" + " 1 9".repeat(stitch - 2)
  }
}

// These are a layer of their own, so that no thread runs over one.
pub view Beads() {
  for index, strand in @strands key index {
    group = strand.group
    for cell in strand.cells {
      <g
        class="bead"
        class.broken={fate(group) is :homeless}
        class.faded={strand.strength != :full}
        class.legible={strand.strength == :legible}
        data-number={group.number}
        data-cell={cell}
        transform={translation(bead_point(game.board, cell, group.number))}
      >
        <circle r="14"/>
        <text>"{group.number}"</text>
      </g>
    }
  }
}

fn fate(group: Group) -> Fate { fate_of(game.board, game.written, group.cells, group.number) }

// It keeps to its open cells, if it has any.
fn players_strand(group: Group) -> Strand {
  open = game.sheet.open_cells(game.board, group)
  Strand {
    group,
    cells: if open.is_empty() { empty_cells(group) } else { open },
    strength: if controls.singled_out is some(other) and other != group {
      :faint
    } else if advice.is_guiding {
      :legible
    } else {
      :full
    },
  }
}

fn is_hinted(strand: Strand) -> Bool {
  @hinted.any(it => it.group.number == strand.group.number and it.cells == strand.cells)
}

// A cell that has been filled drops out, unless that would leave nothing to see.
fn empty_cells(group: Group) -> List<Int> {
  empty = group.cells.filter(cell => game.written[cell] is none)
  if empty.is_empty() { group.cells } else { empty }
}

fn bead_point(board: Board, cell: Int, number: Number) -> Point {
  center(board.cells[cell].place) + corner(number)
}

// Joins the beads by the shortest links. Each is bowed, so that it misses the same corner of any
// cell that it passes over.
fn thread_path(beads: [Point]) -> Text {
  var joined = beads.first_items(1).list(), loose = beads[joined.size..].list(), path = ""
  while nearest_pair(joined, loose) is some((from, to)) {
    along = to - from
    bend = (from + to) / 2.0 + Point { x: along.y, y: -along.x } * 0.2
    path.add("M{from.coordinates()} Q{bend.coordinates()} {to.coordinates()} ")
    loose.retain(bead => bead != to)
    joined.push(to)
  }

  path
}

fn nearest_pair(joined: [Point], loose: [Point]) -> (Point, Point)? {
  pairs = joined.flat_map(from => loose.map(to => (from, to)))
  pairs.min_by(((from, to)) => (to - from).length().to_int_clamped(0, 10_000))
}
