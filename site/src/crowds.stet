// What the player's groups add up to. Nothing here sees the solution, or what the clues promise.
import ./board { Board }
import ./numbers { Number, NumberSet }
import ./reasoning { Finding }
import ./sheet { Group, Sheet }
import ./trouble { fate_of }

const max_crowd = 6

// A group that isn't placed, with its position in the player's list and its open cells.
data Member { position: Int, group: Group, open: List<Int> }

// `cells` are open to any of its members, and `shared` to two that have the same number.
pub type Crowd {
  members: List<Member> = [],
  pub readonly cells: List<Int> = [],
  pub readonly shared: List<Int> = [],
}

pub type Combination = clash(Crowd) | fit(crowd: Crowd, findings: List<Finding>) | nothing_new

// A clash comes before any fit, then the fewest groups, and then the earliest in the list.
pub fn combine(board: Board, sheet: Sheet) -> Combination {
  require sheet.fits(board)

  members = unplaced(board, sheet)
  for size in 1..=max_crowd {
    goal = Goal { size, max_cells: size - 1, max_shared: 0 }
    if Crowd {}.grown(members, goal, _ => true) is some(crowd) { return :clash(crowd) }
  }

  for size in 1..=max_crowd {
    goal = Goal { size, max_cells: size, max_shared: 1 }
    if Crowd {}.grown(members, goal, crowd => crowd.is_new_fit(sheet)) is some(crowd) {
      return :fit(crowd, crowd.findings())
    }
  }

  :nothing_new
}

fn unplaced(board: Board, sheet: Sheet) -> List<Member> {
  written = sheet.written(board)
  var members = List<Member>()
  for position, group in sheet.groups {
    if fate_of(board, written, group.cells, group.number) is :kept { continue }
    members.push(Member { position, group, open: sheet.open_cells(board, group) })
  }

  members
}

// What's being looked for: a crowd of `size` groups, with no more than so many cells.
data Goal { size: Int, max_cells: Int, max_shared: Int }

// The earliest wanted crowd that adds some of the candidates to this one.
//
// It only tries crowds that hang together by their cells. One that falls into parts has a smaller
// clash or new fit inside it, which would have been found first.
fn Crowd.grown(
  self,
  candidates: [Member],
  goal: Goal,
  is_wanted: pure fn(Crowd) -> Bool,
) -> Crowd? {
  if @members.size == goal.size {
    return if is_wanted(self) { self } else { none }
  }

  // A crowd never loses a cell as it grows, so what would overfill it now is of no use further in.
  var untried = candidates.filter(member => @has_room_for(member, goal))
  var earliest: Crowd? = none
  while untried.find_where(member => @members.is_empty() or @touches(member)) is some(at) {
    member = untried.remove(at)
    found = @joined_by(member).grown(untried, goal, is_wanted) else continue
    if earliest is some(other) and other.positions() < found.positions() { continue }
    earliest = found
  }

  earliest
}

fn Crowd.positions(self) -> List<Int> { @members.map(member => member.position).sorted() }

// They're in the order of the player's list.
pub fn Crowd.groups(self) -> List<Group> {
  @members.sorted_by(member => member.position).map(member => member.group)
}

fn Crowd.touches(self, member: Member) -> Bool { member.open.any(cell => @cells.has(cell)) }

fn Crowd.has_room_for(self, member: Member, goal: Goal) -> Bool {
  @cells.size + @new_cells(member).size <= goal.max_cells
    and @shared.size + @newly_shared(member).size <= goal.max_shared
}

fn Crowd.joined_by(self, member: Member) -> Crowd {
  Crowd {
    members: @members + [member],
    cells: @cells + @new_cells(member),
    shared: @shared + @newly_shared(member),
  }
}

fn Crowd.new_cells(self, member: Member) -> List<Int> {
  member.open.filter(cell => not @cells.has(cell))
}

fn Crowd.newly_shared(self, member: Member) -> List<Int> {
  member.open.filter(cell => not @shared.has(cell) and @wants(member.group.number, cell))
}

// Whether the cell is open to one of its groups of that number.
fn Crowd.wants(self, number: Number, cell: Int) -> Bool {
  @members.any(member => member.group.number == number and member.open.has(cell))
}

// An empty cell never shows a single number, so a fit that leaves one is always new.
fn Crowd.is_new_fit(self, sheet: Sheet) -> Bool {
  @cells.size == @members.size and not @findings().all(finding => finding.is_shown(sheet))
}

// What a fit narrows its cells to, in reading order.
fn Crowd.findings(self) -> List<Finding> {
  narrowed = if @shared.is_empty() { @cells } else { @shared }
  narrowed.sorted()
    .map(cell => Finding { cell, numbers: NumberSet.matching(number => @wants(number, cell)) })
}

// Writes each single number, and pencils the rest.
pub fn fill_in(findings: [Finding], edit sheet: Sheet) {
  before = sheet
  for finding in findings { finding.show(before, edit sheet) }
}
