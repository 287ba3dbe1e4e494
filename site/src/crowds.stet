// What the player's groups add up to. Nothing here sees the solution, or what the clues promise.
import ./board { Board }
import ./numbers { Number, NumberSet }
import ./reasoning { Finding }
import ./sheet { Group, Sheet }
import ./trouble { fate_of }

const max_crowd = 6

// A group that isn't placed, with its open cells.
pub data Member { group: Group, open: List<Int> }

// `cells` are open to any of its members, and `shared` to two that have the same number.
pub type Crowd {
  pub readonly members: List<Member> = [],
  pub readonly cells: List<Int> = [],
  pub readonly shared: List<Int> = [],
}

pub type Combination = clash(Crowd) | fit(crowd: Crowd, findings: List<Finding>) | nothing_new

// A clash comes before any fit, then the fewest groups, and then the earliest in the list.
pub fn combine(board: Board, sheet: Sheet) -> Combination {
  require sheet.fits(board)

  members = unplaced(board, sheet)
  for size in 1..=max_crowd {
    goal = Goal { size, max_cells: size - 1, max_shared: 0 }
    if Crowd {}.grown(members, goal, _ => true) is some(crowd) { return :clash(crowd) }
  }

  for size in 1..=max_crowd {
    goal = Goal { size, max_cells: size, max_shared: 1 }
    if Crowd {}.grown(members, goal, crowd => crowd.is_new_fit(sheet)) is some(crowd) {
      return :fit(crowd, crowd.findings())
    }
  }

  :nothing_new
}

fn unplaced(board: Board, sheet: Sheet) -> List<Member> {
  written = sheet.written(board)
  sheet.groups
    .filter(group => fate_of(board, written, group.cells, group.number) is not :kept)
    .map(group => Member { group, open: sheet.open_cells(board, group) })
}

// What's being looked for: a crowd of `size` groups, with no more than so many cells.
data Goal { size: Int, max_cells: Int, max_shared: Int }

// The earliest wanted crowd that adds some of the candidates to this one. A crowd never loses a
// cell as it grows, so a candidate that would overfill it now needn't be tried again further in.
fn Crowd.grown(
  self,
  candidates: [Member],
  goal: Goal,
  is_wanted: pure fn(Crowd) -> Bool,
) -> Crowd? {
  if @members.size == goal.size {
    return if is_wanted(self) { self } else { none }
  }

  joiners = candidates.filter(member => @has_room_for(member, goal))
  for at, member in joiners {
    if @joined_by(member).grown(joiners[at + 1..], goal, is_wanted) is some(crowd) { return crowd }
  }

  none
}

fn Crowd.has_room_for(self, member: Member, goal: Goal) -> Bool {
  @cells.size + @new_cells(member).size <= goal.max_cells
    and @shared.size + @newly_shared(member).size <= goal.max_shared
}

fn Crowd.joined_by(self, member: Member) -> Crowd {
  Crowd {
    members: @members + [member],
    cells: @cells + @new_cells(member),
    shared: @shared + @newly_shared(member),
  }
}

fn Crowd.new_cells(self, member: Member) -> List<Int> {
  member.open.filter(cell => not @cells.has(cell))
}

fn Crowd.newly_shared(self, member: Member) -> List<Int> {
  member.open.filter(cell => not @shared.has(cell) and @wants(member.group.number, cell))
}

// Whether the cell is open to one of its groups of that number.
fn Crowd.wants(self, number: Number, cell: Int) -> Bool {
  @members.any(member => member.group.number == number and member.open.has(cell))
}

// An empty cell never shows a single number, so a fit that leaves one is always new.
fn Crowd.is_new_fit(self, sheet: Sheet) -> Bool {
  @cells.size == @members.size and not @findings().all(finding => finding.is_shown(sheet))
}

// What a fit narrows its cells to, in reading order.
fn Crowd.findings(self) -> List<Finding> {
  narrowed = if @shared.is_empty() { @cells } else { @shared }
  narrowed.sorted()
    .map(cell => Finding { cell, numbers: NumberSet.matching(number => @wants(number, cell)) })
}

// Writes each single number, and pencils the rest.
pub fn fill_in(findings: [Finding], edit sheet: Sheet) {
  before = sheet
  for finding in findings { finding.show(before, edit sheet) }
}
