// Looks for crowds of groups that clash or fit, whatever technique that would be. Combine gives it
// the player's groups, and penciled.stet gives it promises, to find the steps that marks show.
// Nothing here sees the solution. The other search, in search.stet, finds the next step to take.
import ./board { Board }
import ./finding { Finding, are_true_of }
import ./numbers { Number, NumberSet }
import ./sheet { Group, Sheet, is_kept_by, is_ruled_out }
import ./step { Promise }
import ./trouble { agrees, fate_of }

const max_crowd = 6

// A group that isn't placed, with its position in the list and its open cells.
data Member { position: Int, group: Group, open: List<Int> }

// `cells` are open to any of its members, and `shared` to two that have the same number.
pub type Crowd {
  members: List<Member> = [],
  pub readonly cells: List<Int> = [],
  pub readonly shared: List<Int> = [],
}
  claim every member in @members {
    every cell in member.open { @cells.has(cell) }
  }
  claim every cell in @shared { @cells.has(cell) }
  claim every later, member in @members {
    every earlier in 0..later {
      @members[earlier].group.number != member.group.number
        or every cell in member.open { not @members[earlier].open.has(cell) or @shared.has(cell) }
    }
  }

pub type Combination = clash(Crowd) | fit(crowd: Crowd, findings: List<Finding>) | nothing_new

// A clash comes before any fit, then the fewest groups, and then the earliest in the list. It takes
// no notice of what the clues promise.
pub fn combine(board: Board, sheet: Sheet) -> Combination {
  require sheet.fits(board)

  // What it concludes is true of every way to fill the board that keeps the player's work, whether
  // or not that's a solution. It shows a clash only if there's no such way.
  claim every filling: List<Number> {
    if keeps_work(board, sheet, filling) { is_true_of(result, filling) }
  }

  members = unplaced(board, sheet)
  for size in 1..=max_crowd {
    limits = Limits { size, max_cells: size - 1, max_shared: 0 }
    if Crowd {}.grown(members, limits, _ => true) is some(crowd) {
      prove every filling: List<Number> { not keeps_work(board, sheet, filling) } by {
        if keeps_work(board, sheet, filling) { members_need_room(crowd, crowd.cells, filling) }
      }

      return :clash(crowd)
    }
  }

  fit = first_fit(members, crowd => crowd.is_news(sheet)) else return :nothing_new
  :fit(fit, fit.findings())
}

// The fewest of these promises that make a wanted fit, with each taken as a group on its homes.
pub fn fitting_promises(
  promises: [Promise],
  is_wanted: pure fn([Promise], [Finding]) -> Bool,
) -> List<Promise>? {
  members = List.filled_by(promises.size, position => {
    Promise { number, homes, .. } = promises[position]
    Member { position, group: Group { number, cells: homes }, open: homes }
  })

  first_fit(members, crowd => is_wanted(crowd.among(promises), crowd.findings()))?.among(promises)
}

// The wanted fit that has the fewest members, and then the earliest.
fn first_fit(members: [Member], is_wanted: pure fn(Crowd) -> Bool) -> Crowd? {
  for size in 1..=max_crowd {
    limits = Limits { size, max_cells: size, max_shared: 1 }
    found = Crowd {}.grown(members, limits, crowd => crowd.cells.size == size and is_wanted(crowd))
    if found is not none { return found }
  }

  none
}

// Whether it has the player's numbers, keeps to the pencil marks that show, keeps every group, and
// has no forbidden number.
spec fn keeps_work(board: Board, sheet: Sheet, filling: [Number]) -> Bool {
  sheet.entries.size == board.cells.size
    and agrees(sheet.written(board), filling)
    and (every cell, entry in sheet.entries {
      sheet.written(board)[cell] is not none or not is_ruled_out(entry, filling[cell])
    })
    and (every group in sheet.groups { is_kept_by(group, filling) })
    and every clue in board.clues {
      every cell in clue.area { filling[cell] != clue.missing }
    }
}

spec fn is_true_of(combination: Combination, filling: [Number]) -> Bool {
  match combination {
    :clash(_) => false
    :fit(_, findings) => are_true_of(findings, filling)
    :nothing_new => true
  }
}

// Whether each member has its number in one of its open cells.
spec fn are_kept(members: [Member], filling: [Number]) -> Bool {
  every member in members {
    any cell in member.open { filling.get(cell) == some(member.group.number) }
  }
}

// The cell that keeps a member in this filling, or -1 if none does.
spec fn keeper(member: Member, filling: [Number]) -> Int {
  member.open.first_where(cell => filling.get(cell) == some(member.group.number)) else -1
}

// Members that are kept by cells that aren't shared have one each, so they can't outnumber them.
proof fn members_need_room(crowd: Crowd, room: [Int], filling: [Number]) {
  require are_kept(crowd.members, filling)
  require every member in crowd.members {
    room.has(keeper(member, filling)) and not crowd.shared.has(keeper(member, filling))
  }

  claim crowd.members.size <= room.size

  pigeonhole(crowd.members, member => keeper(member, filling), room)
}

fn unplaced(board: Board, sheet: Sheet) -> List<Member> {
  claim every filling: List<Number> {
    if keeps_work(board, sheet, filling) { are_kept(result, filling) }
  }

  written = sheet.written(board)
  var members = List<Member>()
  for position, group in sheet.groups {
    if fate_of(board, written, group.cells, group.number) is :kept { continue }
    members.push(Member { position, group, open: sheet.open_cells(board, group) })
  }

  members
}

// What's being looked for: a crowd of `size` groups, with no more than so many cells.
data Limits { size: Int, max_cells: Int, max_shared: Int }

// The earliest wanted crowd that adds some of the candidates to this one.
//
// It only tries crowds that hang together by their cells. One that falls into parts has a smaller
// clash or new fit inside it, which would have been found first.
fn Crowd.grown(
  self,
  candidates: [Member],
  limits: Limits,
  is_wanted: pure fn(Crowd) -> Bool,
) -> Crowd? {
  proved require @cells.size <= limits.max_cells and @shared.size <= limits.max_shared
  claim if result is some(crowd) { is_grown_from(crowd, self, candidates, limits) }

  if @members.size == limits.size {
    return if is_wanted(self) { self } else { none }
  }

  // A crowd never loses a cell as it grows, so what would overfill it now is of no use further in.
  var untried = candidates.filter(member => @has_room_for(member, limits))
  var earliest: Crowd? = none
  while untried.find_where(member => @members.is_empty() or @touches(member)) is some(at) {
    invariant every member in untried { candidates.has(member) and @has_room_for(member, limits) }

    member = untried.remove(at)
    found = @joined_by(member).grown(untried, limits, is_wanted) else continue
    if earliest is some(other) and other.positions() < found.positions() { continue }
    earliest = found
  }

  earliest
}

spec fn is_grown_from(crowd: Crowd, start: Crowd, candidates: [Member], limits: Limits) -> Bool {
  crowd.members.size == limits.size
    and crowd.cells.size <= limits.max_cells
    and crowd.shared.size <= limits.max_shared
    and every member in crowd.members { start.members.has(member) or candidates.has(member) }
}

fn Crowd.positions(self) -> List<Int> { @members.map(member => member.position).sorted() }

// The promises that its members were made from.
fn Crowd.among(self, promises: [Promise]) -> List<Promise> { @positions().map(at => promises[at]) }

// They're in the order of the player's list.
pub fn Crowd.groups(self) -> List<Group> {
  @members.sorted_by(member => member.position).map(member => member.group)
}

fn Crowd.touches(self, member: Member) -> Bool { member.open.any(cell => @cells.has(cell)) }

fn Crowd.has_room_for(self, member: Member, limits: Limits) -> Bool {
  @cells.size + @new_cells(member).size <= limits.max_cells
    and @shared.size + @newly_shared(member).size <= limits.max_shared
}

fn Crowd.joined_by(self, member: Member) -> Crowd {
  Crowd {
    members: @members + [member],
    cells: @cells + @new_cells(member),
    shared: @shared + @newly_shared(member),
  }
}

fn Crowd.new_cells(self, member: Member) -> List<Int> {
  member.open.filter(cell => not @cells.has(cell))
}

fn Crowd.newly_shared(self, member: Member) -> List<Int> {
  member.open.filter(cell => not @shared.has(cell) and @wants(member.group.number, cell))
}

// Whether the cell is open to one of its groups of that number.
fn Crowd.wants(self, number: Number, cell: Int) -> Bool {
  @members.any(member => member.group.number == number and member.open.has(cell))
}

// Whether a fit would change the sheet. An empty cell never shows a single number, so one that
// leaves a single number always would.
fn Crowd.is_news(self, sheet: Sheet) -> Bool {
  not @findings().all(finding => finding.is_shown(sheet))
}

// What a fit narrows its cells to, in reading order.
fn Crowd.findings(self) -> List<Finding> {
  claim every filling: List<Number> {
    if @cells.size <= @members.size and @shared.size <= 1 and are_kept(@members, filling) {
      are_true_of(result, filling)
    }
  }

  narrowed = if @shared.is_empty() { @cells } else { @shared }

  // If such a cell kept none of the groups, the other cells would be too few for them.
  prove every filling: List<Number> {
    if @cells.size <= @members.size and @shared.size <= 1 and are_kept(@members, filling) {
      every cell in narrowed {
        any member in @members { keeper(member, filling) == cell }
      }
    }
  } by {
    prove every cell in narrowed {
      any member in @members { keeper(member, filling) == cell }
    } by {
      if every member in @members { keeper(member, filling) != cell } {
        members_need_room(self, @cells.filter(other => other != cell), filling)
      }
    }
  }

  narrowed.sorted()
    .map(cell => Finding { cell, numbers: NumberSet.matching(number => @wants(number, cell)) })
}

// Writes each single number, and pencils the rest.
pub fn fill_in(findings: [Finding], edit sheet: Sheet) {
  // It touches no group, and no cell but those that were narrowed.
  claim sheet.groups == (old sheet).groups and sheet.entries.size == (old sheet).entries.size
  claim every cell, entry in sheet.entries {
    findings.any(finding => finding.cell == cell) or entry == (old sheet).entries[cell]
  }

  before = sheet
  for finding in findings { finding.show(before, edit sheet) }
}
