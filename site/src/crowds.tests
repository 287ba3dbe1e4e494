import random { Rng }
import ./grades { Grade }
import ./lessons { lesson }
import ./sketch { board_from }

// A slow model of Combine, from the rules in README.md. It tries every crowd, and shares no code
// with the search.
data Answer { kind: Text, groups: List<Group> = [], cells: List<(Int, List<Number>)> = [] }

fn number_at(board: Board, sheet: Sheet, cell: Int) -> Number? {
  if board.cells[cell].given is some(given) { given } else { sheet.entries[cell].ink }
}

fn is_open_to(board: Board, sheet: Sheet, group: Group, cell: Int) -> Bool {
  marks = sheet.entries[cell].pencil.list()
  group.cells.has(cell)
    and number_at(board, sheet, cell) is none
    and not board.clues.any(clue => clue.area.has(cell) and clue.missing == group.number)
    and (marks.is_empty() or marks.has(group.number))
}

fn judge(board: Board, sheet: Sheet, groups: [Group]) -> Answer? {
  var cells = List<(Int, List<Number>)>(), shared = List<(Int, List<Number>)>()
  for cell in 0..board.cells.size {
    wanted = groups.filter(group => is_open_to(board, sheet, group, cell)).map(it => it.number)
    numbers = Set.of(wanted).keys().sorted()
    if not wanted.is_empty() { cells.push((cell, numbers)) }
    if numbers.size < wanted.size { shared.push((cell, numbers)) }
  }

  if cells.size < groups.size and shared.is_empty() {
    return Answer { kind: "clash", groups, cells: cells.map(((cell, _)) => (cell, [])) }
  }

  if cells.size != groups.size or shared.size > 1 { return none }
  narrowed = if shared.is_empty() { cells } else { shared }
  counts = narrowed.any(((cell, numbers)) => {
    numbers.size == 1 or numbers != sheet.entries[cell].pencil.list()
  })

  if counts { Answer { kind: "fit", groups, cells: narrowed } } else { none }
}

fn model(board: Board, sheet: Sheet) -> Answer {
  groups = sheet.groups.filter(group => {
    not group.cells.any(cell => number_at(board, sheet, cell) == some(group.number))
  })

  var crowds: List<List<Int>> = [[]]
  for at in 0..groups.size {
    crowds += crowds.filter(crowd => crowd.size < 6).map(crowd => crowd + [at])
  }

  answers = crowds[1..]
    .sorted_by(crowd => (crowd.size, crowd))
    .filter_map(crowd => judge(board, sheet, crowd.map(at => groups[at])))
  answers.min_by(answer => answer.kind != "clash") else Answer { kind: "nothing" }
}

fn answer_of(board: Board, sheet: Sheet) -> Answer {
  match combine(board, sheet) {
    :clash(crowd) => Answer {
      kind: "clash",
      groups: crowd.groups(),
      cells: crowd.cells.sorted().map(cell => (cell, [])),
    }
    :fit(crowd, findings) => Answer {
      kind: "fit",
      groups: crowd.groups(),
      cells: findings.map(finding => (finding.cell, finding.numbers.list())),
    }
    :nothing_new => Answer { kind: "nothing" }
  }
}

// Small groups in a few cells, so that they crowd each other, with a few numbers and marks.
fn scribble(board: Board, edit rng: Rng) -> Sheet {
  var sheet = Sheet.blank(board), cells = List.filled_by(board.cells.size, cell => cell)
  rng.shuffle(edit cells)
  cells.truncate(3 + rng.below(6))

  // A large crowd with no smaller one inside it needs a loop, which chance would seldom draw.
  for at in 0..rng.below(2) * cells.size {
    sheet.toggle_group([cells[at], cells[(at + 1) % cells.size]], rng.below(board.number_count))
  }

  for _ in 0..rng.below(10 - sheet.groups.size) {
    rng.shuffle(edit cells)
    sheet.toggle_group(cells[..2 + rng.below(4) / 3], rng.below(board.number_count))
  }

  rng.shuffle(edit sheet.groups)
  for _ in 0..rng.below(3) {
    cell = cells[rng.below(cells.size)]
    for _ in 0..rng.below(6) {
      sheet.toggle_pencil(board, [cell], rng.below(board.number_count))
    }

    if rng.below(4) == 0 { sheet.toggle_ink(board, cell, rng.below(board.number_count)) }
  }

  sheet
}

// Its clue forbids nothing, so that large crowds are common.
fn free_row() -> Board { board_from(6, "6>  .   .   .   .   .   .   .   .") }

test "Combine agrees with trying every crowd, however often its fits are filled in" {
  set_time_limit(120s)
  var rng = random.new(1), seen = Set<(Text, Int)>()
  for board in Grade.all.map(grade => lesson(grade).board) + List.filled(10, free_row()) {
    for _ in 0..200 {
      var sheet = scribble(board, edit rng)
      loop {
        answer = answer_of(board, sheet)
        expect answer == model(board, sheet)
        seen.add((answer.kind, answer.groups.size))
        :fit(_, findings) = combine(board, sheet) else break
        before = sheet
        fill_in(findings, edit sheet)
        expect sheet != before and sheet.fits(board)
      }
    }
  }

  for size in 1..=6 { expect seen.has(("clash", size)) and seen.has(("fit", size)) }
}

// Each cell's group runs on to the next cell, and the last runs back to the first.
fn loop_of_groups(count: Int) -> Sheet {
  var sheet = Sheet.blank(free_row())
  for at in 0..count {
    sheet.toggle_group([at, (at + 1) % count], if at == 0 { 2 } else { at % 2 })
  }

  sheet
}

test "a crowd has six groups at most" {
  expect answer_of(free_row(), loop_of_groups(6)).cells.size == 6
  expect combine(free_row(), loop_of_groups(7)) is :nothing_new

  // A seventh group makes these a clash, but only the six that fit are seen.
  var sheet = loop_of_groups(6)
  sheet.toggle_group([0, 3], 3)
  expect answer_of(free_row(), sheet).kind == "fit"
}
