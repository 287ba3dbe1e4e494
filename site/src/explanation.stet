// Puts a hint into words, and says what the board should light up for it.
import ./board { Board }
import ./completions { completes }
import ./deduction { Deduction, is_reasoned }
import ./finding { Finding }
import ./grades { StepKind, Technique, kind_of }
import ./hints { Hint }
import ./numbers { Number, NumberSet }
import ./options { Options, admits }
import ./sheet { Group, Written, is_kept_by }
import ./slips { Slip }
import ./spotlight { Spotlight }
import ./step { Promise, Step, Strike, promises_are_kept }
import ./wording { listed, some_of }

// A hint comes in two parts. The nudge says where to look, and the answer says what's there.
pub data Explanation { title: Text, nudge: Text, answer: List<Text>, light: Spotlight }

pub fn explain(board: Board, written: Written, hint: Hint) -> Explanation {
  claim if hint is :deduction(found) and is_reasoned(found, board, written) {
    is_truthful(result.light, board, written)
      and result.light.cells == found.findings.map(finding => finding.cell)
  }

  claim if hint is :slip(slip) { points_at(result.light, slip) }

  match hint {
    :slip(slip) => explain_slip(written, slip)
    :deduction(found) => match found.reason {
      :last_number => explain_last_number(board, found.findings)
      :step(step) => explain_step(board, written, found, step)
    }
  }
}

// Whether it outlines just the cells of the mistake, and draws nothing else but a false group.
spec fn points_at(light: Spotlight, slip: Slip) -> Bool {
  match slip {
    :wrong_number(cell) | :wrong_pencil(cell) => light == Spotlight { cells: [cell] }
    :wrong_group(group) => light == Spotlight { cells: group.cells, groups: [group] }
  }
}

// Whether no cross rules out a number that some solution has, and every solution keeps each thread.
spec fn is_truthful(light: Spotlight, board: Board, written: Written) -> Bool {
  every filling: List<Number> {
    if completes(board, written, filling) { is_true_of(light, filling) }
  }
}

spec fn is_true_of(light: Spotlight, filling: [Number]) -> Bool {
  (every cross in light.crosses { filling.get(cross.cell) != some(cross.number) })
    and every group in light.groups { is_kept_by(group, filling) }
}

fn explain_slip(written: Written, slip: Slip) -> Explanation {
  match slip {
    :wrong_number(cell) => slip_note(
      "One of your numbers isn’t in the solution.",
      "The {written[cell] else panic("an empty cell can't be wrong")} that’s outlined in gold is wrong.",
      Spotlight { cells: [cell] },
    )
    :wrong_pencil(cell) => slip_note(
      "Some pencil marks leave out the number that belongs there.",
      "The outlined cell’s pencil marks leave out the number that belongs there.",
      Spotlight { cells: [cell] },
    )
    :wrong_group(group) => slip_note(
      "One of your groups isn’t true.",
      "None of the outlined cells holds a {group.number}.",
      Spotlight { cells: group.cells, groups: [group] },
    )
  }
}

fn slip_note(nudge: Str, answer: Str, light: Spotlight) -> Explanation {
  Explanation { title: "A slip", nudge, answer: [answer], light }
}

fn explain_last_number(board: Board, findings: [Finding]) -> Explanation {
  cell = findings[0].cell
  barred =
    NumberSet.below(board.number_count).list().filter(number => board.is_forbidden(cell, number))
  Explanation {
    title: Technique.last_number.title,
    nudge: "Look for a cell where the lit clues forbid all but one number.",
    answer: [
      "The lit clues forbid {some_of(barred)} where they meet, and this board’s numbers stop at {board.number_count - 1}.",
      conclusion(findings),
    ],
    light: Spotlight {
      clues: barred.flat_map(number => board.clues_forbidding(cell, number)),
      cells: [cell],
      crosses: barred.map(number => Strike { cell, number }),
    },
  }
}

fn explain_step(board: Board, written: Written, found: Deduction, step: Step) -> Explanation {
  proved require found.reason == :step(step)
  claim if is_reasoned(found, board, written) { is_truthful(result.light, board, written) }

  kind = kind_of(step) else panic("no grade lists this step")
  light = promise_spotlight(board, written, step.promises, found.findings)
  prove if is_reasoned(found, board, written) { is_truthful(light, board, written) } by {
    prove every filling: List<Number> {
      if completes(board, written, filling) { is_true_of(light, filling) }
    } by {
      promises_are_drawn_truly(board, found.options, step.promises, light, filling)
    }
  }

  needs = light.clues.map(clue => {
    numbers = step.promises.filter(promise => promise.clue == clue).map(promise => promise.number)
    "{name_of(light, clue)} needs {some_of(numbers)}"
  })

  names = listed(light.clues.map(clue => name_of(light, clue)), "and")
  reasons = "{listed(needs, "and")}. {crosses_note(board, light)}{argument(kind, step)}"
  Explanation {
    title: kind.technique.title,
    nudge: "Look at {names}. Where can each promised number still go?",
    answer: [reasons[..1].upper_ascii() + reasons[1..], conclusion(found.findings)],
    light,
  }
}

fn name_of(light: Spotlight, clue: Int) -> Text {
  if light.letter_of(clue) is some(letter) { "clue {letter}" } else { "the lit clue" }
}

fn promise_spotlight(
  board: Board,
  written: Written,
  promises: [Promise],
  findings: [Finding],
) -> Spotlight {
  claim result.cells == findings.map(finding => finding.cell)
  claim draws_promises(result, board, promises)

  var light = Spotlight { cells: findings.map(finding => finding.cell) }
  for promise in promises {
    light.clues.push_unique(promise.clue)
    light.groups.push(Group { number: promise.number, cells: promise.homes })
    for cell in board.clues[promise.clue].area {
      if written[cell] is none and not promise.homes.has(cell) {
        light.crosses.push_unique(Strike { cell, number: promise.number })
      }
    }
  }

  light.is_lettered = light.clues.size > 1
  light
}

// Whether its threads are the promises, and each cross is in a promise's area but not its homes.
spec fn draws_promises(light: Spotlight, board: Board, promises: [Promise]) -> Bool {
  light.groups == promises.map(promise => Group { number: promise.number, cells: promise.homes })
    and every cross in light.crosses {
      any promise in promises {
        promise.number == cross.number
          and not promise.homes.has(cross.cell)
          and board.clues.get(promise.clue) is some(clue)
          and clue.area.has(cross.cell)
      }
    }
}

proof fn promises_are_drawn_truly(
  board: Board,
  options: Options,
  promises: [Promise],
  light: Spotlight,
  filling: [Number],
) {
  require board.is_solved_by(filling), admits(options, filling)
  require every promise in promises { promise.is_made(board, options) }
  require draws_promises(light, board, promises)
  claim is_true_of(light, filling)

  prove every at, promise in promises { is_kept_by(light.groups[at], filling) } by {
    promises_are_kept(board, options, promise, filling)
  }
}

fn crosses_note(board: Board, light: Spotlight) -> Str {
  forbidden = light.crosses.count(cross => board.is_forbidden(cross.cell, cross.number))
  if light.crosses.is_empty() { return "" }
  if forbidden == light.crosses.size {
    return "What’s crossed out is forbidden by a circled clue. "
  }

  if forbidden == 0 {
    return "What’s crossed out was ruled out by an earlier step. "
  }

  "What’s crossed out is forbidden by a circled clue, or was ruled out by an earlier step. "
}

fn argument(kind: StepKind, step: Step) -> Text {
  crowd = "That’s {step.promises.size} promises in {step.room.size} cells"
  match kind {
    :only_home => "The {step.promises[0].number} has just one home left."
    :tight_fit | :crossed_pair => "{crowd}, which leaves no room for anything else."
    :squeeze => "{crowd}, and no cell can keep two. Each cell has to keep one that runs through it."
    :shared_home => "{crowd}, and a cell can only keep two where threads of one number meet. Any other number in an outlined cell would leave too few cells for them."
  }
}

fn conclusion(findings: [Finding]) -> Text { "So {what_must_be(findings)}." }

pub fn what_must_be(findings: [Finding]) -> Text {
  choices = findings.map(finding => listed(finding.numbers.list().map(number => "{number}"), "or"))
  if choices is [only] { return "the outlined cell must be {only}" }
  if choices.all(choice => choice == choices[0]) {
    return "each outlined cell must be {choices[0]}"
  }

  "in reading order, the outlined cells must be {choices.join("; ")}"
}
