// The sentences that explain clues and troubles.
import ./board { Board, Clue }
import ./numbers { Number }
import ./sheet { Written }
import ./trouble { Trouble }

// Joins words as in "0, 1 and 2".
pub fn listed(words: [Text], joiner: Str) -> Text {
  last = words.last() else return ""
  if words.size == 1 { last } else { "{words[..words.size - 1].join(", ")} {joiner} {last}" }
}

pub fn some_of(numbers: [Number]) -> Text { listed(numbers.map(number => "a {number}"), "and") }

pub fn area_word(clue: Clue) -> Str {
  if clue.watch == :ring { "ring" } else { "line" }
}

pub fn explain_clue(board: Board, clue: Clue) -> Text {
  area = area_word(clue)
  if clue.missing >= board.number_count {
    return "Its {area} has every number from 0 to {clue.missing - 1}."
  }

  meaning = if clue.missing == 0 {
    "Its {area} has no 0."
  } else {
    "Its {area} has {some_of(clue.promised())}, and no {clue.missing}."
  }

  has_larger = clue.missing + 1 < board.number_count
  if has_larger { "{meaning} It says nothing about larger numbers." } else { meaning }
}

pub fn trouble_title(board: Board, trouble: Trouble) -> Text {
  if board.clues[trouble.clue].forbids(trouble.number) {
    "A forbidden {trouble.number}"
  } else {
    "No home for a {trouble.number}"
  }
}

pub fn explain_trouble(board: Board, written: Written, trouble: Trouble) -> Text {
  clue = board.clues[trouble.clue]
  area = area_word(clue)
  if clue.forbids(trouble.number) {
    return "The red {clue.missing} says that its {area} has no {clue.missing}."
  }

  reason = if trouble.cells.any(cell => written[cell] is none) {
    "each of its cells is either filled, or barred to a {trouble.number} by another clue"
  } else {
    "all its cells are filled with other numbers"
  }

  "The red {clue.missing} promises a {trouble.number} in its {area}, but {reason}."
}
