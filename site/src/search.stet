// Looks for the easiest step that a grade allows, one kind at a time, for hints and the generator.
// Every seed's puzzle depends on the order that it tries them in. It only proposes, and its callers
// check. The other search, in crowds.stet, knows nothing of grades or techniques.
import ./board { Board }
import ./grades { Grade, StepKind, kind_of, max_crossed }
import ./numbers { max_numbers }
import ./options { Options }
import ./step { Promise, Step, Strike }

pub fn find_step(board: Board, options: Options, grade: Grade) -> Step? {
  promises = open_promises(board, options)
  for kind in StepKind.all {
    if not grade.lists(kind.technique) { continue }
    (fewest, most) = promise_counts(kind)
    for size in fewest..=most {
      var draft = Draft {}
      if draft.grow(promises, options, Pattern { kind, size }) is some(step) { return step }
    }
  }

  none
}

// The fewest and the most promises that such a step has.
table promise_counts(kind: StepKind) -> (Int, Int) {
  :only_home               => (1, 1)
  :tight_fit               => (2, max_numbers)
  :crossed_pair            => (2, 2)
  :squeeze or :shared_home => (3, max_crossed)
}

// The promises that aren't yet kept by a cell whose one option is their number.
pub fn open_promises(board: Board, options: Options) -> List<Promise> {
  var promises = List<Promise>()
  for index, clue in board.clues {
    for number in 0..clue.missing {
      if clue.area.any(cell => options[cell].is_only(number)) { continue }
      homes = clue.area.filter(cell => options[cell].has(number))
      promises.push(Promise { clue: index, number, homes })
    }
  }

  promises
}

// What's being looked for: `size` promises that have only as many cells between them.
data Pattern { kind: StepKind, size: Int }

// A step in the making: the promises chosen so far, by their positions, and all their homes.
data Draft { chosen: List<Int> = [], room: List<Int> = [] }

// Tries each way to add later promises to the draft, and leaves it as it was.
fn Draft.grow(edit self, promises: [Promise], options: Options, pattern: Pattern) -> Step? {
  if @chosen.size == pattern.size { return @step(promises, options, pattern.kind) }
  last = @chosen.last() else -1
  room_before = @room.size
  for next in last + 1..promises.size {
    promise = promises[next]

    // The promises are in the order of their clues, so there are no more from the same one.
    if pattern.kind == :tight_fit and last >= 0 and promise.clue != promises[last].clue { break }
    if promise.homes.size > pattern.size { continue }
    if room_before + promise.homes.count(cell => not @room.has(cell)) > pattern.size { continue }

    for cell in promise.homes { @room.push_unique(cell) }
    @chosen.push(next)
    found = @grow(promises, options, pattern)
    @chosen.pop()
    @room.truncate(room_before)
    if found is not none { return found }
  }

  none
}

// The step that this draft makes, if it's of the right kind and rules something out.
fn Draft.step(self, promises: [Promise], options: Options, kind: StepKind) -> Step? {
  var step = Step { promises: @chosen.map(at => promises[at]), room: @room.sorted(), strikes: [] }
  if kind_of(step) != some(kind) { return none }
  step.strikes = forced_strikes(step, options)
  if step.strikes.is_empty() { none } else { step }
}

// All that these promises rule out together.
pub fn step_of(promises: [Promise], options: Options) -> Step {
  var step = Step { promises, room: [], strikes: [] }
  for promise in promises {
    for cell in promise.homes { step.room.push_unique(cell) }
  }

  step.strikes = forced_strikes(step, options)
  step
}

fn forced_strikes(step: Step, options: Options) -> List<Strike> {
  step.room
    .flat_map(cell => options[cell].list().map(number => Strike { cell, number }))
    .filter(strike => strike.is_forced(step.promises, step.room))
}
