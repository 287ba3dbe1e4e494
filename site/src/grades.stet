// The techniques, and the grades that list them.
import ./step { Step }

// They're in order, from the easiest.
pub table Technique | title: Str {
  last_number       | "Last number"
  only_home         | "Only home"
  tight_fit         | "Tight fit"
  crossed_pair      | "Crossed pair"
  squeeze           | "Squeeze"
  shared_home       | "Shared home"
}

// Each grade adds one technique to those of the grades before it.
pub table Grade | title: Str | teaches: Technique | rows: Int | rings: Int | number_count: Int {
  sprout        | "Sprout"   | :only_home         | 5         | 2          | 4
  leaf          | "Leaf"     | :tight_fit         | 5         | 2          | 5
  bud           | "Bud"      | :crossed_pair      | 6         | 4          | 5
  bloom         | "Bloom"    | :squeeze           | 6         | 3          | 6
  honey         | "Honey"    | :shared_home       | 7         | 5          | 6
}

pub fn Grade.lists(self, technique: Technique) -> Bool { Int(technique) <= Int(@teaches) }

pub fn Grade.techniques(self) -> List<Technique> {
  claim every technique: Technique { result.has(technique) == @lists(technique) }

  Technique.all.filter(technique => @lists(technique))
}

pub fn Grade.easier(self) -> Grade? { Grade.all.get(Int(self) - 1) }
pub fn Grade.harder(self) -> Grade? { Grade.all.get(Int(self) + 1) }

// The most promises that a step may take from different clues.
pub const max_crossed = 4

// The techniques that take a step, from the easiest. A last number only reads the clues.
pub table StepKind | technique: Technique {
  only_home        | :only_home
  tight_fit        | :tight_fit
  crossed_pair     | :crossed_pair
  squeeze          | :squeeze
  shared_home      | :shared_home
}

// A step is named by its shape, so that a hard one can't be passed off as an easy one. It's none
// for a step that no grade lists.
pub fn kind_of(step: Step) -> StepKind? {
  first = try step.promises.first()
  count = step.promises.size
  if count == 1 { return :only_home }
  if step.promises.all(promise => promise.clue == first.clue) { return :tight_fit }
  if count > max_crossed { return none }
  if step.room.any(cell => step.is_shared(cell)) { return :shared_home }
  if count == 2 { :crossed_pair } else { :squeeze }
}

pub fn technique_of(step: Step) -> Technique? { kind_of(step)?.technique }

pub fn Grade.allows(self, step: Step) -> Bool {
  technique_of(step) is some(technique) and @lists(technique)
}
