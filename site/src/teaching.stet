// The words that teach: a caption over the board, and the list of a grade's techniques.
import ./game
import ./grades { Grade, Technique }

pub view Caption() {
  <p class="caption">
    if game.level.seed is none {
      {introduction(game.level.grade)}
    } else {
      "Fill every cell with a number from 0 to {game.board.number_count - 1}. Numbers may repeat. Press a clue to read it."
    }
  </p>
}

table introduction(grade: Grade) -> Str {
  :sprout => "Fill every cell with a number from 0 to 3. A clue of 2 promises a 0 and a 1 in its line or ring, forbids a 2, and says nothing about a 3. Numbers may repeat."
  :leaf   => "No cell is certain yet. But when two promised numbers have the same two homes, they fill them both. Note that with the Pencil, and see what it pushes out."
  :bud    => "Promises from different clues compete too. Where a line crosses a ring, each may need one of the same two cells. Draw each promise as a Group to see it."
  :bloom  => "Promises can press on each other all the way round a loop. Count the threads, and count the cells that they run through. If they’re equal, there’s no room to spare."
  :honey  => "One cell can keep two clues’ promises, if they’re for the same number. When cells run short, it has no choice."
}

pub view TechniqueList() {
  live grade = game.level.grade

  <section aria-label="Techniques">
    <h2 class="label">"Every {@grade.title} puzzle can be finished with"</h2>
    for technique in @grade.techniques() {
      <details name="techniques">
        <summary>
          <span>{technique.title}</span>
          if technique == @grade.teaches and @grade.easier() is not none { <small>"New"</small> }
        </summary>
        <p>{description(technique)}</p>
      </details>
    }
  </section>
}

table description(technique: Technique) -> Str {
  :last_number  => "The clues that watch a cell forbid all its numbers but one, so it takes that one."
  :only_home    => "A clue promises a number, and just one of its cells can still take it."
  :tight_fit    => "Some of one clue’s promised numbers have only as many homes as there are numbers. Those cells can hold nothing else."
  :crossed_pair => "Two clues need different numbers in the same two cells. Those cells can hold nothing else."
  :squeeze      => "Three or four promises from several clues have only that many homes, and no cell can keep two. Each cell has to keep one that runs through it."
  :shared_home  => "Three or four promises are crowded together, and two of them want the same number in one cell. If that cell kept none of them, the other cells would be too few."
}
