// The ways to choose a puzzle: by grade, and by seed.
import icons { Icon }
import router
import ./game
import ./generator { Seed, max_seed }
import ./grades { Grade }
import ./level { Level, course }
import ./progress

pub view GradeLinks() {
  <nav class="grades" aria-label="Grades">
    for grade in Grade.all {
      <a
        href={progress.next_in(grade).address()}
        aria-current={if grade == game.level.grade { "true" }}
      >
        {grade.title}
      </a>
    }
  </nav>
}

pub view SeedLinks() {
  <nav class="seeds" aria-label="Seeds">
    for index, level in course(game.level.grade) key index {
      <a
        href={level.address()}
        class.solved={progress.is_solved(level)}
        aria-label={
          if progress.is_solved(level) { "{level.title()}, solved" } else { level.title() }
        }
        aria-current={if level == game.level { "page" }}
      >
        if level.seed is some(seed) { "{seed}" } else { "Lesson" }
      </a>
    }
    <SeedField key={game.level.title()}/>
    <button
      class="ghost icon"
      aria-label="Random seed"
      on.click={open_seed(1 + Random.below(max_seed))}
    >
      <Icon name={icons.dices}/>
    </button>
  </nav>
}

// It shows the seed that's being played, unless one of the links does.
view SeedField() {
  var seed: Seed? = if course(game.level.grade).has(game.level) { none } else { game.level.seed }

  <form on.submit={if @seed is some(seed) { open_seed(seed) }}>
    <input
      aria-label="Seed"
      placeholder="Seed"
      inputmode="numeric"
      enterkeyhint="go"
      required
      value={edit @seed}
    />
  </form>
}

fn open_seed(seed: Seed) {
  router.push(Level { grade: game.level.grade, seed }.address())
}
