// The list of the player's groups, and the buttons that draw a clue's promises as groups.
import icons { Icon }
import ./advice
import ./board { Clue }
import ./controls
import ./game
import ./sheet { Group }
import ./trouble { Fate, fate_of }

pub view GroupList() {
  if game.sheet.groups.is_empty() { return }
  <section aria-label="Your groups">
    <header>
      <h2 class="label">"Your groups"</h2>
      <button class="small" on.click={advice.combine()}><Icon name={icons.merge}/>"Combine"</button>
    </header>
    <ul tabindex="-1">
      for group in game.sheet.groups key (group.number, group.cells) { <GroupChip group={group}/> }
    </ul>
  </section>
}

view GroupChip(group: Group) {
  live fate = fate_of(game.board, game.written, group.cells, group.number)
  live words = "{group.number} {standing(group, @fate)}"

  // A chip that's removed doesn't hear the pointer or the focus leave.
  task forget_once_gone {
    on_exit(() => controls.forget_chip(group))
    await sleep(forever)
  }

  <li
    class="chip"
    class.kept={@fate is :kept}
    class.broken={@fate is :homeless}
    data-number={group.number}
    on.pointerenter={controls.point_at_chip(group)}
    on.pointerleave={controls.point_at_chip(none)}
    on.focusin={controls.focus_chip(group)}
    on.focusout={controls.focus_chip(none)}
  >
    <button class="plain" data-tip="Select its cells" on.click={controls.select_group(group)}>
      <b>"{group.number}"</b>
      " {standing(group, @fate)}"
    </button>
    <button class="plain" aria-label="Remove {@words}" on.click={game.toggle_group(group)}>
      <Icon name={icons.x}/>
    </button>
  </li>
}

fn standing(group: Group, fate: Fate) -> Text {
  match fate {
    :kept => "is placed"
    :homeless => "has no home"
    :open(_) => match game.sheet.open_cells(game.board, group).size {
      0 => "is penciled out"
      count => "in {count.with_noun("cell")}"
    }
  }
}

// A button for each promise that the clue is still owed.
pub view PromiseButtons(clue: Clue) {
  <ul>
    for number in clue.promised() {
      :open(homes) = fate_of(game.board, game.written, clue.area, number) else continue
      <li
        class="chip"
        class.drawn={game.sheet.groups.has(Group { number, cells: homes })}
        data-number={number}
      >
        <button class="plain" on.click={controls.enter(number)}>
          "Mark the " <b>"{number}"</b>
        </button>
      </li>
    }
  </ul>
}
