#!/usr/bin/env python3
"""Times Combine, Hint and the Pencil on the built site, in Chromium, on a Honey puzzle.

A page test can't, since its clock is simulated. Seeds may be given as arguments.
"""
import signal, sys

sys.dont_write_bytecode = True
from chromium import open_site

LIMIT_MS = 1000
SEEDS = sys.argv[1:] or ["2"]

# Marks every promise, and plays to the end by Combine, or by a hint when it finds nothing. Then it
# starts over, and pencils the cells down to their answers, which makes the groups small, and
# leaves many marks for a hint to account for.
PLAY = """(async () => {
  const all = selector => [...document.querySelectorAll(selector)];
  const drawn = () => new Promise(done => requestAnimationFrame(() => setTimeout(done)));
  const button = label => all("button").find(it => it.textContent.trim() == label);
  const press = async label => { button(label).click(); await drawn(); };
  const pick = async spot => {
    spot.dispatchEvent(new PointerEvent("pointerdown", { bubbles: true }));
    await drawn();
  };

  const mark_every_promise = async () => {
    for (const clue of all(".clue")) {
      await pick(clue);
      for (let number = 0; number < 6; number++) {
        const mark = button(`Mark the ${number}`);
        if (mark && !mark.closest(".drawn")) await press(`Mark the ${number}`);
        if (clue.ariaSelected != "true") await pick(clue);
      }
    }
  };

  const titles = new Set();
  const slowest = { Combine: 0, Hint: 0, Pencil: 0 };
  const time = async (name, label = name) => {
    const start = performance.now();
    await press(label);
    slowest[name] = Math.max(slowest[name], Math.round(performance.now() - start));
  };

  const combine = async () => {
    await time("Combine");
    titles.add(document.querySelector("#report h2").textContent);
  };

  while (!button("Hint")) await drawn();
  await mark_every_promise();
  const groups = all("[aria-label='Your groups'] li").length;
  while (!button("Hint").disabled) {
    await combine();
    if (!button("Fill it in")) { await time("Hint"); await press("Show me"); }
    await press("Fill it in");
  }

  const answers = all(".tile:not(.given)").map(tile => [tile, Number(tile.dataset.number)]);
  await press("Start over");
  await mark_every_promise();
  await press("Pencil");
  for (const toggled of [[0, 1, 2], [2], [1]]) {
    for (const [tile, answer] of answers) {
      await pick(tile);
      for (const above of toggled) await time("Pencil", `${(answer + above) % 6}`);
      await combine();
      await time("Hint");
    }
  }

  return { groups, slowest, titles: [...titles].sort() };
})()"""

signal.alarm(300 * len(SEEDS))  # Chromium ends when its pipe closes.
with open_site() as browser:
    for seed in SEEDS:
        window = browser.open(f"?grade=honey&seed={seed}")
        played = window.run(PLAY)
        window.close()
        print(f"Honey {seed}: {played['groups']} groups, slowest in ms {played['slowest']}")
        assert played["groups"] >= 20 and max(played["slowest"].values()) < LIMIT_MS, played

        # The promises and the marks are true, so they never clash.
        assert "Your groups clash" not in played["titles"], played
