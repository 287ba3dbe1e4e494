import test_tabs { BrowserTab, css, open_tab }
import ./generator { grow }
import ./geometry { Point, polar }
import ./grades { Grade }
import ./helpers { cell, clue, figures, position }

with test_tabs

// The cells whose tiles are drawn at a wanted offset from the clue's badge.
fn cells_from(tab: BrowserTab, index: Int, is_wanted: fn(Point) -> Bool) -> List<Int> {
  badge = position(tab, clue(index))
  List
    .filled_by(tab.count(css(".tile")), at => at)
    .filter(at => is_wanted(position(tab, cell(at)) - badge))
}

test "every clue points at just the cells of its area, and its band covers just those" {
  set_time_limit(120s)
  grade = each(Grade.sprout, Grade.bud, Grade.honey)  // One of each size.
  tab = open_tab("/?grade={grade.name}&seed=1")
  for index, shown in grow(grade, 1).board.clues {
    tab.click(clue(index))
    band = figures(tab, css(".band"), "d")
    start = Point { x: band[0], y: band[1] }
    expect start == position(tab, clue(index))
    if shown.watch == :ring {
      radius = band[4]
      expect cells_from(tab, index, offset => (offset.length() - radius).abs() < 1.0) == shown.area
    } else {
      turn = figures(tab, css("#clue-{index} .body"), "transform")[0].to_int_clamped(0, 360)
      expect cells_from(
        tab,
        index,
        offset => (offset - polar(offset.length(), turn)).length() < 1.0,
      ) == shown.area
      span = Point { x: band[2], y: band[3] } - start
      expect cells_from(tab, index, offset => is_along(offset, span)) == shown.area
    }
  }
}

fn is_along(offset: Point, span: Point) -> Bool {
  offset.length() + (span - offset).length() < span.length() + 1.0
}
