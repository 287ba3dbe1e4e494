// A small board for each grade, which begins with a technique that's new in that grade.
import ./board { Board }
import ./grades { Grade }
import ./puzzle { Puzzle }
import ./sketch { board_from }

pub fn lesson(grade: Grade) -> Puzzle {
  claim result.grade == grade

  Puzzle.of(lesson_board(grade), grade) else panic("this lesson can't be finished")
}

fn lesson_board(grade: Grade) -> Board {
  sketch = match grade {
    :sprout => """
                    3/
          1>  .   .
        2>  .   2o  .   1/
      3>  .   .   .   .
            .   .   .
                  3^  3^
      """
    :leaf => """
              2/  3/
            .   .   1/
      3>  .   .   .
        .   .   3o  .
          .   .   2   3^
                3^  3^
      """
    :bud => """
                    3/
          2>  .   .
        2>  .   3o  .   0/
      3>  .   .   .   2
            .   .   .   3^
              1^  3^  3^
      """
    :bloom => """
              3/  3/
        2>  .   .   0/
          .   .   .   2/
        .   .   3o  .
      3>  .   .   .
            1^  3^  2^
      """
    :honey => """
                2/  3/
          1>  .   .   0/
        3>  .   .   .   0/
      3>  .   .   3o  .
            .   .   .
                  3^
      """
  }

  board_from(4, sketch)
}
