// Puts what Combine found into words, and says what the board should outline for it.
import ./crowds { Combination, Crowd }
import ./explanation { what_must_be }
import ./spotlight { Spotlight }
import ./wording { some_of }

pub data Report { title: Text, paragraphs: List<Text>, light: Spotlight = Spotlight {} }

pub fn report_on(combination: Combination) -> Report {
  match combination {
    :clash(crowd) => Report {
      title: "Your groups clash",
      paragraphs: [clash_reason(crowd), "So something you’ve entered is wrong."],
      light: Spotlight {
        cells: if crowd.cells.is_empty() { crowd.groups()[0].cells } else { crowd.cells },
      },
    }
    :fit(crowd, findings) => Report {
      title: "Your groups fit",
      paragraphs: [fit_reason(crowd), "If your marks are right, {what_must_be(findings)}."],
      light: Spotlight { cells: findings.map(finding => finding.cell) },
    }
    :nothing_new => Report {
      title: "Nothing new",
      paragraphs: ["Combine finds nothing new in your groups."],
    }
  }
}

fn clash_reason(crowd: Crowd) -> Text {
  if crowd.cells.is_empty() {
    return "{tally(crowd)}, since none of the outlined cells is open to it."
  }

  "{tally(crowd)}, and no cell can keep two."
}

fn fit_reason(crowd: Crowd) -> Text {
  if crowd.groups().size == 1 { return "{tally(crowd)}, since no other is open to it." }
  if crowd.shared.is_empty() {
    return "{tally(crowd)}, and no cell can keep two. Each cell has to keep one that runs through it."
  }

  "{tally(crowd)}, and only the outlined cell can keep two. Any other number there would leave too few cells for them."
}

fn tally(crowd: Crowd) -> Text {
  needs = crowd.groups().map(group => group.number)
  "You need {some_of(needs)}. That’s {needs.size.with_noun("group")} in {crowd.cells.size.with_noun("cell")}"
}
