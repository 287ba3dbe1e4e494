// What a hint or Combine concludes about a cell, and how that's put on a sheet.
import ./numbers { Number, NumberSet }
import ./sheet { Entry, Sheet, Written, is_ruled_out }

// All that a cell can still hold.
pub data Finding { cell: Int, numbers: NumberSet }

pub spec fn are_true_of(findings: [Finding], filling: [Number]) -> Bool {
  every finding in findings {
    filling.get(finding.cell) is some(number) and finding.numbers.has(number)
  }
}

// Whether they're about empty cells, in reading order, and the sheet doesn't show one of them yet.
pub spec fn are_news(findings: [Finding], written: Written, sheet: Sheet) -> Bool {
  written.size == sheet.entries.size
    and (every finding in findings {
      0 <= finding.cell < written.size and written[finding.cell] is none
    })
    and are_in_order(findings)
    and any finding in findings { not finding.is_shown(sheet) }
}

pub spec fn are_in_order(findings: [Finding]) -> Bool {
  every later, finding in findings {
    every earlier in findings[..later] { earlier.cell < finding.cell }
  }
}

// A cell that's down to one number needs it written, and any other needs pencil marks.
pub fn Finding.is_shown(self, sheet: Sheet) -> Bool {
  claim if result and @numbers.single() is none {
    every number: Number {
      @numbers.has(number) or is_ruled_out(sheet.entries[@cell], number)
    }
  }

  entry = sheet.entries[@cell]
  if @numbers.single() is some(number) { return entry.ink == some(number) }
  marks = entry.pencil.list()
  not marks.is_empty() and marks.all(mark => @numbers.has(mark))
}

// Whether the finding's cell went from `before` to having its number, or else its pencil marks.
pub spec fn is_filled_in(finding: Finding, asked_on: Sheet, before: Sheet, after: Sheet) -> Bool {
  asked = asked_on.entries.get(finding.cell) else return false
  was = before.entries.get(finding.cell) else return false
  entry = after.entries.get(finding.cell) else return false
  if finding.numbers.single() is some(number) { return entry == Entry { ..was, ink: number } }
  entry.ink == was.ink and every number: Number {
    entry.pencil.has(number) == (finding.numbers.has(number) and not is_ruled_out(asked, number))
  }
}

// Writes its number, or else pencils those of its numbers that the marks on `asked_on` allow.
pub fn Finding.show(self, asked_on: Sheet, edit sheet: Sheet) {
  edit entry = sheet.entries[@cell]
  if @numbers.single() is some(number) {
    entry.ink = number
  } else {
    entry.pencil = asked_on.entries[@cell].narrow(@numbers)
  }
}
