import time { Date }
import ../../src/batches { Part }

test "a department's name can't run as a formula, turn into a date or shift a row" {
  totals = Totals { replies: 5, reasons: Map(), returns: Map() }
  parts = ["=1+1", "3-4", "Études, R&D"].map(name => Part { department: 1, name, totals })
  sheet = of_parts([
    Batch { number: 1, released_on: Date { year: 2027, month: 3, day: 1 }, totals, parts },
  ])
  expect sheet.starts_with("\u{feff}Part,Batch,")
  expect sheet.lines()[1].contains("'=1+1") and sheet.lines()[2].starts_with(`"'3-4","1",`)
  expect sheet.lines()[3].starts_with(`"Études, R&D",1,`)
}
