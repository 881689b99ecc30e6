// The totals as CSV files, with a row for each batch or for each part.
import csv
import ../../share/questions { Reason, WouldReturn }
import ../../share/totals { Totals }
import ../../src/batches { Batch }

pub fn of_batches(released: [Batch]) -> Text {
  var sheet = csv.Writer.for_people(',')
  sheet.write_row(headings())
  for batch in released { sheet.write_row(cells(batch, batch.totals)) }
  sheet.take_text()
}

pub fn of_parts(released: [Batch]) -> Text {
  // So that a spreadsheet doesn't take a name such as 3-4 for a date.
  var sheet = csv.Writer.for_people(',', columns: [:words])
  sheet.write_row([Text("Part")] + headings())
  for batch in released {
    for part in batch.parts { sheet.write_row([part.name] + cells(batch, part.totals)) }
  }

  "\u{feff}{sheet.take_text()}"  // Without this mark, Excel garbles a name's accents.
}

fn headings() -> List<Text> {
  about: List<Text> = ["Batch", "Released", "Replies"]
  about
    + Reason.all.map(reason => "{reason.label}")
    + WouldReturn.all.map(answer => "Would return: {answer.label}")
}

fn cells(batch: Batch, totals: Totals) -> List<Text> {
  about: List<Text> = ["{batch.number}", "{batch.released_on}", "{totals.replies}"]
  about
    + Reason.all.map(reason => "{totals.chose(reason)}")
    + WouldReturn.all.map(answer => "{totals.said(answer)}")
}
