// The totals as a CSV file, with a row for each batch.
import csv
import ../../share/questions { Reason, WouldReturn }
import ../../src/batches { Batch }

pub fn of_batches(released: [Batch]) -> Text {
  var sheet = csv.Writer.for_people(',')
  sheet.write_row(headings())
  for batch in released { sheet.write_row(cells(batch)) }
  sheet.take_text()
}

fn headings() -> List<Text> {
  about: List<Text> = ["Batch", "Released", "Replies"]
  about
    + Reason.all.map(reason => "{reason.label}")
    + WouldReturn.all.map(answer => "Would return: {answer.label}")
}

fn cells(batch: Batch) -> List<Text> {
  Batch { number, released_on, totals, parts: _ } = batch
  about: List<Text> = ["{number}", "{released_on}", "{totals.replies}"]
  about
    + Reason.all.map(reason => "{totals.chose(reason)}")
    + WouldReturn.all.map(answer => "{totals.said(answer)}")
}
