// The list of every batch, and each one's report.
import browser
import fields
import icons { Icon }
import locale
import time { Date }
import extra/data_table
import ../../src/batches { Batch }
import ./figures { Answer }
import ./layout { Shell }
import ./report { Report }
import ./spreadsheet

pub data BatchRow {
  number: Int,
  released_on: Date,
  replies: Int,
  top_reason: Text,
  would_return: Int,
}

pub BatchRow is fields.Fields

fn BatchRow.new(batch: Batch) -> BatchRow {
  Batch { number, released_on, totals, parts: _ } = batch
  BatchRow {
    number,
    released_on,
    replies: totals.replies,
    top_reason: figures.top_reason(totals),
    would_return: Answer.would_return(:yes).share_in(totals).percent(),
  }
}

view BatchList() at "/batches" in Shell {
  live released = await Server.batches.released()
  live rows = @released.map(batch => BatchRow(batch))
  live columns = [
    data_table.column("number", "Batch", width: 100),
    data_table.column("released_on", "Released"),
    data_table.column("top_reason", "Top reason"),
    data_table.column("replies", "Replies"),
    data_table.column("would_return", "Would return"),
  ]
  live table = data_table.table(@rows, row => "{row.number}", @columns, default_sort: "-number")

  fn download() {
    Files.download(File([spreadsheet.of_batches(@released)], "exit-batches.csv"))
  }

  fn download_parts() {
    Files.download(File([spreadsheet.of_parts(@released)], "exit-departments.csv"))
  }

  <title>"Batches"</title>
  <main class="flow">
    <header>
      <hgroup>
        <h1>"Batches"</h1>
        <p>
          "{@rows.sum(row => row.replies).with_noun("reply", "replies")} in {@rows.size.with_noun("batch", "batches")}"
        </p>
      </hgroup>
      <button disabled={@rows.is_empty()} on.click={download()}>
        <Icon name={icons.download}/>"Download totals"
      </button>
      <button disabled={@rows.is_empty()} on.click={download_parts()}>
        <Icon name={icons.download}/>"Download by department"
      </button>
    </header>
    <data_table.Table table={@table} label="Batches" empty="No batch has been released yet.">
      view cell(row, field) {
        match field {
          "number" => <a class="row-link" href="/batches/{row.number}">"Batch {row.number}"</a>
          "released_on" => "{locale.date(row.released_on)}"
          "would_return" => "{row.would_return}%"
          else => "{@table.cell_text(row, field)}"
        }
      }
    </data_table.Table>
    <data_table.Footer table={@table}/>
  </main>
}

view BatchScreen(number: Int) at "/batches/{number}" in Shell {
  live released = await Server.batches.released()

  <title>"Batch {number}"</title>
  <main class="flow">
    if @released.first_where(it => it.number == number) is some(batch) {
      <header>
        <hgroup>
          <h1>"Batch {number}"</h1>
          <p>"Released on {locale.date(batch.released_on, :long)}"</p>
        </hgroup>
        if number > 1 {
          <a class="button" href="/batches/{number - 1}">
            <Icon name={icons.chevron_left}/>"Earlier"
          </a>
        }
        if number < @released.size {
          <a class="button" href="/batches/{number + 1}">
            "Later" <Icon name={icons.chevron_right}/>
          </a>
        }
      </header>
      <Report batch={batch} released={@released}/>
    } else {
      <h1>"Batch {number} hasn't been released"</h1>
      <a href="/batches">"See those that have"</a>
    }
  </main>
}
