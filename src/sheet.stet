// Reads the crew's CSV files, and words what's wrong with them.
import csv

// Something in the park's files that the crew has to mend before there can be a schedule.
pub data Problem { file: Text, line: Int? = none, message: Text }

pub fn Problem.describe(self) -> Text {
  if @line is some(line) { "{@file}, line {line}: {@message}" } else { "{@file}: {@message}" }
}

pub data Row<T> { line: Int, value: T }

// Returns each row below the header. Every column has to be there, even if its cells may be blank,
// so that a misspelled heading is noticed.
pub fn rows<T: csv.Csv + Owned>(file: Str, text: Str) -> List<Row<T>> {
  decode_rows<T>(file, text) catch e {
    fail match e {
      Problem(problem) => problem
      csv.ParseError(cause) => Problem { file, line: cause.line, message: "{cause.kind.message()}" }
      csv.RecordError(cause) => {
        hint = if cause.hint.is_empty() { "" } else { " ({cause.hint})" }
        Problem { file, line: cause.line, message: "{cause.column} {cause.message}{hint}".trim() }
      }
    }
  }
}

fn decode_rows<T: csv.Csv + Owned>(file: Str, text: Str) -> List<Row<T>> {
  var reader = csv.named_reader(text, ',')
  reader.rename_columns(name => name.trim().lower_ascii())
  for column in csv.column_names<T>() {
    if not reader.names.has(column) { fail Problem { file, message: "there's no column {column}" } }
  }

  var found = List<Row<T>>()
  while reader.next() {
    if reader.row.all(cell => cell.is_blank()) { continue }
    value = reader.decode<T>(csv.RecordOptions { trim_cells: true })
    found.push(Row { line: reader.line, value })
  }

  found
}
