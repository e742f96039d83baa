// Writes tables as CSV, so that a spreadsheet shows each name as it was typed.
import csv
import time
import unicode

// A name is a job's or a station's, alone in its cell.
pub type Cell = name(Text) | plain(Text)

pub type Row = List<Cell>

// The tables come one below another, with an empty line between them.
pub fn to_csv(take tables: List<List<Row>>) -> Text {
  var written = List<Text>()
  for rows in take tables { written.push(write_table(rows)) }

  // Excel needs the byte-order mark to read UTF-8.
  "\u{feff}{written.join("\r\n")}"
}

fn write_table(take rows: List<Row>) -> Text {
  var writer = csv.Writer.for_people(',')
  var texts = List<Text>(), formats = List<csv.ColumnFormat>()
  for row in take rows {
    // A table may have 100,000 rows, so they share these lists.
    texts.clear()
    formats.clear()
    for cell in take row {
      formats.push(format_of(cell))
      match take cell {
        :name(text) | :plain(text) => texts.push(text)
      }
    }

    writer.write_row_with_nulls(texts, nulls: [], kinds: formats)
  }

  writer.take_text()
}

// This is the whole rule for which cells get a ' before them. The writer adds the mark, so that a
// name such as -1 May, which has two reasons for one, doesn't get two.
fn format_of(cell: Cell) -> csv.ColumnFormat {
  match cell {
    // Marked if it would run as a formula.
    :plain(_) => :general
    // Always marked, since it has a digit.
    :name(name) if is_like_a_date(name) => :codes
    // Marked if it would run, or be changed as a number, as 3-1 and 007 would.
    :name(_) => :words
  }
}

// Whether it has digits and letters, and every run of letters is a date's, as in SEP1 or 6 AM.
fn is_like_a_date(name: Str) -> Bool {
  if not name.bytes.any(byte => byte.is_digit()) { return false }
  runs = unicode.split_where(name, char => not unicode.is_letter(char))
  runs.all(run => run.is_empty() or is_date_word(run)) and runs.any(run => not run.is_empty())
}

fn is_date_word(word: Str) -> Bool {
  ["AM", "PM", "Sept"].any(known => word.equals_no_case_ascii(known))
    or time.month_names.any(
      month => word.equals_no_case_ascii(month) or word.equals_no_case_ascii(month[..3])
    )
}
