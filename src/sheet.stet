// Reads a CSV file by its column names, and says on which line it's wrong.
import csv
import unicode
import zone { Zone }
import ./times

pub data Invalid { line: Int, message: Text }

pub type Row { reader: read csv.Reader }

pub fn Row.line(self) -> Int { @reader.line }

pub fn Row.invalid(self, message: Str) -> Invalid { Invalid { line: @line(), message } }

// Returns none if the cell is blank, or the file has no such column.
pub fn Row.optional(self, column: Str) -> Str? {
  cell = unicode.trim(try @reader.get(column))
  if cell.is_empty() { none } else { cell }
}

pub fn Row.required(self, column: Str) -> Str {
  @optional(column) else fail @invalid("{column} is blank")
}

pub fn Row.time(self, column: Str, local: Zone) -> Moment {
  text = @required(column)
  times.parse(text, local) catch e { fail @invalid("{column} \"{text}\" {e.message}") }
}

// The file must have these columns, and may have others. Rows with nothing in them are skipped.
pub fn each_row(text: Str, columns: [Str], handle: fn(Row) fails Invalid) {
  {
    var reader = csv.named_reader(text, ',')
    reader.rename_columns(name => name.trim().lower_ascii())
    for column in columns {
      if not reader.names.any(name => name == column) {
        fail Invalid { line: reader.line, message: "there's no column named {column}" }
      }
    }

    while reader.next() {
      if not reader.row.all(cell => cell.is_blank()) { handle(Row { reader }) }
    }
  } catch csv.ParseError(e) {
    fail Invalid { line: e.line, message: "{e.kind.message()}" }
  }
}
