// The file as it was handed over. Its lines are kept, so that a finding can quote them.
import csv

pub data Source { name: Text, lines: List<Text>, separator: csv.Separator }

pub table Refusal | message: Str {
  empty           | "That file is empty."
  workbook        | "That looks like an Excel workbook or a zip file. Save the sheet of punches as CSV, and open that."
  not_text        | "That isn't a text export. Ask the factory for its punches as a CSV file."
}

pub fn from_text(name: Str, text: Str) -> Source {
  unified = text.replace("\r\r\n", "\n").replace("\r\n", "\n").replace("\r", "\n")
  Source {
    name,
    lines: unified.lines().map(line => "{line}"),
    separator: csv.guess_separator(unified),
  }
}

pub fn from_bytes(name: Str, bytes: [u8]) -> Source {
  is_zip = bytes.be32(0) == 0x504b_0304
  is_old_workbook = bytes.be32(0) == 0xd0cf_11e0
  if is_zip or is_old_workbook { fail Refusal.workbook }

  text = decode(bytes)
  if text.has(0) or text.starts_with("%PDF") { fail Refusal.not_text }
  source = from_text(name, text)
  if source.lines.all(line => line.is_blank()) { fail Refusal.empty }
  source
}

// Excel's "Unicode text" is UTF-16. An older code page is read as Latin-1, which gets every digit
// right, though a heading may look wrong.
fn decode(bytes: [u8]) -> Text {
  match bytes.be16(0) {
    some(0xfffe) => Text.from_utf16(bytes.chunks(2).list().filter_map(unit => unit.le16(0)))
    some(0xfeff) => Text.from_utf16(bytes.chunks(2).list().filter_map(unit => unit.be16(0)))
    else => if bytes.utf8() is some(text) { text } else { Text.from_latin1(bytes) }
  }
}

// Lines are numbered from 1.
pub fn Source.line(self, number: Int) -> Str { @lines[number - 1] }

// Each line is read alone, so a stray quote spoils only its own. That line gives none.
pub fn Source.cells(self, line: Str) -> List<Text>? {
  if not line.has('"') {
    return line.split(@separator).list().map(cell => "{cell.trim()}")
  }

  rows = csv.rows(line, @separator) catch _ { return none }
  (try rows.first()).map(cell => "{cell.trim()}")
}

// The columns' headings are on the last of the lines before the rows.
pub fn Source.headings(self, heading_lines: Size) -> List<Text> {
  if heading_lines == 0 { [] } else { @cells(@line(heading_lines)) else [] }
}
