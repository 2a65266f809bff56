// Splits a CSV file into rows. Each row is either passed on or reported, since a list that's made
// without one treatment looks just like a right one.
import csv
import unicode
import ./days
import ./folders { Columns, File, Files, Problem }
import ./line_breaks

// What's wrong with a row or a header.
pub data BadRow { message: Text }

// A file's first row, once it has been accepted.
pub type Header {
  pub readonly file: File,
  names: List<Text>,                 // Each heading, in the form that's matched with a column.
  pub readonly absent: List<Text>,   // The optional columns that it leaves out.
  pub readonly ignored: List<Text>,  // Its other headings as they're written, except blank ones.
}

pub type Row { pub readonly line: Int, header: read Header, cells: [Text] }
  where cells.size == header.names.size

// Returns none for a blank cell. An optional column that's left out is like one that's blank.
pub fn Row.cell(self, column: Str) -> Text? {
  if @header.absent.has(column) { return none }

  at = @header.names.find_where(name => name == column)
    else panic("the header has each of the file's other columns")
  text = unicode.trim(@cells[at])
  if text.is_empty() { none } else { text }
}

pub fn Row.is_filled_in(self, column: Str) -> Bool { @cell(column) is not none }

// Reads a folder's files one at a time, and keeps what it finds in those so far.
pub type Reader {
  files: read Files,
  pub readonly headers: List<Header> = [],
  pub readonly problems: List<Problem> = [],
}

pub fn Reader.new(files: Files) -> Reader { Reader { files } }

pub fn Reader.each_row(edit self, file: File, add: fn(Row) fails BadRow) {
  text = @files.text_of(file) else return
  var splitter = Splitter.new(file, text)

  // A wrong header or a misplaced quote ends the file. After any other wrong row, it goes on.
  {
    _ = splitter.next()
    header = splitter.header(@files.own_columns(file))
    while splitter.next() {
      if splitter.is_blank() { continue }  // Spreadsheets save such rows.

      add(splitter.row(header)) catch e { @problems.push(splitter.problem(e)) }
    }

    @headers.push(header)
  } catch e {
    @problems.push(splitter.problem(e))
  }
}

// Goes through one file's rows, of which the header is the first.
type Splitter { file: File, reader: csv.Reader, joins: Map<Int, Char> }

fn Splitter.new(file: File, text: Str) -> Splitter {
  // A named reader would refuse two columns with one name, even if neither is used.
  Splitter { file, reader: csv.reader(text, ','), joins: joining_breaks(text) }
}

// Moves to the next row, or returns false if there's none.
fn Splitter.next(edit self) -> Bool {
  @reader.next() catch e {
    // The reader is still at the start of the row, which may be far above where it went wrong.
    lead: Text = if e.line > @reader.line {
      "quotes make this row run on to line {e.line}, where "
    } else {
      ""
    }

    fail BadRow { message: "{lead}{e.kind.message()}" }
  }
}

fn Splitter.is_blank(self) -> Bool { @reader.row.all(cell => cell.is_blank()) }

fn Splitter.problem(self, wrong: BadRow) -> Problem {
  Problem { file: @file, line: @reader.line, message: wrong.message }
}

// A header has each of the file's own columns once, unless it's optional and left out.
fn Splitter.header(self, own: Columns) -> Header {
  @refuse_hidden_rows()

  // Every row has a date, and one that's appended to a header with no line break is more headings.
  if @reader.row.first_where(heading => days.has_date(heading)) is some(heading) {
    fail BadRow {
      message: "the heading \"{heading}\" has a date in it, "
        + "so a row may have been joined to the header",
    }
  }

  names = @reader.row.map(name => unicode.name_key(name))
  for column in own.needed + own.optional {
    found = names.count(name => name == column)
    if found > 1 { fail BadRow { message: "two columns are named `{column}`" } }
    if found == 0 and own.needed.has(column) {
      fail BadRow {
        message: "there's no `{column}` column. The first row needs {own.needed.join(",")}",
      }
    }
  }

  absent = own.optional.filter(column => not names.has(column))
  ignored = @reader.row
    .map(heading => unicode.trim(heading))
    .filter(heading => not heading.is_empty() and not own.has(unicode.name_key(heading)))
  Header {
    file: @file,
    names,
    absent: absent.map(column => copy column),
    ignored: ignored.map(heading => copy heading),
  }
}

fn Splitter.row(self, header: Header) -> Row {
  @refuse_hidden_rows()
  if @reader.row.size != header.names.size {
    cells = @reader.row.size.with_noun("cell", "cells")
    fail BadRow { message: "this row has {cells}, but the first row has {header.names.size}" }
  }

  Row { line: @reader.line, header, cells: @reader.row }
}

// A row that's valid CSV may still have swallowed the rows below it, and so may a header.
fn Splitter.refuse_hidden_rows(self) {
  if @joins.get(@reader.line) is some(c) { fail BadRow { message: line_breaks.complaint(c) } }

  refuse_runaway_quotes(@reader)
}

// Two stray quotes in one column, such as ditto marks, are valid CSV, and all that's between them
// is one cell. The rows in it may be mistyped or short, so all that they're sure to leave there is
// a line break and a comma.
fn refuse_runaway_quotes(reader: csv.Reader) {
  at = reader.row.find_where(text => text.has(',') and text.chars.any(c => line_breaks.is_break(c)))
    else return

  // Lines are numbered by their LFs, so with any other break the two quotes share a number.
  opens = reader.line + reader.row[..at].sum(text => text.count("\n"))
  closes = opens + reader.row[at].count("\n")
  start: Text = if opens > reader.line { "line {opens}" } else { "this line" }
  reach: Text = if closes > opens { "to line {closes}" } else { "into the lines below" }
  fail BadRow {
    message: "a double quote on {start} runs on {reach}, and may hide a row. "
      + "If it's a note, take out its commas or its line breaks",
  }
}

// Outside quotes, the reader refuses a CR alone, but takes a Unicode line break for part of a cell.
// If a comma follows, that may have joined two rows, or a whole file to its header. Returns such a
// break for each row that has one, by the line on which the row starts.
fn joining_breaks(text: Str) -> Map<Int, Char> {
  var by_line = Map<Int, Char>()
  if text.is_ascii() { return by_line }  // Most files are, and that's much quicker to find out.

  var line = 1, row_line = 1, is_quoted = false, last_break: Char? = none
  for c in text.chars {
    if c == '\n' { line += 1 }
    if c == '"' { is_quoted = not is_quoted }
    if is_quoted { continue }

    if c == '\n' {
      row_line = line
      last_break = none
    } else if line_breaks.is_unicode_break(c) {
      last_break = c
    } else if c == ',' and last_break is some(found) {
      by_line[row_line] = found
    }
  }

  by_line
}
