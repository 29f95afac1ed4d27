// The rules for a text's bytes: its encoding, its line ends and its byte order marks.

import scan { ParseError }
import ./warning { Warning }

// Lines and columns count from 1, and a column counts bytes, as in Go's own tools.
pub data Position { line: Int, column: Int }

pub data RawText {
  // Each is without its line end, and the byte order mark that it may have begun with.
  lines: List<[u8]>,
  // Where the last line's end belongs, if that line has no LF and isn't blank.
  missing_end: Position?,
}

const byte_order_mark = "\u{feff}"

// A line ends at LF or CR LF, and the last needn't have an end. One byte order mark at its start
// isn't part of it.
spec fn lines_of(source: [u8]) -> [[u8]] {
  parts = source.parts('\n').map(part => part.strip_prefix([0xef, 0xbb, 0xbf]) else part)
  ended = if parts[parts.size - 1].is_empty() { parts[..parts.size - 1] } else { parts }
  ended.map(part => if part.last() == '\r' { part[..part.size - 1] } else { part })
}

pub spec fn has_line_end(source: [u8], number: Int) -> Bool { number < source.parts('\n').size }

pub spec fn stops_inside(source: [u8], number: Int) -> Bool {
  parts = source.parts('\n')
  last = parts[parts.size - 1]
  number == parts.size
    and (last.strip_prefix([0xef, 0xbb, 0xbf]) else last).any(byte => not byte.is_space())
}

pub fn split(source: [u8]) -> RawText {
  claim result.lines == lines_of(source)
  claim every number: Int {
    (result.missing_end is some(end) and end.line == number) == stops_inside(source, number)
  }

  claim every at, line in result.lines {
    if line.any(byte => not byte.is_space()) {
      has_line_end(source, at + 1) or stops_inside(source, at + 1)
    }
  }

  // Any line may have been the first of a file, before several were joined.
  var parts = source.split('\n').list().map(part => part.strip_prefix(byte_order_mark) else part)
  lacks_end = parts[parts.size - 1].any(byte => not byte.is_space())
  if parts.last() is some([]) { _ = parts.pop() }

  lines = parts.map(part => part.strip_suffix("\r") else part)
  if not lacks_end { return RawText { lines, missing_end: none } }

  missing_end = Position { line: lines.size, column: lines[lines.size - 1].size + 1 }
  RawText { lines, missing_end }
}

pub fn warnings_about(text: RawText) -> List<Warning> {
  position = text.missing_end else return []
  message = "this line has no line end, so the text may be cut short"
  [Warning { position, kind: :missing_line_end, message }]
}

// Returns a line as text, unless it isn't UTF-8 or has a CR that isn't part of its end.
pub fn decode(line: [u8]) -> Str fails ParseError {
  claim if succeeds { result.bytes == line and not result.has('\r') }

  text = line.utf8() else {
    var offset = 0
    while line.decode_char(offset) is some((_, size)) { offset += size }
    fail error_at(offset, "this isn't UTF-8")
  }

  // The parser would take this for a blank, and run two lines together.
  if text.find('\r') is some(offset) { fail wrong_line_end(offset, "CR alone") }
  text
}

// Apart from LF, these are all the characters after which Unicode requires a new line (UAX #14).
spec fn has_line_break(text: Str) -> Bool {
  any end in ["\u{b}", "\u{c}", "\r", "\u{85}", "\u{2028}", "\u{2029}"] { text.contains(end) }
}

// No comment may hide what an editor shows as the next line, or what a byte order mark shows to be
// the next file.
pub spec fn hides_nothing(comment: Str) -> Bool {
  not has_line_break(comment) and not comment.contains("\u{feff}")
}

// `comment` is part of a decoded line, in which it begins at the offset `start`.
pub fn check_comment(comment: Str, start: Size) fails ParseError {
  proved require not comment.has('\r')
  claim if succeeds { hides_nothing(comment) }

  (words, next_file) = comment.cut_text(byte_order_mark)
  if first_break_in(words) is some((offset, line_break)) {
    fail wrong_line_end(start + offset, line_break.spelling)
  }

  if next_file is not none {
    fail error_at(start + words.size, "a line end may be missing before this byte order mark")
  }
}

// The line breaks that a comment is searched for. CR has no row, since `decode` has already refused
// it anywhere in the line.
table LineBreak       | text: Str  | spelling: Str {
  vertical_tab        | "\u{b}"    | "U+000B"
  form_feed           | "\u{c}"    | "U+000C"
  next_line           | "\u{85}"   | "U+0085"
  line_separator      | "\u{2028}" | "U+2028"
  paragraph_separator | "\u{2029}" | "U+2029"
}

fn first_break_in(text: Str) -> (Size, LineBreak)? {
  proved require not text.has('\r')
  claim (result is not none) == has_line_break(text)

  LineBreak.all
    .filter_map(one => (try text.bytes.find_bytes(one.text), one))
    .min_by(found => found.0)
}

fn wrong_line_end(offset: Size, spelling: Str) -> ParseError {
  error_at(offset, "a line has to end in LF or CR LF, and not in {spelling}")
}

// Each line is read on its own, so an error is always on the first.
fn error_at(offset: Size, message: Str) -> ParseError {
  ParseError { message, offset, line: 1, column: offset + 1 }
}
