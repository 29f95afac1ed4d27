// Line ends, byte order marks, and what a comment may hold.

import /mechanism
import ./drafts { Line }
import ./helpers { lines_in, mistakes_in, warnings_in, with_species }

const mark = "\u{feff}"
const mark_in_comment = "a line end may be missing before this byte order mark"
const cr_alone = "a line has to end in LF or CR LF, and not in CR alone"

test "blank lines and comments are kept, whatever editor saved them" {
  lines = lines_in(each("\n# å\nA -> B", "\n# å\nA -> B\n", "\u{feff}\r\n# å\r\nA -> B\r\n"))
  expect lines.size == 3
  expect lines[0].statement is :blank and lines[0].comment is none
  expect lines[1].statement is :blank and lines[1].comment == " å"
  expect lines_in("").is_empty()
}

test "a CR alone is refused" {
  (line, column) = each(("# old Mac\rA -> B", 10), ("O3 -> O\r+ O2", 8), ("O3 -> O + O2\r\r", 13))
  expect mistakes_in(with_species(line + each("\n", ""))) == ["2:{column}: {cr_alone}"]
}

test "a line is refused for its encoding, then a CR alone, then its grammar, then its comment" {
  start = with_species("O3 => O2 # a")
  expect mistakes_in(concat([start, "\r", [0xe9], "b\n"])) == ["2:14: this isn't UTF-8"]
  expect mistakes_in("{start}\rb\n") == ["2:13: {cr_alone}"]
  expect mistakes_in("{start}{each("\u{2028}", mark)}b\n") == ["2:4: expected `+` or `->`"]
}

test "a comment may have any character but a line break or a byte order mark" {
  var refused = List<Int>()
  for number in 0..=0x10ffff {
    character = Char.of(u32(number)) else continue
    if not mistakes_in("# a{character}b").is_empty() { refused.push(number) }
  }

  expect refused == [0xa, 0xb, 0xc, 0xd, 0x85, 0x2028, 0x2029, 0xfeff]
}

test "a reaction that an editor shows below a comment isn't taken for part of it" {
  expect mistakes_in("A -> B ; k = 1  # JPL\u{2028}B -> C ; k = 2")
    == ["1:22: a line has to end in LF or CR LF, and not in U+2028"]
}

test "a comment with a mark and a line break is refused for the first of them" {
  expect mistakes_in("# {mark}\u{c}{mark}") == ["1:3: {mark_in_comment}"]
  expect mistakes_in("# \u{c}{mark}")
    == ["1:3: a line has to end in LF or CR LF, and not in U+000C"]
}

test "files that were saved with byte order marks can be joined" {
  source = "{mark}species O, O2\n{mark}# The second file.\n{mark}\n{mark}O + X -> O2 ; k = 1\n"
  found = mechanism.read(source)
  expect found.reactions.map(one => (one.position.line, one.position.column)) == [(4, 1)]
  expect warnings_in(found) == ["4:5: X isn't declared, so its reactions are unchecked"]
  expect found == mechanism.read(source.replace(mark, ""))
}

test "a byte order mark that doesn't start its line is refused, even in a comment" {
  expect mistakes_in("species O, O2\nO + {mark}O -> O2 ; k = 1") == ["2:5: expected a species"]
  expect mistakes_in("A -> B\n {mark}B -> C") == ["2:2: expected a species"]
  expect mistakes_in("{mark}{mark}A -> B\n{mark}{mark}B -> C")
    == ["1:1: expected a species", "2:1: expected a species"]
  expect mistakes_in("\n{each("", mark)}#{mark}a") == ["2:2: {mark_in_comment}"]
}

test "a joined file's first reaction doesn't vanish into the comment before it" {
  first = with_species("O + O2 -> O3 ; k = 1 # JPL")
  second = "{mark}O3 + hv -> O + O2 ; j = 1\n"
  expect mistakes_in(first + second) == ["2:27: {mark_in_comment}"]

  found = mechanism.read("{first}\n{second}")
  expect found.reactions.map(one => one.balance) == [:balanced, :balanced]
  expect found.warnings.is_empty()
}

// Any line may be the first of a file. The last file may be empty, or have no line end.
test "joined files are read as if none had a byte order mark" (drafted: List<(Line, Bool)>) {
  last_file = each("", "# The end.", "NO -> O2")
  plain = drafts.text_of(drafted.map(((line, _)) => line))
  marked =
    drafted.map(((line, has_mark)) => "{if has_mark { "\u{feff}" } else { "" }}{line.text()}")
  expect mechanism.read("{marked.join("")}\u{feff}{last_file}") == mechanism.read(plain + last_file)
}

test "a file with a byte order mark loses no reaction, wherever the one before it ends" (
  last: Line,
) {
  text = last.text()
  for size in max(0, text.size - 60)..=text.size {
    found = mechanism.read(concat([text.bytes[..size], "\u{feff}J1: NO -> O2\n"])) catch _ {
      continue
    }

    expect found.reactions.any(one => one.label == "J1")
  }
}

const cut_line = "O3 + NO -> NO2 + O2 ; k = 1.8e-1"
const cut_short = "this line has no line end, so the text may be cut short"

test "a last line with no line end is read, and I'm told that the text may be cut short" {
  found = mechanism.read(with_species("{each("", mark)}{cut_line}{each("", "\r")}"))
  expect found.reactions.map(one => (one.balance, one.rate[0].value)) == [(:balanced, 0.18)]
  expect warnings_in(found) == ["2:33: {cut_short}"]
  expect mechanism.read(found.tidy).warnings.is_empty()
}

test "a last line that's empty or only blanks needs no line end" {
  ending = each("\n", "\r\n", "\n  ", "\n\r", "\n{mark}", "\n{mark} \t\r")
  expect mechanism.read(with_species(cut_line + ending)).warnings.is_empty()
}

test "a mark alone after the last LF isn't a line, but a blank or a CR is" {
  (last, tidied) = each((mark, ""), ("{mark} ", "\n"), ("\r", "\n"))
  found = mechanism.read(with_species(last))
  expect found.warnings.is_empty()
  expect found.tidy == with_species(tidied)
}

test "any other last line needs a line end, just after its last byte" {
  (last, column) = each(("# end", 6), ("# å \t", 7), ("species N2", 11), ("unwritten O2 \r", 14))
  expect warnings_in(mechanism.read(with_species("{cut_line}\n{last}")))
    == ["3:{column}: {cut_short}"]
}

expect warnings_in(mechanism.read("#")) == ["1:2: {cut_short}"]

test "a text that's cut inside a line is refused, or has a warning at the cut" (
  whole: Line,
  last: Line,
) {
  before = whole.text()
  text = last.text()
  for size in max(0, text.size - 60)..text.size {
    left = text.bytes[..size]
    found = mechanism.read(concat([before, left])) catch _ { continue }
    column = (left.strip_suffix("\r") else left).size + 1
    expect found.warnings
        .filter(one => one.kind == :missing_line_end)
        .map(one => (one.position.line, one.position.column))
      == if left.trim().is_empty() { [] } else { [(2, column)] }
  }
}
