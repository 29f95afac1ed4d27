// Builds the texts of examples, and writes out what was read from them for tests to compare.

import /mechanism { Mechanism }
import /src/raw_text { Position }
import /src/side { Side }
import /src/syntax { Line }

// What follows the declarations begins on line 2.
pub fn with_species(rest: Str) -> Text {
  "species O, O2, O3, OH, HO2, H2O, CO, CO2, NO, NO2, RO2 = ?, ROOH = ?\n{rest}"
}

const more_species = "species O, O2, O3, OH, HO2, H2O, H2, CO, CO2, CH4, CH3O2, HCHO, NO, NO2, NO3, N2O5, HNO3, RO2 = ?, ROOH = ?"

pub const air = "unwritten O2, H2O, +CO2"

// The lines come after the declarations, so the first is line 2. Each reaction is given a rate.
pub fn text_of(lines: [Str]) -> Text {
  rated = lines.map(line => if line.contains("->") { "{line} ; k = 1" } else { "{line}" })
  "{more_species}\n{rated.join("\n")}\n"
}

pub fn read_lines(lines: [Str]) -> Mechanism { mechanism.read(text_of(lines)) }

// Parses a text without looking up its names.
pub fn lines_in(source: Str) -> List<Line> { syntax.parse(raw_text.split(source).lines) }

fn located(position: Position, message: Str) -> Text {
  "{position.line}:{position.column}: {message}"
}

pub fn warnings_in(found: Mechanism) -> List<Text> {
  found.warnings.map(one => located(one.position, one.message))
}

// This is empty if the text can be read.
pub fn mistakes_in(source: [u8]) -> List<Text> {
  _ = mechanism.read(source) catch unreadable {
    return unreadable.mistakes.map(bad => located(bad.position, bad.message))
  }

  []
}

pub fn side_text(found: Mechanism, amounts: Side) -> Text {
  amounts.map((index, amount) => "{amount} {found.species[index].name}").join(" + ")
}

// Each reaction's verdict, followed by its unwritten amounts.
pub fn verdicts(found: Mechanism) -> List<Text> {
  found.reactions.map(one => {
    amounts = one.unwritten.map((index, amount) => ", {amount} {found.species[index].name}")
    "{one.balance.name}{amounts.join("")}"
  })
}
