// Builds the texts of examples, and writes out what was read from them for tests to compare.

import /mechanism { Mechanism }
import /src/side { Side }
import /src/syntax { Position }

// What follows the declarations begins on line 2.
pub fn with_species(rest: Str) -> Text {
  "species O, O2, O3, OH, HO2, H2O, CO, CO2, NO, NO2, RO2 = ?, ROOH = ?\n{rest}"
}

fn located(position: Position, message: Str) -> Text {
  "{position.line}:{position.column}: {message}"
}

pub fn warnings_in(found: Mechanism) -> List<Text> {
  found.warnings.map(one => located(one.position, one.message))
}

// This is empty if the text can be read.
pub fn mistakes_in(source: [u8]) -> List<Text> {
  _ = mechanism.read(source) catch unreadable {
    return unreadable.mistakes.map(bad => located(bad.position, bad.message))
  }

  []
}

pub fn side_text(found: Mechanism, amounts: Side) -> Text {
  amounts.map((index, amount) => "{amount} {found.species[index].name}").join(" + ")
}
