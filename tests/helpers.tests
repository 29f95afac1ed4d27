// Writes out what was read as text, for tests to compare.

import /mechanism { Mechanism }
import /src/syntax { Position }

fn located(position: Position, message: Str) -> Text {
  "{position.line}:{position.column}: {message}"
}

pub fn warnings_in(found: Mechanism) -> List<Text> {
  found.warnings.map(one => located(one.position, one.message))
}

// This is empty if the text can be read.
pub fn mistakes_in(source: [u8]) -> List<Text> {
  _ = mechanism.read(source) catch unreadable {
    return unreadable.mistakes.map(bad => located(bad.position, bad.message))
  }

  []
}
