// Reads the text of an atmospheric reaction mechanism. README.md has the syntax.

import ./src/catalog { Catalog, Species }
import ./src/reaction { Reaction, Written }
import ./src/syntax { Unreadable }
import ./src/warning { Warning }

// Species and reactions refer to each other by their indexes in these lists.
pub data Mechanism {
  species: List<Species>,
  reactions: List<Reaction>,
  // In the order of their positions.
  warnings: List<Warning>,
}

// Fails if any line can't be read, since a solver would run happily without that reaction.
export fn read(source: [u8]) -> Mechanism fails Unreadable {
  lines = syntax.parse(source)

  var warnings = List<Warning>(), written = List<Written>()
  var known = Catalog.declared_in(lines, edit warnings)
  for line in lines {
    if line.statement is :reaction(equation) {
      written.push(Written.of(equation, edit known, edit warnings))
    }
  }

  reactions = written.map(Reaction.of)
  warnings.append(reaction.warnings_about(reactions))
  warnings.sort_by(found => (found.position.line, found.position.column))

  Mechanism { species: known.species, reactions, warnings }
}
