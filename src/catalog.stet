// The species of a mechanism, and the index that each name stands for.

import ./formula { Formula }
import ./syntax { Declaration, Line, Mistake, Unreadable, Word }
import ./warning { Warning }

pub type SpeciesKind = chemical | third_body | photon

// `formula` is none if it's unspecified. A third body's or a photon's has no atoms.
pub data Species { name: Text, kind: SpeciesKind, formula: Formula? }

// Declared species come first, in their order, and then the others as they're used.
pub type Catalog { pub readonly species: List<Species> = [], indexes: Map<Text, Size> = Map() }

table kind_of(name: Str) -> SpeciesKind {
  "M"  => :third_body
  "hv" => :photon
  else => :chemical
}

// Collects the declarations, which may come before or after the reactions that use them.
pub fn Catalog.declared_in(lines: [Line], edit warnings: List<Warning>) -> Catalog
    fails Unreadable {
  var catalog = Catalog {}, first_lines = Map<Text, Int>(), mistakes = List<Mistake>()
  for line in lines {
    :species(declarations) = line.statement else continue
    for Declaration { name: Word { text: name, position }, formula: atoms, .. } in declarations {
      if kind_of(name) != :chemical {
        mistakes.push(Mistake { position, message: "{name} is built in, and can't be declared" })
      } else if first_lines.get(name) is some(first) {
        message = "{name} is already declared on line {first}"
        if catalog.species[catalog.indexes[name]].formula == atoms {
          warnings.push(Warning { position, kind: :repeated_species, message })
        } else {
          mistakes.push(Mistake { position, message: "{message}, with a different formula" })
        }
      } else {
        first_lines[name] = position.line
        _ = catalog.add(name, atoms)
      }
    }
  }

  if not mistakes.is_empty() { fail Unreadable { mistakes } }
  catalog
}

// Returns the index of a species that a reaction uses, and adds it if it's new.
pub fn Catalog.index_of(edit self, name: Word, edit warnings: List<Warning>) -> Size {
  if @indexes.get(name.text) is some(index) { return index }
  if kind_of(name.text) != :chemical { return @add(name.text, Formula()) }

  // The name isn't tried as a formula, since one such as ISOP would pass for I, S, O and P.
  message = "{name.text} isn't declared, so its reactions are unchecked"
  warnings.push(Warning { position: name.position, kind: :undeclared_species, message })
  @add(name.text, none)
}

fn Catalog.add(edit self, name: Str, take atoms: Formula?) -> Size {
  index = @species.size
  @indexes[name] = index
  @species.push(Species { name, kind: kind_of(name), formula: atoms })
  index
}
