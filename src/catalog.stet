// The species of a mechanism, and the index that each name stands for.

import ./formula { Formula }
import ./syntax { Declaration, Line, Mistake, Word }
import ./warning { Warning }

pub type SpeciesKind = chemical | third_body | photon

// `formula` is none if it's unspecified. A third body's or a photon's has no atoms.
pub data Species { name: Text, kind: SpeciesKind, formula: Formula? }

// Declared species come first, in their order, and then the others as they're used.
pub type Catalog { pub readonly species: List<Species> = [], indexes: Map<Text, Size> = Map() }
  claim every index, one in @species { @indexes.get(one.name) == index }
  claim every name, index in @indexes { index < @species.size and @species[index].name == name }

table kind_of(name: Str) -> SpeciesKind {
  "M"  => :third_body
  "hv" => :photon
  else => :chemical
}

pub fn is_built_in(name: Str) -> Bool { kind_of(name) != :chemical }

pub spec fn declarations_in(lines: [Line]) -> [Declaration] {
  lines.flat_map(line => if line.statement is :species(declarations) { declarations } else { [] })
}

// Nothing that's built in is declared, and no name is given two formulas.
pub spec fn are_consistent(declarations: [Declaration]) -> Bool {
  every at, one in declarations {
    one.name.text != "M" and one.name.text != "hv" and agrees_with(one, declarations[..at])
  }
}

spec fn agrees_with(one: Declaration, others: [Declaration]) -> Bool {
  every other in others {
    if other.name.text == one.name.text { other.formula == one.formula }
  }
}

// A species has the formula that it's declared with, and none is ever guessed.
spec fn Species.is_as_declared(self, declarations: [Declaration]) -> Bool {
  has_no_atoms = @formula is some(atoms) and atoms.is_empty()
  if @name == "M" { return @kind is :third_body and has_no_atoms }
  if @name == "hv" { return @kind is :photon and has_no_atoms }

  @kind is :chemical
    and every one in declarations {
      if one.name.text == @name { one.formula == @formula }
    }
    and (@formula is none or declarations.any(one => one.name.text == @name))
}

// Each declared species is listed, no name is listed twice, and each has the right formula.
pub spec fn are_as_declared(species: [Species], declarations: [Declaration]) -> Bool {
  every one in species { one.is_as_declared(declarations) }
    and every declared in declarations { species.any(one => one.name == declared.name.text) }
    and has_distinct_names(species)
}

pub spec fn has_distinct_names(species: [Species]) -> Bool {
  every later in 0..species.size {
    every earlier in 0..later { species[earlier].name != species[later].name }
  }
}

// Collects the declarations, which may come before or after the reactions that use them.
// If there are mistakes, a name has the first formula that it was given.
pub fn Catalog.declared_in(
  lines: [Line],
  edit warnings: List<Warning>,
) -> (Catalog, List<Mistake>) {
  claim result.1.is_empty() == are_consistent(declarations_in(lines))
  claim if result.1.is_empty() { are_as_declared(result.0.species, declarations_in(lines)) }

  declarations = lines.flat_map(line => if line.statement is :species(found) { found } else { [] })
  var catalog = Catalog {}, first_lines = Map<Text, Int>(), mistakes = List<Mistake>()
  for at, Declaration { name: Word { text: name, position }, formula: atoms, .. } in declarations {
    invariant every key: Text { first_lines.has(key) == catalog.indexes.has(key) }
    invariant mistakes.is_empty() == are_consistent(declarations[..at])
    invariant if mistakes.is_empty() { are_as_declared(catalog.species, declarations[..at]) }
    invariant every one in catalog.species {
      declarations[..at].any(done => done.name.text == one.name)
    }

    if is_built_in(name) {
      mistakes.push(Mistake { position, message: "{name} is built in, and can't be declared" })
    } else if first_lines.get(name) is some(first) {
      message = "{name} is already declared on line {first}"

      // A formula that matches the first declaration's matches all of the earlier ones.
      spec known = catalog.species[catalog.indexes[name]].formula
      prove every other in declarations[..at] {
        if other.formula == known and known == atoms { other.formula == atoms }
      }

      if catalog.species[catalog.indexes[name]].formula == atoms {
        warnings.push(Warning { position, kind: :repeated_species, message })
      } else {
        mistakes.push(Mistake { position, message: "{message}, with a different formula" })
      }
    } else {
      // This step only makes the proof quicker.
      prove if mistakes.is_empty() { agrees_with(declarations[at], declarations[..at]) }
      first_lines[name] = position.line
      _ = catalog.add(name, atoms)
    }
  }

  (catalog, mistakes)
}

pub fn Catalog.find(self, name: Str) -> Size? {
  claim if result is some(index) {
    index < @species.size and @species[index].name == name
  } else {
    every one in @species { one.name != name }
  }

  @indexes.get(name)
}

// The species that were there keep their indexes, and no formula is guessed for one that's added.
pub spec fn Catalog.extends(self, before: Catalog) -> Bool {
  before.species.size <= @species.size and every index, one in @species {
    if index < before.species.size {
      identical(one, before.species[index])
    } else {
      one.is_as_declared([])
    }
  }
}

// Returns the index of a species that a reaction uses, and adds it if it's new.
pub fn Catalog.index_of(edit self, name: Word, edit warnings: List<Warning>) -> Size {
  claim result < @species.size and @species[result].name == name.text
  claim @extends(old self)

  if @indexes.get(name.text) is some(index) { return index }
  if is_built_in(name.text) { return @add(name.text, Formula()) }

  // The name isn't tried as a formula, since one such as ISOP would pass for I, S, O and P.
  message = "{name.text} isn't declared, so its reactions are unchecked"
  warnings.push(Warning { position: name.position, kind: :undeclared_species, message })
  @add(name.text, none)
}

fn Catalog.add(edit self, name: Str, take atoms: Formula?) -> Size {
  proved require not @indexes.has(name)

  index = @species.size
  @indexes[name] = index
  @species.push(Species { name, kind: kind_of(name), formula: atoms })
  index
}
