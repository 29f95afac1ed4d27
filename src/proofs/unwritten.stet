// Why the catalog gives a listed name the formula that the text declares for it.

part of unwritten

proof fn catalog_has_formula(declared: Catalog, declarations: [Declaration], name: Str) {
  claim if is_catalog_of(declared, declarations) {
    formula_in(declared, name) == formula_of(name, declarations)
  }
}
