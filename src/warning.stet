// What a chemist should look at in a text that could still be read.

import ./raw_text { Position }

pub type WarningKind =
  | undeclared_species
  | repeated_species
  | repeated_label
  | missing_rate
  | unbalanced
  | duplicate
  | likely_duplicate
  | missing_line_end

pub data Warning { position: Position, kind: WarningKind, message: Text }

pub spec fn is_among(kind: WarningKind, position: Position, warnings: [Warning]) -> Bool {
  warnings.any(one => one.kind == kind and one.position == position)
}
