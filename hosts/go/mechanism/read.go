package mechanism

// #cgo LDFLAGS: ${SRCDIR}/lib/libmechanism.a
// #include <stdlib.h>
// #include "lib/mechanism.h"
import "C"

import (
	"embed"
	"encoding/binary"
	"fmt"
	"math/big"
	"runtime"
	"unsafe"
)

// Go doesn't look in lib without this, so its build cache would miss a new build of the library,
// and `go mod vendor` would leave the library out. The linker drops the unused copy.
//
//go:embed lib
var _ embed.FS

// Read parses and checks the text of a mechanism. If the text has mistakes, the error is an
// *UnreadableError. The result is ordinary Go data, and any number of goroutines may call at once.
func Read(source []byte) (*Mechanism, error) {
	// The reason why a call stopped is kept for each thread.
	runtime.LockOSThread()
	defer runtime.UnlockOSThread()

	// Freeing the heap frees all that the call made, so the result is copied out first.
	heap := (*C.mechanism_Heap)(C.calloc(1, C.sizeof_mechanism_Heap))
	defer C.free(unsafe.Pointer(heap))
	defer C.mechanism_free_heap(heap)

	// Go sees a union as bytes, and might not align it in its own memory.
	result := (*C.mechanism_MechanismOrUnreadable)(C.calloc(1, C.sizeof_mechanism_MechanismOrUnreadable))
	defer C.free(unsafe.Pointer(result))

	input := C.mechanism_Bytes{data: (*C.uint8_t)(unsafe.SliceData(source)), size: C.size_t(len(source))}
	if C.mechanism_try_read(heap, input, result) != C.mechanism_RETURNED {
		return nil, fmt.Errorf("the mechanism reader stopped: %s", C.GoString(C.mechanism_stopped()))
	}
	if result.kind == C.mechanism_MechanismOrUnreadable_failed {
		mistakes := (*C.mechanism_Unreadable)(unsafe.Pointer(&result.anon0)).mistakes
		return nil, &UnreadableError{convert(mistakes.data, mistakes.size, toMistake)}
	}
	return toMechanism((*C.mechanism_Mechanism)(unsafe.Pointer(&result.anon0))), nil
}

var speciesKinds = map[C.mechanism_SpeciesKind]SpeciesKind{
	C.mechanism_SpeciesKind_chemical:   Chemical,
	C.mechanism_SpeciesKind_third_body: ThirdBody,
	C.mechanism_SpeciesKind_photon:     Photon,
}

var warningKinds = map[C.mechanism_WarningKind]WarningKind{
	C.mechanism_WarningKind_undeclared_species: UndeclaredSpecies,
	C.mechanism_WarningKind_repeated_species:   RepeatedSpecies,
	C.mechanism_WarningKind_repeated_label:     RepeatedLabel,
	C.mechanism_WarningKind_missing_rate:       MissingRate,
	C.mechanism_WarningKind_unbalanced:         UnbalancedAtoms,
	C.mechanism_WarningKind_duplicate:          DuplicateReaction,
	C.mechanism_WarningKind_likely_duplicate:   LikelyDuplicate,
	C.mechanism_WarningKind_missing_line_end:   MissingLineEnd,
}

var balances = map[C.mechanism_Balance]Balance{
	C.mechanism_Balance_balanced:   Balanced,
	C.mechanism_Balance_unbalanced: Unbalanced,
	C.mechanism_Balance_unchecked:  Unchecked,
	C.mechanism_Balance_open:       Open,
	C.mechanism_Balance_completed:  Completed,
}

// convert copies one of the library's lists into Go's memory.
func convert[From, To any](data *From, size C.size_t, convertItem func(*From) To) []To {
	items := unsafe.Slice(data, size)
	converted := make([]To, len(items))
	for i := range items {
		converted[i] = convertItem(&items[i])
	}
	return converted
}

func toMechanism(m *C.mechanism_Mechanism) *Mechanism {
	return &Mechanism{
		Species:    convert(m.species.data, m.species.size, toSpecies),
		Reactions:  convert(m.reactions.data, m.reactions.size, toReaction),
		Changes:    convert(m.changes.data, m.changes.size, toChange),
		Duplicates: convert(m.duplicates.data, m.duplicates.size, toDuplicate),
		Warnings:   convert(m.warnings.data, m.warnings.size, toWarning),
		Tidy:       toString(m.tidy),
	}
}

func toSpecies(s *C.mechanism_Species) Species {
	species := Species{Name: toString(s.name), Kind: speciesKinds[s.kind]}
	if s.formula.is_some {
		species.Formula = map[string]int64{}
		for _, entry := range unsafe.Slice(s.formula.value.data, s.formula.value.size) {
			species.Formula[toString(entry.key)] = int64(entry.value)
		}
	}
	return species
}

func toReaction(r *C.mechanism_Reaction) Reaction {
	return Reaction{
		Position:    toPosition(r.position),
		Label:       toString(r.label),
		Ingredients: convert(r.ingredients.data, r.ingredients.size, toTerm),
		Products:    convert(r.products.data, r.products.size, toTerm),
		Assistants:  convert(r.assistants.data, r.assistants.size, toIndex),
		Rate:        convert(r.rate.data, r.rate.size, toParameter),
		Balance:     balances[r.balance],
		Atoms:       convert(r.atoms.data, r.atoms.size, toAtomCount),
		Unwritten:   convert(r.unwritten.data, r.unwritten.size, toTerm),
	}
}

func toChange(c *C.mechanism_Change) Change {
	return Change{
		Reaction: int(c.reaction),
		Species:  int(c.species),
		Loss:     toRat(c.loss),
		Gain:     toRat(c.gain),
		Net:      toRat(c.net),
	}
}

func toAtomCount(count *C.mechanism_AtomCount) AtomCount {
	return AtomCount{Element: toString(count.element), Left: toRat(count.left), Right: toRat(count.right)}
}

func toDuplicate(d *C.mechanism_Duplicate) Duplicate {
	return Duplicate{Reaction: int(d.reaction), Original: int(d.original)}
}

func toIndex(index *C.int64_t) int { return int(*index) }

func toTerm(entry *C.mechanism_MapSizeFraction_Entry) Term {
	return Term{Species: int(entry.key), Amount: toRat(entry.value)}
}

func toParameter(p *C.mechanism_Parameter) Parameter {
	return Parameter{Name: toString(p.name), Text: toString(p.text), Value: float64(p.value)}
}

func toWarning(w *C.mechanism_Warning) Warning {
	return Warning{Position: toPosition(w.position), Kind: warningKinds[w.kind], Message: toString(w.message)}
}

func toMistake(m *C.mechanism_Mistake) Mistake {
	return Mistake{Position: toPosition(m.position), Message: toString(m.message)}
}

func toPosition(p C.mechanism_Position) Position {
	return Position{Line: int(p.line), Column: int(p.column)}
}

func toString(text C.mechanism_Text) string {
	return string(unsafe.Slice((*byte)(unsafe.Pointer(text.data)), text.size))
}

func toRat(f C.mechanism_Fraction) *big.Rat {
	numerator := toInt(f.numerator.magnitude)
	if f.numerator.negative {
		numerator.Neg(numerator)
	}
	return new(big.Rat).SetFrac(numerator, toInt(f.denominator))
}

// toInt reads a number's 64-bit digits, of which the lowest comes first.
func toInt(n C.mechanism_Nat) *big.Int {
	limbs := unsafe.Slice(n.limbs.data, n.limbs.size)
	bytes := make([]byte, 0, 8*len(limbs))
	for i := len(limbs) - 1; i >= 0; i-- {
		bytes = binary.BigEndian.AppendUint64(bytes, uint64(limbs[i]))
	}
	return new(big.Int).SetBytes(bytes)
}
