// Package mechanism reads lists of atmospheric reactions into exact coefficient tables.
// The project's README.md has the syntax.
package mechanism

import (
	"fmt"
	"math/big"
	"strings"
)

// A Mechanism is all that Read found. Its parts refer to species and reactions by their indexes
// in Species and Reactions.
type Mechanism struct {
	Species    []Species
	Reactions  []Reaction
	Changes    []Change    // The sparse table, in order of reaction and then of species.
	Duplicates []Duplicate // A duplicate is still in Reactions and Changes.
	Warnings   []Warning   // In the order of their positions.
	Tidy       string      // The text with even spacing and its amounts in one style, on the same lines.
}

// A Position counts from 1. Its column counts bytes.
type Position struct{ Line, Column int }

func (p Position) String() string { return fmt.Sprintf("%d:%d", p.Line, p.Column) }

type SpeciesKind string

const (
	Chemical  SpeciesKind = "chemical"
	ThirdBody SpeciesKind = "third body" // M
	Photon    SpeciesKind = "photon"     // hv, which has no concentration
)

type Species struct {
	Name string
	Kind SpeciesKind
	// Formula counts atoms by element. It's nil if it's unspecified, and empty for M and hv.
	Formula map[string]int64
}

// A Term is the total amount of one species on one side of a reaction, or left unwritten.
type Term struct {
	Species int
	Amount  *big.Rat
}

// A Parameter is part of a reaction's rate. Text is the number as it was written.
type Parameter struct {
	Name, Text string
	Value      float64
}

type Reaction struct {
	Position    Position
	Label       string // Empty if it has none.
	Ingredients []Term // All that's on the left, even what comes out again on the right.
	Products    []Term
	Assistants  []int // The species that take part without being gained or lost.
	Rate        []Parameter
	Balance     Balance
	Atoms       []AtomCount // In order of symbol, and empty if the reaction is unchecked.
	// Unwritten is what a completed reaction leaves out, in order of species. An amount is positive
	// if it's made, negative if it's used up, and never 0. It's in neither Atoms nor Changes.
	Unwritten []Term
}

type Balance string

const (
	Balanced   Balance = "balanced"
	Unbalanced Balance = "unbalanced"
	Unchecked  Balance = "unchecked" // One of its formulas is unspecified.
	Open       Balance = "open"      // It's an emission or a deposition.
	Completed  Balance = "completed" // It balances with its Unwritten amounts.
)

type AtomCount struct {
	Element     string
	Left, Right *big.Rat
}

// A Change is a species that a reaction uses up or makes. Net is Gain minus Loss, and is never 0.
type Change struct {
	Reaction, Species int
	Loss, Gain, Net   *big.Rat
}

// A Duplicate has the same ingredients as Original, and the same products apart from M and hv.
// Original is the first to have them.
type Duplicate struct{ Reaction, Original int }

type WarningKind string

const (
	UndeclaredSpecies WarningKind = "undeclared species"
	RepeatedSpecies   WarningKind = "repeated species"
	RepeatedLabel     WarningKind = "repeated label"
	MissingRate       WarningKind = "missing rate"
	UnbalancedAtoms   WarningKind = "unbalanced atoms"
	DuplicateReaction WarningKind = "duplicate reaction"
	LikelyDuplicate   WarningKind = "likely duplicate"
	MissingLineEnd    WarningKind = "missing line end"
)

type Warning struct {
	Position Position
	Kind     WarningKind
	Message  string
}

type Mistake struct {
	Position Position
	Message  string
}

// An UnreadableError says why Read refused a text.
type UnreadableError struct{ Mistakes []Mistake }

func (e *UnreadableError) Error() string {
	lines := make([]string, len(e.Mistakes))
	for i, mistake := range e.Mistakes {
		lines[i] = fmt.Sprintf("%v: %s", mistake.Position, mistake.Message)
	}
	return strings.Join(lines, "\n")
}
