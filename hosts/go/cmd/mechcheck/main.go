// Mechcheck reads a mechanism, and prints its table of gains and losses or its tidy text.
// Warnings and mistakes go to standard error.
//
//	mechcheck [-tidy] FILE
//
// It exits with 0 if the file was read, even with warnings, 1 if it wasn't, and 2 for bad usage.
package main

import (
	"errors"
	"flag"
	"fmt"
	"io"
	"math/big"
	"os"
	"strings"

	"mechanism-reader/mechanism"
)

func main() { os.Exit(run(os.Args[1:], os.Stdout, os.Stderr)) }

func run(args []string, stdout, stderr io.Writer) int {
	flags := flag.NewFlagSet("mechcheck", flag.ContinueOnError)
	flags.SetOutput(stderr)
	flags.Usage = func() { fmt.Fprintln(stderr, "usage: mechcheck [-tidy] FILE") }
	tidy := flags.Bool("tidy", false, "print the tidy text in place of the table")
	if flags.Parse(args) != nil {
		return 2
	}
	if flags.NArg() != 1 {
		flags.Usage()
		return 2
	}

	path := flags.Arg(0)
	err := check(path, *tidy, stdout, stderr)
	var unreadable *mechanism.UnreadableError
	switch {
	case err == nil:
		return 0
	case errors.As(err, &unreadable):
		for _, mistake := range unreadable.Mistakes {
			fmt.Fprintf(stderr, "%s:%v: error: %s\n", path, mistake.Position, mistake.Message)
		}
	default:
		fmt.Fprintln(stderr, "mechcheck:", err)
	}
	return 1
}

func check(path string, tidy bool, stdout, stderr io.Writer) error {
	source, err := os.ReadFile(path)
	if err != nil {
		return err
	}
	m, err := mechanism.Read(source)
	if err != nil {
		return err
	}
	for _, warning := range m.Warnings {
		fmt.Fprintf(stderr, "%s:%v: warning: %s\n", path, warning.Position, warning.Message)
	}

	text := m.Tidy
	if !tidy {
		text = table(m)
	}
	_, err = io.WriteString(stdout, text)
	return err
}

// table has a line for each reaction, with its net changes, its assistants and what's unwritten.
func table(m *mechanism.Mechanism) string {
	cells := make([][]string, len(m.Reactions))
	for _, change := range m.Changes {
		cells[change.Reaction] = append(cells[change.Reaction], signed(change.Net)+" "+m.Species[change.Species].Name)
	}

	var text strings.Builder
	for i, reaction := range m.Reactions {
		for _, species := range reaction.Assistants {
			cells[i] = append(cells[i], m.Species[species].Name+" assists")
		}
		for _, term := range reaction.Unwritten {
			cells[i] = append(cells[i], signed(term.Amount)+" "+m.Species[term.Species].Name+" unwritten")
		}
		name := reaction.Label
		if name == "" {
			name = fmt.Sprint("line ", reaction.Position.Line)
		}
		fmt.Fprintf(&text, "%s (%s): %s\n", name, reaction.Balance, strings.Join(cells[i], ", "))
	}
	return text.String()
}

func signed(amount *big.Rat) string {
	if amount.Sign() > 0 {
		return "+" + plain(amount)
	}
	return plain(amount)
}

// plain writes an amount as the tidy text does: a decimal if one is exact, as in 0.35, and otherwise
// a quotient, as in 1/3.
func plain(amount *big.Rat) string {
	// A denominator of only twos and fives has fewer of each than it has bits.
	places := amount.Denom().BitLen()
	scale := new(big.Int).Exp(big.NewInt(10), big.NewInt(int64(places)), nil)
	if scale.Mod(scale, amount.Denom()).Sign() != 0 {
		return amount.RatString()
	}
	return strings.TrimSuffix(strings.TrimRight(amount.FloatString(places), "0"), ".")
}
