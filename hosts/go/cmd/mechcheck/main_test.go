package main

import (
	"fmt"
	"math/big"
	"os"
	"path/filepath"
	"regexp"
	"strings"
	"testing"

	"mechanism-reader/mechanism"
)

// expectRun runs mechcheck with some flags on a file that holds source. FILE stands for its path.
func expectRun(t *testing.T, source string, flags []string, wantCode int, wantOut, wantErr string) {
	t.Helper()
	path := filepath.Join(t.TempDir(), "test.mech")
	if err := os.WriteFile(path, []byte(source), 0o600); err != nil {
		t.Fatal(err)
	}
	var stdout, stderr strings.Builder
	code := run(append(flags, path), &stdout, &stderr)
	gotErr := strings.ReplaceAll(stderr.String(), path, "FILE")
	if code != wantCode || stdout.String() != wantOut || gotErr != wantErr {
		t.Errorf("exit code %d\nstdout:\n%.2000s\nstderr:\n%.2000s", code, stdout.String(), gotErr)
	}
}

func TestExample(t *testing.T) {
	source, err := os.ReadFile("../../../../examples/ozone.mech")
	if err != nil {
		t.Fatal(err)
	}
	expectRun(t, string(source), nil, 0, `J1 (balanced): +0.1 O, +1 O2, -1 O3, +0.9 O(1D), hv assists
R1 (balanced): -1 O, -1 O2, +1 O3, M assists
R2 (balanced): +1 O, -1 O(1D), N2 assists
R3 (balanced): +1 O2, -1 O3, -1 NO, +1 NO2
R4 (unbalanced): -1 OH, +1 H2O, -1 CH4, +1 CH3O2
R5 (unchecked): -1 OH, +1/3 HO2, -1 ISOP, +2/3 RO2
R6 (balanced): +1 O2, -1 O3, -1 NO, +1 NO2
`, `FILE:9:1: warning: atoms don't balance: O 1 -> 3
FILE:11:1: warning: this is a duplicate of the reaction on line 8
`)
}

func TestUnwrittenExample(t *testing.T) {
	source, err := os.ReadFile("../../../../examples/air.mech")
	if err != nil {
		t.Fatal(err)
	}
	expectRun(t, string(source), nil, 0, `E1 (open): +0.9 NO, +0.1 NO2
D1 (open): -1 HNO3
R4 (completed): -1 O3, -1 NO, +1 NO2, +1 O2 unwritten
R5 (completed): -1 OH, +1 HO2, -1 CO, M assists, -1 O2 unwritten, +1 CO2 unwritten
R6 (unbalanced): -1 NO, +1 NO2, -1 NO3
`, "FILE:9:1: warning: atoms don't balance: N 2 -> 1, O 4 -> 2\n")
}

func TestAmountsArePlainDecimals(t *testing.T) {
	const source = `species O, O2, NO, NO2, NO3
unwritten O2
J7: NO3 + hv -> 0.890 NO2 + .89 O + 11/100 NO ; j = 0.2
R1: O2 -> 3/4 O2 + 1/2 O ; k = 1
`
	expectRun(t, source, nil, 0, `J7 (completed): +0.89 O, +0.11 NO, +0.89 NO2, -1 NO3, hv assists, +0.11 O2 unwritten
R1 (balanced): +0.5 O, -0.25 O2
`, "")

	m, err := mechanism.Read([]byte(source))
	if err != nil {
		t.Fatal(err)
	}
	if net := m.Changes[0].Net.RatString(); net != "89/100" {
		t.Errorf("J7's net change in O is %s", net)
	}
}

func TestAmountsAreNeverRounded(t *testing.T) {
	expectRun(t, "species O, O2, O3\nunwritten O3\nR1: 2/6 O2 -> 100.0 O ; k = 1\nR2: O3 -> 1/2 O2 ; k = 1\n", nil, 0,
		"R1 (completed): +100 O, -1/3 O2, -298/9 O3 unwritten\nR2 (completed): +0.5 O2, -1 O3, +2/3 O3 unwritten\n", "")
}

// Go writes the table's amounts and the library writes the tidy text's, so this keeps them in one
// style. Each denominator is made of twos, fives and a rest, and has a decimal if the rest is 1.
func TestTableAndTidyTextAgree(t *testing.T) {
	decimal := regexp.MustCompile(`^(0|[1-9][0-9]*)(\.[0-9]*[1-9])?$`)
	powers := []int64{0, 1, 2, 3, 27, 28, 63, 64, 65, 300}
	for _, top := range []string{"7", "1000", "1" + strings.Repeat("0", 70) + "3"} {
		for _, rest := range []int64{1, 3, 9999999967} {
			for _, twos := range powers {
				for _, fives := range powers {
					bottom := new(big.Int).Exp(big.NewInt(5), big.NewInt(fives), nil)
					bottom.Mul(bottom, big.NewInt(rest)).Lsh(bottom, uint(twos))
					typed := top + "/" + bottom.String()
					m, err := mechanism.Read([]byte(fmt.Sprintf("R: %s A -> %[1]s B", typed)))
					if err != nil {
						t.Fatal(err)
					}

					amount, _ := new(big.Rat).SetString(typed)
					text := plain(amount)
					if back, ok := new(big.Rat).SetString(text); !ok || back.Cmp(amount) != 0 {
						t.Fatalf("%s became %s, which is another number", typed, text)
					}
					if rest == 1 && !decimal.MatchString(text) || rest != 1 && text != amount.RatString() {
						t.Fatalf("%s became %s, which isn't in the style", typed, text)
					}
					expectText(t, table(m), fmt.Sprintf("R (unchecked): -%s A, +%[1]s B\n", text))
					if text == "1" {
						expectText(t, m.Tidy, "R: A -> B\n")
					} else {
						expectText(t, m.Tidy, fmt.Sprintf("R: %s A -> %[1]s B\n", text))
					}
				}
			}
		}
	}
}

func TestVeryLongAmounts(t *testing.T) {
	zeros := strings.Repeat("0", 100_000)
	source := fmt.Sprintf("species A = ?, B = ?\nR: %s1%[1]s.0 A -> 1/4%[1]s B ; k = 1\n", zeros)
	expectRun(t, source, nil, 0, fmt.Sprintf("R (unchecked): -1%s A, +0.%[1]s25 B\n", zeros), "")
	expectRun(t, source, []string{"-tidy"}, 0,
		fmt.Sprintf("species A = ?, B = ?\nR: 1%s A -> 0.%[1]s25 B ; k = 1\n", zeros), "")
}

func expectText(t *testing.T, got, want string) {
	t.Helper()
	if got != want {
		t.Fatalf("got  %q\nwant %q", got, want)
	}
}

func TestTidy(t *testing.T) {
	expectRun(t, "species O,O2\n2O->O2;k=1\n", []string{"-tidy"}, 0, "species O, O2\n2 O -> O2 ; k = 1\n", "")
}

func TestTidyStillWarns(t *testing.T) {
	const species = "species O, O2, O3, OH, HO2, H2O, CO, CO2, NO, NO2, RO2 = ?, ROOH = ?\n"
	expectRun(t, species+"O3->1/2O2", []string{"-tidy"}, 0, species+"O3 -> 0.5 O2\n",
		`FILE:2:1: warning: this reaction has no rate
FILE:2:1: warning: atoms don't balance: O 3 -> 1
FILE:2:10: warning: this line has no line end, so the text may be cut short
`)
}

func TestMistakesPrintNoTable(t *testing.T) {
	expectRun(t, "A -> B\nA ->+\nB", nil, 1, "",
		"FILE:2:5: error: expected a species\nFILE:3:2: error: expected `+` or `->`\n")
}

func TestUsage(t *testing.T) {
	expectRun(t, "", []string{"another.mech"}, 2, "", "usage: mechcheck [-tidy] FILE\n")
}

func TestMissingFile(t *testing.T) {
	var stdout, stderr strings.Builder
	code := run([]string{filepath.Join(t.TempDir(), "missing")}, &stdout, &stderr)
	if code != 1 || stdout.Len() != 0 || !strings.Contains(stderr.String(), "no such file") {
		t.Errorf("exit code %d, and %q", code, stderr.String())
	}
}

// This is far beyond the lab's hundreds of reactions. Only the last one is a duplicate.
func TestLargeMechanism(t *testing.T) {
	const count = 50_000
	var source, want strings.Builder
	source.WriteString("species CH2, H2\n")
	for n := 1; n <= count; n++ {
		fmt.Fprintf(&source, "species A%d = C%dH%d\n", n, n, 2*n+2)
		fmt.Fprintf(&source, "A%d + M -> %d CH2 + 0.25 H2 + 3/4 H2 + M ; k = 1e-12\n", n, n)
		fmt.Fprintf(&want, "line %d (balanced): +%d CH2, +1 H2, -1 A%d, M assists\n", 2*n+1, n, n)
	}
	source.WriteString("last: M + A1 -> M + H2 + CH2 ; k = 1\n")
	want.WriteString("last (balanced): +1 CH2, +1 H2, -1 A1, M assists\n")
	expectRun(t, source.String(), nil, 0, want.String(),
		fmt.Sprintf("FILE:%d:1: warning: this is a duplicate of the reaction on line 3\n", 2*count+2))
}

// Each reaction shows another amount of O2, and the last one's line has no end.
func TestManyLikelyDuplicates(t *testing.T) {
	const count = 50_000
	var source, want, warnings strings.Builder
	source.WriteString("species O2, O3, NO, NO2\nunwritten O2\nO3 + NO -> NO2 + O2 ; k = 1")
	want.WriteString("line 3 (balanced): +1 O2, -1 O3, -1 NO, +1 NO2\n")
	for n := 2; n <= count; n++ {
		fmt.Fprintf(&source, "\nO3 + NO -> NO2 + %d O2 ; k = 1", n)
		fmt.Fprintf(&want, "line %d (completed): +%d O2, -1 O3, -1 NO, +1 NO2, %d O2 unwritten\n", n+2, n, 1-n)
		fmt.Fprintf(&warnings, "FILE:%d:1: warning: this is a likely duplicate of the reaction on line 3\n", n+2)
	}
	fmt.Fprintf(&warnings, "FILE:%d:34: warning: this line has no line end, so the text may be cut short\n", count+2)
	expectRun(t, source.String(), nil, 0, want.String(), warnings.String())
}
