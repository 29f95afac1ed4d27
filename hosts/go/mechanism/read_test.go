package mechanism

import (
	"errors"
	"fmt"
	"math/big"
	"math/rand"
	"reflect"
	"strconv"
	"strings"
	"sync"
	"testing"
)

func mustRead(t *testing.T, source string) *Mechanism {
	t.Helper()
	m, err := Read([]byte(source))
	if err != nil {
		t.Fatal(err)
	}
	return m
}

// expectPrinted compares a value by how it prints, in which a fraction is a quotient.
func expectPrinted(t *testing.T, got any, want string) {
	t.Helper()
	if text := fmt.Sprint(got); text != want {
		t.Errorf("got  %s\nwant %s", text, want)
	}
}

func TestSpeciesAndReactions(t *testing.T) {
	m := mustRead(t, "species O3, X = ?\n J1: O3 + hv + M -> 0.35 X + M ; j = 3.0e-5, n = -2")
	want := []Species{
		{"O3", Chemical, map[string]int64{"O": 3}},
		{"X", Chemical, nil},
		{"hv", Photon, map[string]int64{}},
		{"M", ThirdBody, map[string]int64{}},
	}
	if !reflect.DeepEqual(m.Species, want) {
		t.Errorf("got %#v", m.Species)
	}
	r := m.Reactions[0]
	expectPrinted(t, []any{r.Position, r.Label}, "[2:2 J1]")
	expectPrinted(t, r.Ingredients, "[{0 1/1} {2 1/1} {3 1/1}]")
	expectPrinted(t, r.Products, "[{1 7/20} {3 1/1}]")
	expectPrinted(t, r.Rate, "[{j 3.0e-5 3e-05} {n -2 -2}]")
}

func TestTableAndAssistants(t *testing.T) {
	m := mustRead(t, "A + N2 -> 1/4 A + B + N2\nB + hv ->")
	expectPrinted(t, m.Changes, "[{0 0 1/1 1/4 -3/4} {0 2 0/1 1/1 1/1} {1 2 1/1 0/1 -1/1}]")
	expectPrinted(t, m.Reactions[0].Ingredients, "[{0 1/1} {1 1/1}]")
	expectPrinted(t, m.Reactions[0].Assistants, "[1]")
	expectPrinted(t, m.Reactions[1].Assistants, "[3]")
}

func TestBalance(t *testing.T) {
	m := mustRead(t, "species O, O3, NO, X = ?\nO -> 1/3 O3 ; k = 1\nNO -> 0.5 O ; k = 1\nX -> O ; k = 1\n")
	for i, want := range []string{"balanced [{O 1/1 1/1}]", "unbalanced [{N 1/1 0/1} {O 1/1 1/2}]", "unchecked []"} {
		expectPrinted(t, fmt.Sprintf("%v %v", m.Reactions[i].Balance, m.Reactions[i].Atoms), want)
	}
	expectPrinted(t, m.Warnings, "[{3:1 unbalanced atoms atoms don't balance: N 1 -> 0, O 1 -> 0.5}]")
}

func TestOpen(t *testing.T) {
	m := mustRead(t, "species NO\n-> NO ; k = 1\nNO -> ; k = 1\n")
	expectPrinted(t, []any{m.Reactions[0].Balance, m.Reactions[1].Balance, m.Warnings}, "[open open []]")
}

func TestUnwritten(t *testing.T) {
	m := mustRead(t, "species O2, H2O, OH, CH4, CH3O2, HCHO\nunwritten H2O, O2\n"+
		"OH + CH4 -> 1/3 CH3O2 + 2/3 HCHO ; k = 1\nOH -> CH4 ; k = 1\nO2 -> ; k = 1\n")
	for i, want := range []string{"completed [{0 -5/6} {1 4/3}]", "unbalanced []", "open []"} {
		expectPrinted(t, fmt.Sprintf("%v %v", m.Reactions[i].Balance, m.Reactions[i].Unwritten), want)
	}
}

func TestDuplicates(t *testing.T) {
	m := mustRead(t, "species NO, O3, NO2, O2\nNO + O3 -> NO2 + O2 ; k = 1\nO3 + NO -> O2 + NO2 ; k = 2\n")
	expectPrinted(t, m.Duplicates, "[{1 0}]")
	expectPrinted(t, m.Warnings, "[{3:1 duplicate reaction this is a duplicate of the reaction on line 2}]")
}

func TestLikelyDuplicates(t *testing.T) {
	m := mustRead(t, "species NO, O3, NO2, O2\nunwritten O2\nO3 + NO -> NO2 ; k = 1\n O3 + NO -> NO2 + O2 ; k = 1\n")
	expectPrinted(t, m.Duplicates, "[]")
	expectPrinted(t, m.Warnings, "[{4:2 likely duplicate this is a likely duplicate of the reaction on line 3}]")
}

func TestTidy(t *testing.T) {
	expectPrinted(t, mustRead(t, " A+B->2C;k=1#Å").Tidy, "A + B -> 2 C ; k = 1  #Å\n")
}

func TestLongAmountsArriveExactly(t *testing.T) {
	const amount = "123456789012345678901234567890123456789012345678901/100000000000000000000000000000000"
	expectPrinted(t, mustRead(t, "A -> "+amount+" B").Reactions[0].Products[0].Amount, amount)
}

// Go's own parsers say what each number is. The lengths cross several 64-bit digits.
func TestNumbersAgreeWithGo(t *testing.T) {
	random := rand.New(rand.NewSource(1))
	digits := func(count int) string {
		text := []byte{byte('1' + random.Intn(9))}
		for len(text) < count {
			text = append(text, byte('0'+random.Intn(10)))
		}
		return string(text)
	}
	for round := 0; round < 1000; round++ {
		size := 1 + round%80
		used := digits(size) + "/" + digits(1+random.Intn(80))
		made := digits(1+random.Intn(80)) + "." + digits(size)
		rate := fmt.Sprintf("%s.%se%d", digits(1), digits(size), random.Intn(630)-323)
		count := digits(1 + round%18)
		source := fmt.Sprintf("species X = C%s\n%s X -> %s X ; k = %s", count, used, made, rate)

		loss, _ := new(big.Rat).SetString(used)
		gain, _ := new(big.Rat).SetString(made)
		value, _ := strconv.ParseFloat(rate, 64)
		carbons, _ := new(big.Rat).SetString(count)

		m := mustRead(t, source)
		expectPrinted(t, m.Species[0].Formula["C"], count)
		expectPrinted(t, m.Changes, fmt.Sprint([]Change{{0, 0, loss, gain, new(big.Rat).Sub(gain, loss)}}))
		expectPrinted(t, m.Reactions[0].Rate, fmt.Sprint([]Parameter{{"k", rate, value}}))
		expectPrinted(t, m.Reactions[0].Atoms,
			fmt.Sprint([]AtomCount{{"C", new(big.Rat).Mul(loss, carbons), new(big.Rat).Mul(gain, carbons)}}))
		if t.Failed() {
			t.Fatalf("the text was:\n%s", source)
		}
	}
}

// Every listed formula has every element, with counts so large that their products have thousands
// of bits. The reaction loses just 1/n of the nth formula, so those are its unwritten amounts.
func TestLongListOfLargeFormulas(t *testing.T) {
	elements := strings.Fields("H He Li Be B C N O F Ne Na Mg Al Si P S Cl Ar K Ca Sc Ti V Cr Mn Fe Co Ni Cu Zn")
	random := rand.New(rand.NewSource(1))
	var source strings.Builder
	var terms []string
	var want []Term
	for i := range elements {
		fmt.Fprintf(&source, "unwritten +X%d\nspecies X%d = ", i, i)
		for _, element := range elements {
			fmt.Fprint(&source, element, random.Int63())
		}
		source.WriteString("\n")
		terms = append(terms, fmt.Sprintf("1/%d X%d", i+1, i))
		want = append(want, Term{i, big.NewRat(1, int64(i+1))})
	}
	source.WriteString(strings.Join(terms, " + ") + " -> ; k = 1")
	expectPrinted(t, mustRead(t, source.String()).Reactions[0].Unwritten, fmt.Sprint(want))
}

func TestWarnings(t *testing.T) {
	m := mustRead(t, "species A = ?, A = ?\nR: A -> B ; k = 1\nR: B -> A\n")
	expectPrinted(t, m.Warnings, "[{1:16 repeated species A is already declared on line 1}"+
		" {2:9 undeclared species B isn't declared, so its reactions are unchecked}"+
		" {3:1 repeated label the label R is already used on line 2}"+
		" {3:1 missing rate this reaction has no rate}]")
}

func TestMissingLineEnd(t *testing.T) {
	m := mustRead(t, "species O2, O3, NO, NO2\nO3 + NO -> NO2 + O2 ; k = 1.8e-1")
	expectPrinted(t, m.Reactions[0].Rate, "[{k 1.8e-1 0.18}]")
	expectPrinted(t, m.Warnings, "[{2:33 missing line end this line has no line end, so the text may be cut short}]")
}

func TestMistakes(t *testing.T) {
	m, err := Read([]byte("A -> B +\nA -> B\n# caf\xe9\nA\x00 -> B"))
	var unreadable *UnreadableError
	if m != nil || !errors.As(err, &unreadable) {
		t.Fatalf("got %v and %v", m, err)
	}
	expectPrinted(t, err, "1:9: expected a species\n3:6: this isn't UTF-8\n4:2: expected `+` or `->`")
}

func TestNoText(t *testing.T) {
	if m, err := Read(nil); err != nil || len(m.Reactions) != 0 {
		t.Errorf("got %v and %v", m, err)
	}
}

func TestManyGoroutines(t *testing.T) {
	var group sync.WaitGroup
	for worker := 1; worker <= 16; worker++ {
		group.Add(1)
		go func(worker int) {
			defer group.Done()
			for round := 0; round < 200; round++ {
				m, err := Read([]byte(fmt.Sprintf("A -> %d/17 B", worker)))
				if err != nil {
					t.Error(err)
					return
				}
				expectPrinted(t, m.Reactions[0].Products, fmt.Sprintf("[{1 %d/17}]", worker))
			}
		}(worker)
	}
	group.Wait()
}
