package payouttexts

// These try far more than a partner would send, to catch work that grows out of proportion.

import (
	"errors"
	"fmt"
	"strings"
	"testing"
)

// word returns a different run of letters for each number.
func word(n int) string {
	return strings.Map(func(digit rune) rune { return digit - '0' + 'a' }, fmt.Sprint(n))
}

func TestMegabyteMessages(t *testing.T) {
	reader := mustReader(t, pickup, `{status=paid} [{date}] [{time}] [{code:8}] [{amount}] {reference} paid`)
	for _, unit := range []string{"1-", "9", "1,", "a1", "Ana ", "ñ", "❌", " "} {
		for _, opening := range []string{"", "Ref ", "Ref 7: Ana claimed PHP "} {
			_, err := reader.Read(opening+strings.Repeat(unit, 1<<20/len(unit)), "Ana")
			if unmatched := new(UnmatchedError); !errors.As(err, &unmatched) {
				t.Errorf("%q and then %q: got %v", opening, unit, err)
			}
		}
	}
}

func TestMegabyteEndings(t *testing.T) {
	blanks := strings.Repeat(` [po|{fee}|{number}|{reference}|{reference:1 1}]`, 10)
	reader := mustReader(t, `{status=paid} {reference} paid {cut}`+blanks+` thanks`)
	for _, unit := range []string{"1-", "1 ", "1,", "a1", "po", "ñ", "❌"} {
		for _, opening := range []string{"", "11 paid "} {
			_, err := reader.Read(opening + strings.Repeat(unit, 1<<20/len(unit)) + "!")
			if unmatched := new(UnmatchedError); !errors.As(err, &unmatched) {
				t.Errorf("%q and then %q: got %v", opening, unit, err)
			}
		}
	}

	footer := strings.Repeat(" Terms apply.", 1<<20/13)
	_, err := mustReader(t, `{status=paid} {reference} {cut}`+footer).Read("A1" + footer[:len(footer)-3])
	expectEqual(t, err, nil)
}

// The first template reads each of these, so the other is searched for halves of its blanks.
func TestMegabyteHalves(t *testing.T) {
	const other = `{status=failed} A1 paid ({name}|{person}|{date}|{time}|{code:8}|{reference}|{reference:1 1}) {reference}`
	_, names := crowded(t, pickup, 1, 100)
	for unit, isInDoubt := range map[string]bool{"1-": true, "1": true, "M": true, "1 ": false, "M*": false, "ñ": false} {
		ending := strings.Repeat(unit, 1<<20/len(unit))
		_, err := mustReader(t, `{status=paid} {reference} paid {cut} `+ending+` more`, other).Read("A1 paid "+ending, names...)
		if unmatched := new(UnmatchedError); errors.As(err, &unmatched) != isInDoubt || (err == nil) == isInDoubt {
			t.Errorf("%q: got %v", unit, err)
		}
	}

	footer := strings.Repeat(" [Terms apply.]", 1<<20/15)
	_, err := mustReader(t, `{status=paid} {reference} paid {cut} Thanks`+footer).Read("A1 paid Th")
	expectEqual(t, err, nil)
}

// crowded returns a reader whose last template is the given one, and names whose last is Ana.
func crowded(t testing.TB, template string, templateCount, nameCount int) (*Reader, []string) {
	var templates, names []string
	for i := range templateCount - 1 {
		templates = append(templates, strings.Replace(template, "claimed", word(i), 1))
	}
	for i := range nameCount - 1 {
		names = append(names, "Maria Dela "+word(i))
	}
	return mustReader(t, append(templates, template)...), append(names, "Ana")
}

func TestManyTemplatesAndNames(t *testing.T) {
	reader, names := crowded(t, pickup, 1000, 100_000)
	reading, err := reader.Read("Ref 7: Ana claimed PHP 5.", names...)
	expectEqual(t, err, nil)
	expectEqual(t, reading.Template, 999)
}

const wallet = `{status=paid} Ref {reference:4 3 6}: {person} claimed PHP {amount}.`

func TestManyNamesThatFitAMask(t *testing.T) {
	reader, names := crowded(t, wallet, 20, 100_000)
	message := "Ref 5012 345 678901: MA*** D. claimed PHP 5."
	reading, err := reader.Read(message, names...)
	expectEqual(t, err, nil)
	expectEqual(t, reading.Template, 19)

	template, err := Propose(Example{message, names, reading.Notice})
	expectEqual(t, err, nil)
	expectEqual(t, template, wallet)
}

func TestMegabyteMasksAndNames(t *testing.T) {
	reader := mustReader(t, wallet)
	for _, unit := range []string{"*", "a*", "a", " Ana", " A.", " *"} {
		written := "A" + strings.Repeat(unit, 1<<20/len(unit))
		_, err := reader.Read("Ref 5012 345 678901: "+written+" not claimed PHP 5.", "Ana Cruz")
		if unmatched := new(UnmatchedError); !errors.As(err, &unmatched) {
			t.Errorf("%q: got %v", unit, err)
		}
	}

	long := "Ana" + strings.Repeat(" Cruz", 1<<20/5)
	_, err := reader.Read("Ref 5012 345 678901: A** C. claimed PHP 5.", long)
	expectEqual(t, err, nil)
}

func TestMegabyteExampleOfGroupsAndPeople(t *testing.T) {
	message := strings.Repeat(" Ref 5012 345 to JU** D. today.", 1<<15)
	template, err := Propose(Example{message, []string{"Juan Dela Cruz"}, Notice{Status: Paid, Reference: "5012345"}})
	expectEqual(t, err, nil)
	expectEqual(t, template, "{status=paid}"+strings.Repeat(" Ref {reference:4 3} to {person} today.", 1<<15))
}

func TestManyExamples(t *testing.T) {
	var examples []Example
	for i := range 300 {
		reference := fmt.Sprint("PH-", i)
		message := fmt.Sprintf("Ref %s: your transfer of PHP %d was %s at our branch today. Thank you.", reference, 100+i, word(i))
		examples = append(examples, Example{Message: message, Labels: Notice{statuses[i%2], reference, Centavos(int64(100+i) * 100), Money{}}})
	}
	_, err := Propose(examples...)
	expectEqual(t, err, nil)
}

func TestManyExamplesWithJoinedSumsAndZeros(t *testing.T) {
	var examples []Example
	for i := range int64(300) {
		message := fmt.Sprintf("Ref A%d paid. Amt%d. Total %[2]d. Fee: waived. Balance: PHP %d.", i, 1000+i, i%2)
		examples = append(examples, Example{Message: message, Labels: Notice{Paid, fmt.Sprint("A", i), Centavos((1000 + i) * 100), Centavos(0)}})
	}
	template, err := Propose(examples...)
	expectEqual(t, err, nil)
	expectEqual(t, template, "{status=paid}{fee=0} Ref {reference} paid. Amt{amount}. Total {amount}. Fee: waived. Balance: PHP {number}.")
}

func TestLongExamples(t *testing.T) {
	labels := Notice{Status: Paid, Reference: "A1"}
	footer := strings.Repeat(" Terms apply.", 1000)
	template, err := Propose(Example{Message: "A1 paid." + footer, Labels: labels}, Example{Message: "A1 sent." + footer, Labels: labels})
	expectEqual(t, err, nil)
	expectEqual(t, template, "{status=paid} {reference} (paid|sent)."+footer)
}

func TestMegabyteExample(t *testing.T) {
	_, err := Propose(Example{Message: "1 " + strings.Repeat("1-", 1<<19) + "2", Labels: Notice{Status: Paid, Reference: "1"}})
	expectEqual(t, err, nil)
}

// Each of these dates could hold the fee, which once set off a search of the whole example.
func TestMegabyteExampleOfDates(t *testing.T) {
	message := "A1" + strings.Repeat(" 1", 1<<18) + strings.Repeat(" May 15.", 1<<16) + " Fee 15"
	_, err := Propose(Example{Message: message, Labels: Notice{Status: Paid, Reference: "A1", Fee: Centavos(1500)}})
	expectEqual(t, err, nil)
}

func TestManyDaysThatEqualTheFee(t *testing.T) {
	example := func(line string, count int, fee int64) Example {
		return Example{Message: "A1" + strings.Repeat(line, count), Labels: Notice{Status: Paid, Reference: "A1", Fee: Centavos(fee)}}
	}
	_, err := Propose(example(" Fee 15 Jan 15.", 1<<16, 1500))
	expectEqual(t, err, &ExamplesError{"example 0 doesn't show which number is which, so add one like it with other values"})

	template, err := Propose(example(" Fee 15 Jan 15.", 1000, 1500), example(" Fee 20 Jan 16.", 1000, 2000))
	expectEqual(t, err, nil)
	expectEqual(t, template, "{status=paid} {reference}"+strings.Repeat(" Fee {fee} {date}.", 1000))
}

func TestRunningOutOfMemoryEndsOnlyTheCall(t *testing.T) {
	reader := mustReader(t, pickup)
	defer func(limit uint) { MaxCallMemory = limit }(MaxCallMemory)
	MaxCallMemory = 20 << 20

	_, err := reader.Read(strings.Repeat("!", 1<<20))
	expectEqual(t, err, ErrOutOfMemory)

	// Aligning two examples takes memory in proportion to the product of their lengths.
	long := Example{Message: "A1" + strings.Repeat(" po", 5000), Labels: Notice{Status: Paid, Reference: "A1"}}
	_, err = Propose(long, long)
	expectEqual(t, err, ErrOutOfMemory)

	_, err = reader.Read("Ref 7: Ana claimed PHP 5.", "Ana")
	expectEqual(t, err, nil)
}

func BenchmarkRead(b *testing.B) {
	for _, size := range [][2]int{{20, 1}, {20, 10_000}} {
		b.Run(fmt.Sprintf("%d templates, %d names", size[0], size[1]), func(b *testing.B) {
			reader, names := crowded(b, pickup, size[0], size[1])
			for b.Loop() {
				if _, err := reader.Read("Ref PH-1001: Ana claimed PHP 5,000.00. Fee: PHP 50.", names...); err != nil {
					b.Fatal(err)
				}
			}
		})
	}
}

// Every name but the last is a Maria, so the first of these fits them all.
func BenchmarkReadPerson(b *testing.B) {
	for _, written := range []string{"MA*** D.", "A**"} {
		for _, templateCount := range []int{1, 20} {
			b.Run(fmt.Sprintf("%s, %d templates, 10000 names", written, templateCount), func(b *testing.B) {
				reader, names := crowded(b, wallet, templateCount, 10_000)
				for b.Loop() {
					if _, err := reader.Read("Ref 5012 345 678901: "+written+" claimed PHP 5,000.00.", names...); err != nil {
						b.Fatal(err)
					}
				}
			})
		}
	}
}
