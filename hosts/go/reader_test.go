package payouttexts

import (
	"fmt"
	"reflect"
	"runtime"
	"sync"
	"testing"
)

const pickup = `{status=paid} Ref {reference}: {name} claimed PHP {amount}. [Fee: PHP {fee}.]`

func mustReader(t testing.TB, templates ...string) *Reader {
	t.Helper()
	reader, err := NewReader(templates...)
	if err != nil {
		t.Fatal(err)
	}
	return reader
}

func expectEqual(t *testing.T, got, want any) {
	t.Helper()
	if !reflect.DeepEqual(got, want) {
		t.Errorf("got %#v, want %#v", got, want)
	}
}

func TestRead(t *testing.T) {
	reader := mustReader(t, `{status=failed} {reference} failed`, pickup)
	for fee, want := range map[string]Money{"": {}, "Fee: PHP 0.": Centavos(0), "Fee: PHP 7.5.": Centavos(750)} {
		reading, err := reader.Read("Ref AB-12: ANA PEÑA claimed PHP1,500.05. "+fee, "", "Ana Peña")
		expectEqual(t, err, nil)
		expectEqual(t, reading, Reading{Notice{Paid, "AB-12", Centavos(150005), want}, 1})
	}
}

func TestCutOff(t *testing.T) {
	reader := mustReader(t, `{status=paid} Ref {reference} paid. {cut} Fee: PHP {fee}. Thank you!`)
	for ending, want := range map[string]Money{"": {}, " Fee: PHP 1": {}, " Fee: PHP 15. Tha": Centavos(1500)} {
		reading, err := reader.Read("Ref A1 paid." + ending)
		expectEqual(t, err, nil)
		expectEqual(t, reading.Notice, Notice{Paid, "A1", Money{}, want})
	}

	_, err := NewReader(`{status=paid} Paid. {cut} Ref {reference}`)
	expectEqual(t, err, &TemplateError{0, "a message could match without giving a reference"})
}

func TestReadingsInDoubt(t *testing.T) {
	reader := mustReader(t,
		`{status=paid} Ref {reference} sent. {cut} Thank you!`,
		`{status=reversed} Ref {reference} sent. This transfer was reversed.`,
		`{status=paid} {reference}, PAID, {date}, {amount}`)
	for message, word := range map[string]string{"Ref A3 sent. Th": "Th", "A3, PAID, Jan 4, 2027": ""} {
		_, err := reader.Read(message)
		expectEqual(t, err, &UnmatchedError{word})
	}

	_, err := Propose(Example{Message: "A3, PAID, Jan 4, 2050", Labels: Notice{Paid, "A3", Centavos(2050_00), Money{}}})
	expectEqual(t, err, &ExamplesError{"example 0 has a labeled value that could be its date's year, so leave it out"})
}

func TestEachStatus(t *testing.T) {
	for _, status := range []Status{Paid, Pending, Failed, Cancelled, Reversed} {
		reading, _ := mustReader(t, fmt.Sprintf("{status=%s}{reference}", status)).Read("7")
		expectEqual(t, reading.Status, status)
	}
}

func TestUnmatched(t *testing.T) {
	for message, word := range map[string]string{"Ref 7: Ana never claimed PHP 5.": "never", "": "", "Ref\x00": "\x00"} {
		reading, err := mustReader(t, pickup).Read(message, "Ana")
		expectEqual(t, reading, Reading{})
		expectEqual(t, err, &UnmatchedError{word})
	}

	_, err := mustReader(t).Read("Ref 7")
	expectEqual(t, err, &UnmatchedError{"Ref"})
}

func TestAmbiguous(t *testing.T) {
	reading, err := mustReader(t, `{status=paid} {reference} {amount}`, `{status=paid} {reference} {fee}`).Read("A1 5")
	expectEqual(t, reading, Reading{})
	expectEqual(t, err, &AmbiguousError{[]Reading{
		{Notice{Paid, "A1", Centavos(500), Money{}}, 0},
		{Notice{Paid, "A1", Money{}, Centavos(500)}, 1},
	}})
}

func TestInvalidTemplate(t *testing.T) {
	_, err := NewReader(pickup, "Ref [no")
	expectEqual(t, err, &TemplateError{1, "the bracket at byte 4 is never closed"})
}

func TestInvalidUTF8LeavesTheReaderUsable(t *testing.T) {
	reader := mustReader(t, pickup)
	_, badMessage := reader.Read("Pe\xf1a")
	_, badName := reader.Read("Ref 7", "Pe\xf1a")
	_, badTemplate := NewReader("Pe\xf1a")
	for _, err := range []error{badMessage, badName, badTemplate} {
		expectEqual(t, err, ErrInvalidUTF8)
	}

	_, err := reader.Read("Ref 7: Ana claimed PHP 5.", "Ana")
	expectEqual(t, err, nil)
}

func TestGoroutinesShareAReader(t *testing.T) {
	reader := mustReader(t, pickup)
	var group sync.WaitGroup
	for worker := range 8 {
		group.Add(1)
		go func() {
			defer group.Done()
			for pesos := range int64(500) {
				reference := fmt.Sprintf("W%d-%d", worker, pesos)
				reading, _ := reader.Read(fmt.Sprintf("Ref %s: Ana claimed PHP %d.", reference, pesos), "Ana")
				expectEqual(t, reading.Notice, Notice{Paid, reference, Centavos(pesos * 100), Money{}})

				// Meanwhile, other calls stop, and other readers are collected.
				if pesos%100 == 0 {
					_, _ = reader.Read("\xff")
					_, _ = NewReader(pickup)
					runtime.GC()
				}
			}
		}()
	}
	group.Wait()
}
