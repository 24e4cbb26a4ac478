package payouttexts

import (
	"errors"
	"testing"
)

func TestPropose(t *testing.T) {
	examples := []Example{
		{"Nakuha na ni Ana Peña ang P1,500 (Ref PH-1). Bayad: P15.", []string{"Ana Peña"}, Notice{Paid, "PH-1", Centavos(150000), Centavos(1500)}},
		{"Nakuha na ni Ben ang P80.50 (Ref PH-2).", []string{"Ben"}, Notice{Paid, "PH-2", Centavos(8050), Money{}}},
	}
	template, err := Propose(examples...)
	expectEqual(t, err, nil)
	expectEqual(t, template, `{status=paid} Nakuha na ni {name} ang P{amount} \(Ref {reference}\). [Bayad: P{fee}.]`)

	for _, example := range examples {
		reading, _ := mustReader(t, template).Read(example.Message, example.Names...)
		expectEqual(t, reading.Notice, example.Labels)
	}
}

func TestASumThatIsNotGivenIsNotDropped(t *testing.T) {
	_, err := Propose(Example{Message: "A1 paid 500", Labels: Notice{Status: Paid, Reference: "A1", Amount: Money{Centavos: 500_00}}})
	expectEqual(t, err, &ExamplesError{"example 0 has centavos in a sum that isn't marked as given"})
}

func TestProposeRefusals(t *testing.T) {
	example := func(status Status, amount, fee Money) Example {
		return Example{Message: "A1 5 5", Labels: Notice{status, "A1", amount, fee}}
	}
	paid, failed := example(Paid, Money{}, Money{}), example(Failed, Money{}, Money{})
	five, six := Centavos(500), Centavos(600)

	for reason, examples := range map[string][]Example{
		"there are no examples":                                                              nil,
		`example 1 has the unknown status ""`:                                                {paid, {}},
		"example 1 doesn't contain its labeled fee":                                          {paid, example(Paid, five, six)},
		"a template for example 0 would contradict the labels of example 1":                  {paid, failed},
		"example 0 doesn't show which number is which, so add one like it with other values": {example(Paid, five, five)},
	} {
		template, err := Propose(examples...)
		expectEqual(t, template, "")
		expectEqual(t, err, &ExamplesError{reason})
	}

	_, err := Propose(Example{Message: "A1 \xff", Labels: paid.Labels})
	expectEqual(t, err, ErrInvalidUTF8)
}

// The library's own claim about this starts only once Go has converted the labels.
func TestAProposalReadsBackTheCallersOwnLabels(t *testing.T) {
	var sums []Money
	for _, centavos := range []int64{-500, 0, 500, 700} {
		sums = append(sums, Money{centavos, false}, Money{centavos, true})
	}

	for _, status := range []Status{Paid, Pending, Failed, Cancelled, Reversed, "", "PAID"} {
		for _, amount := range sums {
			for _, fee := range sums {
				example := Example{Message: "A1 sent 5 fee 7", Labels: Notice{status, "A1", amount, fee}}
				template, err := Propose(example)
				if refusal := new(ExamplesError); errors.As(err, &refusal) {
					continue
				}
				reading, _ := mustReader(t, template).Read(example.Message)
				expectEqual(t, reading.Notice, example.Labels)
			}
		}
	}
}
