package payouttexts

import (
	"errors"
	"fmt"
)

// Status is what happened to a transfer.
type Status string

const (
	Paid      Status = "paid"
	Pending   Status = "pending"
	Failed    Status = "failed"
	Cancelled Status = "cancelled"
	Reversed  Status = "reversed"
)

// Money is a sum that a message may give. Its zero value means that the message gave none.
type Money struct {
	Centavos int64
	Given    bool
}

// Centavos returns a sum that was given.
func Centavos(n int64) Money { return Money{Centavos: n, Given: true} }

func (m Money) String() string {
	switch {
	case !m.Given:
		return "not given"
	case m.Centavos < 0:
		return fmt.Sprintf("%d centavos", m.Centavos)
	default:
		return fmt.Sprintf("PHP %d.%02d", m.Centavos/100, m.Centavos%100)
	}
}

// Notice is what a message says about a transfer.
type Notice struct {
	Status    Status
	Reference string
	Amount    Money
	Fee       Money
}

// Reading is one way to understand a message.
type Reading struct {
	Notice
	// Template is the position of the first template that reads the message this way.
	Template int
}

// Example is a message whose values are known.
type Example struct {
	Message string
	// Names has the people and places that the message names, which become {name} or {person}.
	Names  []string
	Labels Notice
}

// ExamplesError says why no template could be proposed. It numbers the examples from 0.
type ExamplesError struct {
	Reason string
}

func (e *ExamplesError) Error() string { return e.Reason }

// ErrInvalidUTF8 is returned by any call that's given a string that isn't UTF-8.
var ErrInvalidUTF8 = errors.New("the text isn't valid UTF-8")

// ErrOutOfMemory is returned by any call that can't get the memory that it needs.
var ErrOutOfMemory = errors.New("the call ran out of memory, or needs more than MaxCallMemory")

// TemplateError says which template is invalid, and why.
type TemplateError struct {
	Index  int
	Reason string
}

func (e *TemplateError) Error() string { return fmt.Sprintf("template %d: %s", e.Index, e.Reason) }

// AmbiguousError means that a message matches in ways that give different values.
type AmbiguousError struct {
	Readings []Reading
}

func (e *AmbiguousError) Error() string {
	return fmt.Sprintf("the message can be read in %d ways", len(e.Readings))
}

// UnmatchedError means that no template accounts for the whole message, or that the templates leave
// its only reading in doubt.
type UnmatchedError struct {
	// StoppedAt is the word, number or symbol that no template could get past. It's empty if
	// there's none, as when the message ended too soon.
	StoppedAt string
}

func (e *UnmatchedError) Error() string {
	if e.StoppedAt == "" {
		return "the message ends before any template does"
	}
	return fmt.Sprintf("no template gets past %q", e.StoppedAt)
}
