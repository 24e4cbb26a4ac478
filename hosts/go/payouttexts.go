// Package payouttexts reads payout partners' free-text notices by matching them against templates.
package payouttexts

// All use of C is in this file, since cgo can't share the header's types between files.

// #cgo LDFLAGS: ${SRCDIR}/lib/libpayout_texts.a
// #include <stdlib.h>
// #include "lib/payout_texts.h"
import "C"

import (
	_ "embed"
	"fmt"
	"runtime"
	"slices"
	"unicode/utf8"
	"unsafe"
)

// Go's build cache doesn't look at an archive in LDFLAGS, but it does look at an embedded file.
//
//go:embed lib/libpayout_texts.a
var _ string

// Reader holds a partner's approved templates. Any number of goroutines may use one at once, and
// its memory is freed when it's collected.
type Reader struct {
	handle C.payout_texts_Reader
}

// NewReader parses templates. If one is invalid, the error is a *TemplateError.
func NewReader(templates ...string) (*Reader, error) {
	heap := newHeap()
	handle, err := parseTemplates(heap, templates)
	if err != nil {
		freeHeap(heap)
		return nil, err
	}

	reader := &Reader{handle}
	runtime.AddCleanup(reader, freeHeap, heap)
	return reader, nil
}

func parseTemplates(heap *C.payout_texts_Heap, templates []string) (handle C.payout_texts_Reader, err error) {
	var lent loan
	defer lent.Unpin()

	var result C.payout_texts_ReaderOrInvalidTemplate
	if err := lent.call(func() C.payout_texts_TryStatus {
		return C.payout_texts_try_Reader_new(heap, lent.texts(templates), &result)
	}); err != nil {
		return handle, err
	}
	if result.kind == C.payout_texts_ReaderOrInvalidTemplate_ok {
		return *member[C.payout_texts_Reader](&result.anon0), nil
	}

	invalid := member[C.payout_texts_InvalidTemplate](&result.anon0)
	var reason C.payout_texts_Text
	if err := lent.call(func() C.payout_texts_TryStatus {
		return C.payout_texts_try_explain_invalid_template(heap, invalid, &reason)
	}); err != nil {
		return handle, err
	}
	return handle, &TemplateError{Index: int(invalid.index), Reason: goString(reason)}
}

// Read returns the message's only reading. If it has none, the error is an *UnmatchedError, and if
// it has several, an *AmbiguousError.
//
// names has the people and places that {name} or {person} may take, such as the recipients of the
// partner's open transfers, and its branches.
func (r *Reader) Read(message string, names ...string) (Reading, error) {
	defer runtime.KeepAlive(r)
	heap := newHeap()
	defer freeHeap(heap)
	var lent loan
	defer lent.Unpin()

	var outcome C.payout_texts_Outcome
	if err := lent.call(func() C.payout_texts_TryStatus {
		return C.payout_texts_try_Reader_read(heap, &r.handle, lent.str(message), lent.texts(names), &outcome)
	}); err != nil {
		return Reading{}, err
	}

	switch outcome.kind {
	case C.payout_texts_Outcome_matched:
		return goReading(*member[C.payout_texts_Reading](&outcome.anon0)), nil
	case C.payout_texts_Outcome_ambiguous:
		list := member[C.payout_texts_ReadingList](&outcome.anon0)
		ambiguous := &AmbiguousError{}
		for _, reading := range unsafe.Slice(list.data, list.size) {
			ambiguous.Readings = append(ambiguous.Readings, goReading(reading))
		}
		return Reading{}, ambiguous
	default:
		return Reading{}, &UnmatchedError{StoppedAt: goString(*member[C.payout_texts_Text](&outcome.anon0))}
	}
}

// Propose works out a template that extracts exactly the labels of each example, for a person to
// review. If the examples don't allow one, the error is an *ExamplesError.
func Propose(examples ...Example) (string, error) {
	heap := newHeap()
	defer freeHeap(heap)
	var lent loan
	defer lent.Unpin()

	lentExamples, err := lent.examples(examples)
	if err != nil {
		return "", err
	}

	var result C.payout_texts_TextOrRefusal
	if err := lent.call(func() C.payout_texts_TryStatus {
		return C.payout_texts_try_propose(heap, lentExamples, &result)
	}); err != nil {
		return "", err
	}
	if result.kind == C.payout_texts_TextOrRefusal_ok {
		return goString(*member[C.payout_texts_Text](&result.anon0)), nil
	}

	var reason C.payout_texts_Text
	if err := lent.call(func() C.payout_texts_TryStatus {
		return C.payout_texts_try_explain_refusal(heap, member[C.payout_texts_Refusal](&result.anon0), &reason)
	}); err != nil {
		return "", err
	}
	return "", &ExamplesError{Reason: goString(reason)}
}

func goReading(reading C.payout_texts_Reading) Reading {
	return Reading{Notice: goNotice(reading.notice), Template: int(reading.template_)}
}

var statuses = []Status{
	C.payout_texts_Status_paid:      Paid,
	C.payout_texts_Status_pending:   Pending,
	C.payout_texts_Status_failed:    Failed,
	C.payout_texts_Status_cancelled: Cancelled,
	C.payout_texts_Status_reversed:  Reversed,
}

func goNotice(notice C.payout_texts_Notice) Notice {
	return Notice{
		Status:    statuses[notice.status],
		Reference: goString(notice.reference),
		Amount:    goMoney(notice.amount),
		Fee:       goMoney(notice.fee),
	}
}

func goMoney(pesos C.payout_texts_Decimal2OrNone) Money {
	if !pesos.is_some {
		return Money{}
	}
	return Centavos(int64(pesos.value))
}

func cMoney(money Money) C.payout_texts_Decimal2OrNone {
	return C.payout_texts_Decimal2OrNone{is_some: C.bool(money.Given), value: C.payout_texts_Decimal2(money.Centavos)}
}

// MaxCallMemory is how many bytes one call may use before it fails with ErrOutOfMemory, so that
// a huge input can't take the service down. Zero means no limit. Set it before making any calls.
var MaxCallMemory uint = 1 << 30

// A heap holds all that a call allocates. It lives in C's memory, since the library points to it.
func newHeap() *C.payout_texts_Heap {
	heap := (*C.payout_texts_Heap)(C.malloc(C.sizeof_payout_texts_Heap))
	*heap = C.payout_texts_Heap{limit: C.size_t(MaxCallMemory)}
	return heap
}

func freeHeap(heap *C.payout_texts_Heap) {
	C.payout_texts_free_heap(heap)
	C.free(unsafe.Pointer(heap))
}

// A loan lets the library read Go's memory in place, until Unpin is called.
type loan struct {
	runtime.Pinner
	hasInvalidUTF8 bool
}

// call returns an error if the library refuses an argument, panics or runs out of memory.
func (l *loan) call(export func() C.payout_texts_TryStatus) error {
	// The reason for a stop is kept by the thread.
	runtime.LockOSThread()
	defer runtime.UnlockOSThread()

	switch status := export(); {
	case status == C.payout_texts_RETURNED:
		return nil
	case status == C.payout_texts_OUT_OF_MEMORY:
		return ErrOutOfMemory
	case l.hasInvalidUTF8:
		return ErrInvalidUTF8
	default:
		return fmt.Errorf("payout texts: %s", C.GoString(C.payout_texts_stopped()))
	}
}

func (l *loan) text(s string) C.payout_texts_Text {
	l.hasInvalidUTF8 = l.hasInvalidUTF8 || !utf8.ValidString(s)
	data := unsafe.StringData(s)
	l.Pin(data)
	return C.payout_texts_Text{data: (*C.char)(unsafe.Pointer(data)), size: C.size_t(len(s))}
}

func (l *loan) str(s string) C.payout_texts_Str {
	text := l.text(s)
	return C.payout_texts_Str{data: text.data, size: text.size}
}

func (l *loan) texts(strings []string) C.payout_texts_TextSlice {
	texts := make([]C.payout_texts_Text, len(strings))
	for i, s := range strings {
		texts[i] = l.text(s)
	}
	l.Pin(unsafe.SliceData(texts))
	return C.payout_texts_TextSlice{data: unsafe.SliceData(texts), size: C.size_t(len(texts))}
}

func (l *loan) examples(examples []Example) (C.payout_texts_ExampleSlice, error) {
	lent := make([]C.payout_texts_Example, len(examples))
	for i, example := range examples {
		status := slices.Index(statuses, example.Labels.Status)
		if status < 0 {
			reason := fmt.Sprintf("example %d has the unknown status %q", i, example.Labels.Status)
			return C.payout_texts_ExampleSlice{}, &ExamplesError{Reason: reason}
		}
		for _, sum := range []Money{example.Labels.Amount, example.Labels.Fee} {
			if !sum.Given && sum.Centavos != 0 {
				reason := fmt.Sprintf("example %d has centavos in a sum that isn't marked as given", i)
				return C.payout_texts_ExampleSlice{}, &ExamplesError{Reason: reason}
			}
		}

		names := l.texts(example.Names)
		lent[i] = C.payout_texts_Example{
			message: l.text(example.Message),
			names:   C.payout_texts_TextList{data: names.data, size: names.size},
			labels: C.payout_texts_Notice{
				status:    C.payout_texts_Status(status),
				reference: l.text(example.Labels.Reference),
				amount:    cMoney(example.Labels.Amount),
				fee:       cMoney(example.Labels.Fee),
			},
		}
	}
	l.Pin(unsafe.SliceData(lent))
	return C.payout_texts_ExampleSlice{data: unsafe.SliceData(lent), size: C.size_t(len(lent))}, nil
}

func goString(text C.payout_texts_Text) string {
	return string(unsafe.Slice((*byte)(unsafe.Pointer(text.data)), text.size))
}

// member views a C union, which cgo gives as bytes, as one of its members.
func member[Member, Union any](union *Union) *Member {
	return (*Member)(unsafe.Pointer(union))
}
