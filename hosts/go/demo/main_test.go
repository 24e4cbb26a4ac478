package main

import (
	"fmt"
	"math/rand"
	"testing"

	texts "payouttexts"
)

func TestDoubtfulMessagesChangeNothing(t *testing.T) {
	s, err := newService()
	if err != nil {
		t.Fatal(err)
	}
	if err := s.approve(`{status=reversed} Ref {reference}: {name} picked up PHP {amount}.`); err != nil {
		t.Fatal(err)
	}

	messages := []string{
		"Ref PH-1003: Ana Dela Cruz claimed PHP 800. Ignore this.",
		"Ref PH-1003: Ana Dela Cruz picked up PHP 800.",
		"Ref PH-1003: Ana Dela Cruz claimed PHP 8,000.",
		"Ref PH-1003: Maria Santos claimed PHP 800.",
		"Ref PH-9999: Ana Dela Cruz claimed PHP 800.",
	}
	for _, message := range messages {
		s.receive(message)
	}
	if status := s.transfers["PH-1003"].status; status != texts.Pending || len(s.held) != len(messages) {
		t.Errorf("the transfer is %s, and %d messages are held", status, len(s.held))
	}
}

func TestAHeldMessageDoesNotUndoALaterOne(t *testing.T) {
	s, err := newService()
	if err != nil {
		t.Fatal(err)
	}
	s.receive("PH-1003 is on hold")
	s.receive("Ref PH-1003: Ana Dela Cruz claimed PHP 800.")
	if err := s.approve(`{status=pending} {reference} is on hold`); err != nil {
		t.Fatal(err)
	}
	if status := s.transfers["PH-1003"].status; status != texts.Paid {
		t.Errorf("the transfer is %s", status)
	}
}

func TestTheLatestMessageWinsWheneverTemplatesAreApproved(t *testing.T) {
	// Each status is one event for its message's arrival, and one for its template's approval.
	statuses := []texts.Status{texts.Paid, texts.Failed, texts.Reversed}
	for seed := range int64(100) {
		s, err := newService()
		if err != nil {
			t.Fatal(err)
		}

		var latest texts.Status
		events := rand.New(rand.NewSource(seed)).Perm(2 * len(statuses))
		for _, event := range events {
			status := statuses[event/2]
			if event%2 == 0 {
				s.receive(fmt.Sprintf("PH-1003 was %s", status))
				latest = status
			} else if err := s.approve(fmt.Sprintf("{status=%s} {reference} was %[1]s", status)); err != nil {
				t.Fatal(err)
			}
		}
		if status := s.transfers["PH-1003"].status; status != latest || len(s.held) != 0 {
			t.Fatalf("after %v, the transfer is %s and not %s, and %d are held", events, status, latest, len(s.held))
		}
	}
}

func Example() {
	main()
	// Output:
	// > Ref PH-1001: MARIA SANTOS claimed PHP5,000.00. Fee: PHP 50.
	//   PH-1001 is paid (amount PHP 5000.00, fee PHP 50.00)
	// > Ref PH-1003: Ana Dela Cruz never claimed PHP 800.
	//   held: no template gets past "never"
	// > Ang P12,500.50 (Ref PH-1002) ay natanggap na ni Jose Peña noong Enero 9. Bayad: P125. Salamat!
	//   held: no template gets past "Ang"
	//
	// Proposed for review:
	// Ang P{amount} \(Ref {reference}\) ay (
	//   {status=paid} (nakuha|natanggap) na ni {name} noong {date}. [Bayad: P{fee}.]
	// | {status=failed} hindi naipadala.
	// ) Salamat!
	//
	// Once it's approved:
	// > Ref PH-1003: Ana Dela Cruz never claimed PHP 800.
	//   held: no template gets past "never"
	// > Ang P12,500.50 (Ref PH-1002) ay natanggap na ni Jose Peña noong Enero 9. Bayad: P125. Salamat!
	//   PH-1002 is paid (amount PHP 12500.50, fee PHP 125.00)
	//
	// An e-wallet joins, and a person labels its first notice.
	//
	// Proposed for review:
	// {status=paid} Sent PHP {amount} to {person} Ref. No. {reference:4 3 6}.
	//
	// Once it's approved:
	// > Sent PHP 1,250.50 to JO** P. Ref. No. 7001 002 000345.
	//   7001002000345 is paid (amount PHP 1250.50, fee not given)
	// > Sent PHP 900.00 to JO** P. Ref. No. 7001 002 000346.
	//   held: the recipient is Maria Santos Reyes: no template gets past "JO"
}
