// The demo is a small stand-in for the remittance service. It keeps the transfers, the messages
// and the approved templates, and follows a partner through a change of wording.
package main

import (
	"fmt"
	"log"

	texts "payouttexts"
)

type transfer struct {
	recipient string
	amount    texts.Money
	status    texts.Status
}

type service struct {
	transfers map[string]*transfer
	templates []string
	reader    *texts.Reader
	// held has the messages that are waiting for a person or for a new template.
	held []string
}

// approve adds a template, and tries the held messages again.
func (s *service) approve(template string) error {
	templates := append(s.templates, template)
	reader, err := texts.NewReader(templates...)
	if err != nil {
		return err
	}
	s.templates, s.reader = templates, reader

	held := s.held
	s.held = nil
	for _, message := range held {
		s.receive(message)
	}
	return nil
}

func (s *service) receive(message string) {
	fmt.Println(">", message)
	notice, err := s.apply(message)
	if err != nil {
		s.held = append(s.held, message)
		fmt.Println("  held:", err)
		return
	}
	fmt.Printf("  %s is %s (amount %s, fee %s)\n", notice.Reference, notice.Status, notice.Amount, notice.Fee)
}

// apply updates a transfer. The library only says what a message says, so it's the service that
// checks this against its own records.
func (s *service) apply(message string) (texts.Notice, error) {
	var recipients []string
	for _, t := range s.transfers {
		recipients = append(recipients, t.recipient)
	}
	reading, err := s.reader.Read(message, recipients...)
	if err != nil {
		return texts.Notice{}, err
	}

	t, ok := s.transfers[reading.Reference]
	if !ok {
		return texts.Notice{}, fmt.Errorf("there's no transfer %s", reading.Reference)
	}
	// Now that the transfer is known, only its own recipient's name will do.
	if _, err := s.reader.Read(message, t.recipient); err != nil {
		return texts.Notice{}, fmt.Errorf("the recipient is %s: %w", t.recipient, err)
	}
	if reading.Amount.Given && reading.Amount != t.amount {
		return texts.Notice{}, fmt.Errorf("we sent %s, not %s", t.amount, reading.Amount)
	}
	t.status = reading.Status
	return reading.Notice, nil
}

func newService() (*service, error) {
	s := &service{transfers: map[string]*transfer{
		"PH-1001": {"Maria Santos", texts.Centavos(5000_00), texts.Pending},
		"PH-1002": {"Jose Peña", texts.Centavos(12500_50), texts.Pending},
		"PH-1003": {"Ana Dela Cruz", texts.Centavos(800_00), texts.Pending},
	}}
	return s, s.approve(`{status=paid} Ref {reference}: {name} (claimed|picked up) PHP {amount}. [Fee: PHP {fee}.]`)
}

// labeled has messages in the partner's new wording, which a person has read.
var labeled = []texts.Example{{
	Message: "Ang P2,000.00 (Ref PH-0901) ay nakuha na ni Ben Reyes noong Enero 5. Bayad: P20. Salamat!",
	Names:   []string{"Ben Reyes"},
	Labels:  texts.Notice{Status: texts.Paid, Reference: "PH-0901", Amount: texts.Centavos(2000_00), Fee: texts.Centavos(20_00)},
}, {
	Message: "Ang P750 (Ref PH-0902) ay natanggap na ni Luz Tan noong Enero 6. Salamat!",
	Names:   []string{"Luz Tan"},
	Labels:  texts.Notice{Status: texts.Paid, Reference: "PH-0902", Amount: texts.Centavos(750_00)},
}, {
	Message: "Ang P300 (Ref PH-0903) ay hindi naipadala. Salamat!",
	Labels:  texts.Notice{Status: texts.Failed, Reference: "PH-0903", Amount: texts.Centavos(300_00)},
}}

func main() {
	s, err := newService()
	if err != nil {
		log.Fatal(err)
	}
	s.receive("Ref PH-1001: MARIA SANTOS claimed PHP5,000.00. Fee: PHP 50.")
	s.receive("Ref PH-1003: Ana Dela Cruz never claimed PHP 800.")
	s.receive("Ang P12,500.50 (Ref PH-1002) ay natanggap na ni Jose Peña noong Enero 9. Bayad: P125. Salamat!")

	proposed, err := texts.Propose(labeled...)
	if err != nil {
		log.Fatal(err)
	}
	fmt.Printf("\nProposed for review:\n%s\n\nOnce it's approved:\n", proposed)
	if err := s.approve(proposed); err != nil {
		log.Fatal(err)
	}
}
