// The demo is a small stand-in for the remittance service. It keeps the transfers, the messages
// and the approved templates, and follows a partner through a change of wording. Then it follows
// an e-wallet, which masks names and writes references in groups.
package main

import (
	"fmt"
	"log"

	texts "payouttexts"
)

type transfer struct {
	recipient string
	amount    texts.Money
	status    texts.Status
	// asOf is the number of the message that gave the status.
	asOf int
}

// Messages are numbered from 1, in the order that they arrive.
type message struct {
	number int
	text   string
}

// A service deals with one partner.
type service struct {
	transfers map[string]*transfer
	templates []string
	reader    *texts.Reader
	received  int
	// held has the messages that are waiting for a person or for a new template.
	held []message
}

// approve adds a template, and tries the held messages again.
func (s *service) approve(template string) error {
	templates := append(s.templates, template)
	reader, err := texts.NewReader(templates...)
	if err != nil {
		return err
	}
	s.templates, s.reader = templates, reader

	held := s.held
	s.held = nil
	for _, m := range held {
		s.handle(m)
	}
	return nil
}

func (s *service) receive(text string) {
	s.received++
	s.handle(message{s.received, text})
}

func (s *service) handle(m message) {
	fmt.Println(">", m.text)
	notice, err := s.check(m.text)
	if err != nil {
		s.held = append(s.held, m)
		fmt.Println("  held:", err)
		return
	}

	// A message that was held may be out of date by the time that it can be read.
	t := s.transfers[notice.Reference]
	if m.number < t.asOf {
		fmt.Printf("  %s stays %s, as a later message said\n", notice.Reference, t.status)
		return
	}
	t.status, t.asOf = notice.Status, m.number
	fmt.Printf("  %s is %s (amount %s, fee %s)\n", notice.Reference, notice.Status, notice.Amount, notice.Fee)
}

// check reads a message. The library only says what a message says, so it's the service that
// checks this against its own records.
func (s *service) check(text string) (texts.Notice, error) {
	var recipients []string
	for _, t := range s.transfers {
		recipients = append(recipients, t.recipient)
	}
	reading, err := s.reader.Read(text, recipients...)
	if err != nil {
		return texts.Notice{}, err
	}

	t, ok := s.transfers[reading.Reference]
	if !ok {
		return texts.Notice{}, fmt.Errorf("there's no transfer %s", reading.Reference)
	}
	// Now that the transfer is known, only its own recipient's name will do. A masked name that
	// fitted above may have been anyone's.
	if _, err := s.reader.Read(text, t.recipient); err != nil {
		return texts.Notice{}, fmt.Errorf("the recipient is %s: %w", t.recipient, err)
	}
	if reading.Amount.Given && reading.Amount != t.amount {
		return texts.Notice{}, fmt.Errorf("we sent %s, not %s", t.amount, reading.Amount)
	}
	return reading.Notice, nil
}

func newService() (*service, error) {
	s := &service{transfers: map[string]*transfer{
		"PH-1001": {recipient: "Maria Santos", amount: texts.Centavos(5000_00), status: texts.Pending},
		"PH-1002": {recipient: "Jose Peña", amount: texts.Centavos(12500_50), status: texts.Pending},
		"PH-1003": {recipient: "Ana Dela Cruz", amount: texts.Centavos(800_00), status: texts.Pending},
	}}
	return s, s.approve(`{status=paid} Ref {reference}: {name} (claimed|picked up) PHP {amount}. [Fee: PHP {fee}.]`)
}

// labeled has messages in the partner's new wording, which a person has read.
var labeled = []texts.Example{{
	Message: "Ang P2,000.00 (Ref PH-0901) ay nakuha na ni Ben Reyes noong Enero 5. Bayad: P20. Salamat!",
	Names:   []string{"Ben Reyes"},
	Labels:  texts.Notice{Status: texts.Paid, Reference: "PH-0901", Amount: texts.Centavos(2000_00), Fee: texts.Centavos(20_00)},
}, {
	Message: "Ang P750 (Ref PH-0902) ay natanggap na ni Luz Tan noong Enero 6. Salamat!",
	Names:   []string{"Luz Tan"},
	Labels:  texts.Notice{Status: texts.Paid, Reference: "PH-0902", Amount: texts.Centavos(750_00)},
}, {
	Message: "Ang P300 (Ref PH-0903) ay hindi naipadala. Salamat!",
	Labels:  texts.Notice{Status: texts.Failed, Reference: "PH-0903", Amount: texts.Centavos(300_00)},
}}

// learn stands in for the person who reviews a proposal.
func (s *service) learn(examples ...texts.Example) error {
	proposed, err := texts.Propose(examples...)
	if err != nil {
		return err
	}
	fmt.Printf("\nProposed for review:\n%s\n\nOnce it's approved:\n", proposed)
	return s.approve(proposed)
}

func followPartner() error {
	s, err := newService()
	if err != nil {
		return err
	}
	s.receive("Ref PH-1001: MARIA SANTOS claimed PHP5,000.00. Fee: PHP 50.")
	s.receive("Ref PH-1003: Ana Dela Cruz never claimed PHP 800.")
	s.receive("Ang P12,500.50 (Ref PH-1002) ay natanggap na ni Jose Peña noong Enero 9. Bayad: P125. Salamat!")
	return s.learn(labeled...)
}

func followWallet() error {
	s := &service{transfers: map[string]*transfer{
		"7001002000345": {recipient: "Jose Peña", amount: texts.Centavos(1250_50), status: texts.Pending},
		"7001002000346": {recipient: "Maria Santos Reyes", amount: texts.Centavos(900_00), status: texts.Pending},
	}}
	err := s.learn(texts.Example{
		Message: "Sent PHP 500.00 to JU** D. Ref. No. 5012 345 678901.",
		Names:   []string{"Juan Dela Cruz"},
		Labels:  texts.Notice{Status: texts.Paid, Reference: "5012345678901", Amount: texts.Centavos(500_00)},
	})
	if err != nil {
		return err
	}
	s.receive("Sent PHP 1,250.50 to JO** P. Ref. No. 7001 002 000345.")
	s.receive("Sent PHP 900.00 to JO** P. Ref. No. 7001 002 000346.")
	return nil
}

func main() {
	if err := followPartner(); err != nil {
		log.Fatal(err)
	}
	fmt.Println("\nAn e-wallet joins, and a person labels its first notice.")
	if err := followWallet(); err != nil {
		log.Fatal(err)
	}
}
