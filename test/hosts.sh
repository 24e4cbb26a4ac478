#!/bin/sh
# Builds the library for Go, and runs the Go tests.
set -e

stet build payout_texts.stet --lib c -o hosts/go/lib
cd hosts/go
go vet ./...
GOEXPERIMENT=cgocheck2 go test -count=1 ./...
