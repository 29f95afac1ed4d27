#!/bin/sh
# Builds the library for Go, and runs Go's tests of it. It starts in the package's folder.
set -e

stet build mechanism.stet --lib c -o hosts/go/mechanism/lib
cd hosts/go
go vet ./...
go test -count=1 ./...
