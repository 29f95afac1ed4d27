#!/bin/sh
# Builds the library for Go, and runs Go's tests of it. It starts in the package's folder.
set -e

stet build mechanism.stet --lib c -o hosts/go/mechanism/lib
cd hosts/go
go vet ./...
go test -count=1 ./...

# A job runner in a module of its own has to build from just what `go mod vendor` copies.
library=$PWD
runner=$(mktemp -d)
trap 'rm -rf "$runner"' EXIT
cp cmd/mechcheck/*.go "$runner"
cd "$runner"
go mod init runner
go mod edit -require mechanism-reader@v0.0.0 -replace mechanism-reader="$library"
go mod vendor
go test -mod=vendor -count=1 -run TestTidy .
