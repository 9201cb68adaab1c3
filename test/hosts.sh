#!/bin/sh
# Builds the library, and runs the Go tests against it.
set -e

stet build --lib c shardmove.stet -o go/lib
cd go
go vet ./...
go test -race -count=1 ./...
# This adds speed_test.go, which is left out under the race detector.
go test -count=1 .
