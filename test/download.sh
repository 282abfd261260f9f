#!/bin/sh
# Follows README.md in a folder with the name that a second download gets. It starts in the
# project's folder.
set -eu

top=$(mktemp -d)
trap 'rm -rf "$top"' EXIT
project="$top/reach (1)"

# hosts.sh may be writing hosts/go/lib just now, so that isn't copied.
mkdir -p "$project/hosts/go"
cp -R README.md ./*.stet proofs "$project"
cp -R hosts/go/*.* hosts/go/demo "$project/hosts/go"
cd "$project"

expect() {
  [ "$1" = "$2" ] || { printf 'got:\n%s\nwant:\n%s\n' "$1" "$2"; exit 1; }
}

# Starts a module in a new folder, with README.md's first program and this path to the package.
new_caller() {
  mkdir "$1"
  cd "$1"
  sed -n '/^package main$/,/^}$/p' "$project/README.md" > main.go
  go mod init planner
  go mod edit -require reach@v0.0.0 -replace "reach=$2"
}

stet build --lib c reach.stet -o hosts/go/lib
cd hosts/go
expect "$(go run ./demo 8 | head -n 1)" "Posts: 8 placed, 0 unplaced"

# These tests link to the package by its path. hosts.sh runs the rest.
go test -count=1 -run Vendor .

printed='[100 100 0] [2]
[225 225 0] [5] 3'

new_caller "$top/beside" "../reach (1)/hosts/go"
expect "$(go run .)" "$printed"

ln -s "../reach (1)/hosts/go" reach
go mod edit -replace reach=./reach
go mod vendor
expect "$(go run -mod=vendor .)" "$printed"

new_caller "$project/inside" ../hosts/go
go mod vendor
expect "$(go run -mod=vendor .)" "$printed"
