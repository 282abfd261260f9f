package reach

import (
	"io/fs"
	"os"
	"os/exec"
	"path/filepath"
	"strings"
	"testing"
)

const callerSource = `package main

import (
	"fmt"

	"reach"
)

func main() {
	plan, err := reach.PlacePosts(reach.Region{Target: 445}, 8, nil)
	fmt.Print(plan.Unplaced, err)
}
`

// runGo runs the go command in a folder, and returns what it printed.
func runGo(t *testing.T, folder string, args ...string) string {
	t.Helper()
	command := exec.Command("go", args...)
	command.Dir, command.Stderr = folder, os.Stderr
	output, err := command.Output()
	if err != nil {
		t.Fatalf("go %v: %v", args, err)
	}
	return string(output)
}

// oddName has every printable ASCII character that Go lets a cgo package's path have, and some others.
func oddName() string {
	name := "é – コピー"
	for c := ' '; c <= '~'; c++ {
		if !strings.ContainsRune(`/\"`, c) {
			name += string(c)
		}
	}
	return name
}

// callingModule sets up a caller as README.md says to for vendoring, and returns its folder. That has
// an odd name, and Go sees the package as inside it.
func callingModule(t *testing.T) string {
	t.Helper()
	here, err := os.Getwd()
	if err != nil {
		t.Fatal(err)
	}

	module := filepath.Join(t.TempDir(), oddName())
	if err := os.Mkdir(module, 0o755); err != nil {
		t.Fatal(err)
	}

	// Go can't vendor from a path that has a space, and this folder's may.
	if err := os.Symlink(here, filepath.Join(module, "reach")); err != nil {
		t.Fatal(err)
	}
	if err := os.WriteFile(filepath.Join(module, "main.go"), []byte(callerSource), 0o644); err != nil {
		t.Fatal(err)
	}
	runGo(t, module, "mod", "init", "planner")
	runGo(t, module, "mod", "edit", "-require", "reach@v0.0.0", "-replace", "reach=./reach")
	return module
}

func vendoringModule(t *testing.T) string {
	t.Helper()
	module := callingModule(t)
	runGo(t, module, "mod", "vendor")
	return module
}

func TestACallerRunsWhateverItsFolderIsNamed(t *testing.T) {
	if output := runGo(t, callingModule(t), "run", "."); output != "8 <nil>" {
		t.Errorf("the caller printed %q", output)
	}
}

func TestAVendoredCopyRuns(t *testing.T) {
	if output := runGo(t, vendoringModule(t), "run", "-mod=vendor", "."); output != "8 <nil>" {
		t.Errorf("the caller printed %q", output)
	}
}

// A file can be missed and the caller still build, as with the licenses that a release has to ship.
func TestVendoringKeepsEveryFileOfTheLibrary(t *testing.T) {
	vendored := filepath.Join(vendoringModule(t), "vendor", "reach")
	err := filepath.WalkDir("lib", func(path string, _ fs.DirEntry, err error) error {
		if _, missing := os.Stat(filepath.Join(vendored, path)); missing != nil {
			t.Errorf("%s wasn't vendored", path)
		}
		return err
	})
	if err != nil {
		t.Fatal(err)
	}
}
