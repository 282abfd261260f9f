package reach

import (
	"io/fs"
	"os"
	"os/exec"
	"path/filepath"
	"testing"
)

const vendoringCaller = `package main

import (
	"fmt"

	"reach"
)

func main() {
	plan, err := reach.PlacePosts(reach.Region{Target: 445}, 8, nil)
	fmt.Print(plan.Unplaced, err)
}
`

// runGo runs the go command in a folder, and returns what it printed.
func runGo(t *testing.T, folder string, args ...string) string {
	t.Helper()
	command := exec.Command("go", args...)
	command.Dir, command.Stderr = folder, os.Stderr
	output, err := command.Output()
	if err != nil {
		t.Fatalf("go %v: %v", args, err)
	}
	return string(output)
}

// vendoringModule sets up a caller as README.md says to, vendors this package, and returns its folder.
func vendoringModule(t *testing.T) string {
	t.Helper()
	here, err := os.Getwd()
	if err != nil {
		t.Fatal(err)
	}

	module := t.TempDir()
	if err := os.WriteFile(filepath.Join(module, "main.go"), []byte(vendoringCaller), 0o644); err != nil {
		t.Fatal(err)
	}
	runGo(t, module, "mod", "init", "planner")
	runGo(t, module, "mod", "edit", "-require", "reach@v0.0.0", "-replace", "reach="+here)
	runGo(t, module, "mod", "vendor")
	return module
}

func TestAVendoredCopyRuns(t *testing.T) {
	if output := runGo(t, vendoringModule(t), "run", "-mod=vendor", "."); output != "8 <nil>" {
		t.Errorf("the caller printed %q", output)
	}
}

// A file can be missed and the caller still build, as with the licenses that a release has to ship.
func TestVendoringKeepsEveryFileOfTheLibrary(t *testing.T) {
	vendored := filepath.Join(vendoringModule(t), "vendor", "reach")
	err := filepath.WalkDir("lib", func(path string, _ fs.DirEntry, err error) error {
		if _, missing := os.Stat(filepath.Join(vendored, path)); missing != nil {
			t.Errorf("%s wasn't vendored", path)
		}
		return err
	})
	if err != nil {
		t.Fatal(err)
	}
}
