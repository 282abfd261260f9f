package reach

import (
	"os"
	"path/filepath"
	"regexp"
	"strings"
	"testing"
)

var (
	goBlock = regexp.MustCompile("(?s)```go\n(.*?)```")

	// An example shows its output in a comment on the line that prints it, or on a line of its own.
	shownLine = regexp.MustCompile(`(?m)^\s*(?:fmt\.Print.*\) +)?// (.*\n)`)
)

// checkPrintsAsShown runs a program as a caller of the package.
func checkPrintsAsShown(t *testing.T, module, program string) {
	t.Helper()
	if err := os.WriteFile(filepath.Join(module, "main.go"), []byte(program), 0o644); err != nil {
		t.Fatal(err)
	}

	shown := ""
	for _, match := range shownLine.FindAllStringSubmatch(program, -1) {
		shown += match[1]
	}
	if printed := runGo(t, module, "run", "."); printed != shown {
		t.Errorf("%s\nprinted:\n%s\nand README.md shows:\n%s", program, printed, shown)
	}
}

func TestTheReadmesExamplesPrintWhatTheyShow(t *testing.T) {
	readme, err := os.ReadFile("../../README.md")
	if err != nil {
		t.Fatal(err)
	}
	blocks := goBlock.FindAllStringSubmatch(string(readme), -1)
	if len(blocks) < 2 {
		t.Fatalf("README.md has %d Go examples", len(blocks))
	}

	module, first := callingModule(t), blocks[0][1]
	checkPrintsAsShown(t, module, first)
	for _, block := range blocks[1:] {
		checkPrintsAsShown(t, module, strings.TrimSuffix(first, "}\n")+block[1]+"}\n")
	}
}
