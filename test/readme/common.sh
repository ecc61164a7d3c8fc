# What the scripts that try README.md's examples share. They start in the package's folder.
set -eu

package=$PWD
scratch=$(mktemp -d)
trap 'rm -rf "$scratch"' EXIT

# Prints the block of code that follows `<!-- example: NAME -->` in README.md.
print_example() {
  awk -v mark="<!-- example: $1 -->" '
    $0 == mark { is_marked = 1 }
    is_marked && /^```/ { if (inside) exit; inside = 1; next }
    inside
    END { if (!inside) { print "README.md has no " mark > "/dev/stderr"; exit 1 } }
  ' "$package/README.md"
}

# Moves to a new project, whose main.stet is the example with this name, edited by the other
# arguments to sed. Each check starts with this, so that it sees no other check's files.
start_project() {
  cd "$(mktemp -d "$scratch/XXXXXX")"
  cp "$package/package.stet" .
  stet add "$package" scope/timeouts
  example=$(print_example "$1")
  shift
  printf '%s\n' "$example" | sed -e '' "$@" > main.stet
}

# Runs a file of tests from test/readme/ against main.stet. It isn't named .tests there, since it
# only compiles beside its example.
run_tests() {
  cp "$package/test/readme/$1.txt" main.tests
  stet test main.tests
}

# Expects main.stet to run to its end, and print this. It's run by a test, where time is simulated,
# so that a busy machine can't change which calls finish.
expect_output() {
  printed=$1
  cat > main.tests <<TEST
import system { FakeLog, FakeStdout }

test "README.md's example prints what it should" {
  var stdout = FakeStdout.new()
  code = with Console = edit stdout, Log = FakeLog.new() { main() }
  expect code == 0
  expect stdout.out.utf8_lossy() == "$printed"
}
TEST
  stet test main.tests
}
