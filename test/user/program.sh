# Makes a new program outside the package, as a user would, and leaves the shell in its folder. It has
# an empty cache, so no proof is remembered from an earlier run. Source this from the project's top.

package=$PWD
scratch=$(mktemp -d)
trap 'rm -rf "$scratch"' EXIT
export STET_CACHE="$scratch/cache"

stet new "$scratch/program" tool > /dev/null
cd "$scratch/program"
rm -r src/* test

# Makes one of README.md's examples the main file. The first is number 1.
use_example() {
  awk -v wanted="$1" '
    /^```/ { is_wanted = $0 == "```stet" && ++count == wanted; next }
    is_wanted
  ' "$package/README.md" > src/main.stet
}

# Runs the released program, and compares what it prints.
expect_output() {
  output=$(out/main)
  [ "$output" = "$1" ] || { echo "expected '$1', but got '$output'"; exit 1; }
}
