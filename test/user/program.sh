# Makes a new program outside the package, as a user would, and leaves the shell in its folder. It has
# an empty cache, so no proof is remembered from an earlier run. Source this from the project's top.

package=$PWD
scratch=$(mktemp -d)
trap 'rm -rf "$scratch"' EXIT
export STET_CACHE="$scratch/cache"

stet new "$scratch/program" tool > /dev/null
cd "$scratch/program"
rm -r src/* test

# Prints one of README.md's blocks in a language. The first is number 1.
readme_block() {
  awk -v fence="\`\`\`$1" -v wanted="$2" '
    /^```/ { is_wanted = $0 == fence && ++count == wanted; next }
    is_wanted
  ' "$package/README.md"
}

# Makes one of README.md's examples the main file, and sets `shown` to what README.md says it prints.
use_example() {
  readme_block stet "$1" > src/main.stet
  shown=$(readme_block text "$1")
  [ -n "$shown" ] || { echo "README.md doesn't say what example $1 prints"; exit 1; }
}

# Runs the released program, and compares what it prints.
expect_output() {
  output=$(out/main)
  [ "$output" = "$1" ] || { echo "expected '$1', but got '$output'"; exit 1; }
}
