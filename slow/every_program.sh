#!/bin/sh
# Proves and releases programs that have added the package: README.md's examples, one that can make
# any call, and some that make only one or two. Run it from the project's top.
#
# A program proves the package's claims again, without its proofs/found/, and the search differs with
# the calls that it makes. A proof that takes a long search may pass in one program and fail in the
# next. So passing isn't enough here, and no proof may be long enough for stet to save it.
set -eu
. test/user/program.sh

run() {
  stet "$@" > "$scratch/log" 2>&1 < /dev/null || { cat "$scratch/log"; exit 1; }
  if [ -d proofs/found ]; then
    echo "These took a long search, and need more steps:" $(ls proofs/found)
    exit 1
  fi
}

prove_and_release() {
  run prove --fresh
  run release --fresh
}

echo "the package"
use_example 1
run add "$package" sound/doorbell
run prove deps --fresh

# `prove deps` saves nothing, so a copy of what was added shows whether any of its proofs are long.
cp -r deps/sound.doorbell "$scratch/copy"
(cd "$scratch/copy" && run prove --fresh)

for number in $(seq "$(grep -c '^```stet$' "$package/README.md")"); do
  echo "example $number"
  use_example "$number"
  prove_and_release
  expect_output "$shown"
done

echo "any call"
sed 's|^import doorbell|import sound/doorbell|' "$package/slow/any_call.stet" > src/main.stet
prove_and_release
printf '%s\n' 'add_edge 0 1000' 'set_capacity 64' 'advance 3000' 'status' | expect_output 'ok
ok
ok
(40, 1847, 1000)'

while read -r calls; do
  echo "$calls"
  cat > src/main.stet <<PROGRAM
import sound/doorbell as d

fn main() {
  n = Env.args().size
  var out = List.filled(n, i16(0))
  $calls
  Console.print("{out}")
}
PROGRAM
  run release --fresh
done <<'CALLS'
var b = d.Buffer.new(n, n, n); b.add_edge(n, n)
var b = d.Buffer.new(n, n, n); b.advance(b.clocks_until(n))
var b = d.Buffer.new(n, n, n); _ = b.read(edit out)
var b = d.Buffer.new(n, n, n); b.set_rates(n + 1, n + 2)
var b = d.Buffer.new(n, n, n); b.set_capacity(n + 1)
if d.Buffer.new(n, n, n).is_settled() { out.clear() }
var b = d.Buffer.new(n, n, n); b.add_edge(n, n); b.set_capacity(n + 1)
var c = d.Chip.new(); c.strike(n, d.Tone.of(F64(n), n) else return); c.hush(n)
var c = d.Chip.new(), b = d.Buffer.new(n, n, n); c.run(n, edit b)
var b = d.Doorbell.new(n); b.ring(d.Chime.trill.notes())
var b = d.Doorbell.new(n); b.render(edit out)
var b = d.Doorbell.new(n); b.set_sample_rate(d.choose_sample_rate(n, n, n))
if d.Doorbell.new(n).is_ringing() { out.clear() }
CALLS

echo "Every program was released."
