#!/bin/sh
# Imports the package into a new project, as README.md tells a controller to, with only the grants
# that it names. The README's examples have to pass there, and misuses have to be refused.
set -eu

package=$PWD
scratch=$(mktemp -d)
trap 'rm -rf "$scratch"' EXIT

# Prints the README's Nth block of Stet code.
example() {
  awk -v n="$1" '/^```/ { inside = ($0 == "```stet" && ++seen == n); next } inside' \
    "$package/README.md"
}

# Expects the error code $1 when the function $2 is added to the controller.
refused() {
  { example 1; echo; echo "$2"; } > src/main.stet
  if stet check > "$scratch/out" 2>&1 || ! grep -q "error: $1:" "$scratch/out"; then
    cat "$scratch/out"
    echo "expected the error $1 for: $2"
    exit 1
  fi
}

stet new "$scratch/controller" tool empty
cd "$scratch/controller"
stet add "$package" creamery/cheesemake
echo "  may use Clock, tasks" >> package.stet
example 1 > src/main.stet
example 2 > src/main.tests
stet test

# A copy of a batch would run its remaining actions a second time.
refused unmet-trait 'fn twin(batch: Batch) -> Batch { copy batch }'

# A controller can't run an action behind the batch's back, or rewrite its plan or recipe.
refused private-field 'fn reach(batch: Batch) { _ = batch.actions }'
refused private-field 'fn rewrite(edit batch: Batch) { batch.plan.rows.clear() }'
refused private-field 'fn empty(edit loaded: Recipe) { loaded.steps.clear() }'

# The controller that saves is killed between its steps, and then neither repeats nor skips one.
example 3 > src/main.stet
rm src/main.tests
sed 's/^limits src.main.stet$/&\n  may edit batch-17.record/' package.stet > granted
mv granted package.stet
stet build src/main.stet --dev -o saving
./saving > /dev/null 2> log &
pid=$!
until grep -qs '"completed_at":\["' batch-17.record; do
  kill -0 "$pid"
  sleep 0.1
done
kill -9 "$pid"
wait "$pid" || true
timeout 60 ./saving 2>> log
timeout 60 ./saving 2>> log
test "$(grep -o -e Adding -e Cutting log | tr '\n' ' ')" = "Adding Cutting "

# It doesn't start again over a damaged record.
printf x >> batch-17.record
if timeout 60 ./saving 2> log; then exit 1; fi
grep -q "record is damaged" log

# With its record on a disk that's gone, it doesn't repeat the batch.
rm batch-17.record
mkdir disk
ln -s disk/batch-17.record batch-17.record
status=0
timeout 60 ./saving 2> log || status=$?
cat log
test "$status" = 1
test -z "$(grep -e Adding -e Cutting log)"
