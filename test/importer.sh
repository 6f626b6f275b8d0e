#!/bin/sh
# Imports the package into a new project, as README.md tells a controller to, with only the grants
# that it names. The README's examples have to pass there, and misuses have to be refused.
set -eu

package=$PWD
scratch=$(mktemp -d)
trap 'rm -rf "$scratch"' EXIT

# Prints the README's block number $2, among those in the language $1.
block() {
  awk -v fence="\`\`\`$1" -v n="$2" '/^```/ { inside = ($0 == fence && ++seen == n); next } inside' \
    "$package/README.md"
}

# Expects the error code $1 when the function $2 is added to the controller.
refused() {
  { block stet 1; echo; echo "$2"; } > src/main.stet
  if stet check > "$scratch/out" 2>&1 || ! grep -q "error: $1:" "$scratch/out"; then
    cat "$scratch/out"
    echo "expected the error $1 for: $2"
    exit 1
  fi
}

# The recipe and the plan are the demo's.
block recipe 1 | diff - demo/cheddar.recipe
stet run demo/main.stet > "$scratch/demo"
block text 1 > "$scratch/plan"
awk -v RS= 'NR == 2' "$scratch/demo" | tail -n +2 | diff "$scratch/plan" -

# The commands make a controller that prints what's shown, and passes its tests.
cd "$scratch"
eval "$(block sh 1 | sed 's|PATH/TO/THIS/FOLDER|"$package"|')"
block stet 1 > src/main.stet
stet run src/main.stet > "$scratch/out"
{ block text 2; echo; } | diff - "$scratch/out"
block stet 3 > src/main.tests
stet test

# A copy of a batch would run its remaining actions a second time.
refused unmet-trait 'fn twin(batch: Batch) -> Batch { copy batch }'

# A controller can't run an action behind the batch's back, or rewrite its plan or recipe.
refused private-field 'fn reach(batch: Batch) { _ = batch.actions }'
refused private-field 'fn rewrite(edit batch: Batch) { batch.plan.rows.clear() }'
refused private-field 'fn empty(edit loaded: Recipe) { loaded.steps.clear() }'

# The controller that saves is killed between its steps, and then neither repeats nor skips one.
block stet 2 > src/main.stet
rm src/main.tests
sed 's/^limits src.main.stet$/&\n  may edit batch-17.record/' package.stet > granted
mv granted package.stet
stet build src/main.stet --dev -o saving
./saving start > /dev/null 2> log &
pid=$!
until grep -qs '"completed_at":\["' batch-17.record; do
  kill -0 "$pid"
  sleep 0.1
done
kill -9 "$pid"
wait "$pid" || true
timeout 60 ./saving 2>> log
timeout 60 ./saving 2>> log
test "$(grep -o -e Adding -e Cutting log | tr '\n' ' ')" = "Adding Cutting "

saving=$PWD/saving
finished=$PWD/batch-17.record

# Leaves the record in the state $1, in a new folder.
prepare() {
  cd "$(mktemp -d "$scratch/vat.XXXXXX")"
  case $1 in
    absent) ;;
    finished) cp "$finished" . ;;
    damaged) { cat "$finished"; printf x; } > batch-17.record ;;
    empty) : > batch-17.record ;;
    folder) mkdir batch-17.record ;;
    on-disk) mkdir disk; cp "$finished" disk; ln -s disk/batch-17.record . ;;
    disk-empty) mkdir disk; ln -s disk/batch-17.record . ;;
    disk-gone) ln -s disk/batch-17.record . ;;
  esac
}

snapshot() { find . | sort; find . -type f -exec cksum {} +; }

# It makes a batch only if it's told to, and has no record. Otherwise it runs and writes nothing.
for state in absent finished damaged empty folder on-disk disk-empty disk-gone; do
  for command in "" start strat "start again"; do
    echo "The record is $state, and the command is \"$command\"."
    prepare "$state"
    before=$(snapshot)
    status=0
    timeout 60 "$saving" $command > "$scratch/out" 2> "$scratch/log" || status=$?
    ran=$(grep -o -e Adding -e Cutting "$scratch/log" | tr '\n' ' ')

    case $state,$command in
      absent,start | disk-empty,start)
        test "$status $ran" = "0 Adding Cutting "
        test -s batch-17.record
        continue ;;
      finished, | on-disk,)
        test "$status" = 0
        grep -q "cut .* done" "$scratch/out" ;;
      *)
        test "$status" = 1
        test -s "$scratch/log" ;;
    esac

    test -z "$ran"
    test "$(snapshot)" = "$before"
    case $state,$command in
      damaged, | empty,) grep -q "record is damaged" "$scratch/log" ;;
      absent, | disk-empty, | disk-gone,) grep -q "batch-17.record" "$scratch/log" ;;
      finished,start | on-disk,start | damaged,start) grep -q "already" "$scratch/log" ;;
    esac
  done
done
