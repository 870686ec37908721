#!/bin/sh
# Tests the output and exit codes of the built program, $PROGRAM. It runs in an empty folder.
set -eu

# Runs a command, saves what it prints in the files out and err, and checks its exit code.
expect_exit() {
  expected_code=$1
  shift
  code=0
  "$@" > out 2> err || code=$?
  if [ "$code" != "$expected_code" ]; then
    echo "$*: expected exit code $expected_code, but got $code: $(cat err)"
    exit 1
  fi
}

expect_text() {
  grep -qF -- "$2" "$1" || { echo "expected '$2' in $1, but got: $(cat "$1")"; exit 1; }
}

cat > event.json <<'END'
{
  "guests": 20,
  "outline": [[0, 0], [12, 0], [12, 8], [0, 8]],
  "kitchen": {"at": [0, 4], "width": 1.2},
  "exits": [{"at": [12, 4], "width": 1.6}],
  "tables": [{"diameter": 1.8, "seats": 10, "count": 2}]
}
END

expect_exit 0 "$PROGRAM" event.json --out plan.svg
expect_text out 'Fits: 20 guests at 2 tables.'
expect_text plan.svg 'id="table-2"'

sed 's/"guests": 20/"guests": 23/' event.json > more.json
expect_exit 1 "$PROGRAM" - < more.json
expect_text out 'Short by 3 seats'

expect_exit 1 "$PROGRAM" --guests 24 event.json
expect_text out 'Short by 4 seats'

# However the event is read, and whatever --out or --save calls its file, that file is kept.
cp event.json kept.json
ln -s event.json soft.svg
ln event.json hard.svg
for name in event.json "$PWD/event.json" soft.svg hard.svg; do
  for command in \
    '"$PROGRAM" event.json' \
    '"$PROGRAM" soft.svg' \
    '"$PROGRAM" /dev/stdin < event.json' \
    '"$PROGRAM" - < event.json' \
    'cat event.json | "$PROGRAM" -' \
    'cat event.json | "$PROGRAM" /dev/stdin'
  do
    for option in --out --save; do
      expect_exit 2 sh -c "$command $option \"\$0\"" "$name"
      expect_text err "$option would overwrite the event file"
      cmp event.json kept.json
      expect_exit 2 sh -c "$command --guests 15 $option \"\$0\"" "$name"
      expect_text err "$option would overwrite the event file"
      cmp event.json kept.json
    done
  done
done

# Any other file is replaced, even one of the same size.
tr 2 3 < event.json > other.svg
expect_exit 0 "$PROGRAM" - --out other.svg < event.json
cmp other.svg plan.svg

# A drawing that's printed is the same as one that's saved, and the answer isn't lost.
ln -s /dev/stdout printed.svg
for name in /dev/stdout /dev/fd/1 printed.svg; do
  for pipe in '' '| cat'; do
    expect_exit 0 sh -c "\"\$PROGRAM\" event.json --out $name $pipe"
    cmp out plan.svg
    expect_text err 'Fits: 20 guests'
  done
done

# The same goes for a saved plan.
expect_exit 0 "$PROGRAM" event.json --save agreed.json
for name in /dev/stdout /dev/fd/1 printed.svg; do
  for pipe in '' '| cat'; do
    expect_exit 0 sh -c "\"\$PROGRAM\" event.json --out plan.svg --save $name $pipe"
    cmp out agreed.json
    expect_text err 'Fits: 20 guests'
  done
done

# The drawing and the saved plan can't share a file, by any name, even if it doesn't exist yet.
ln plan.svg twin.svg
ln -s . here
ln -s new dangling
for names in 'new new' 'new here/new' 'dangling new' 'new dangling' 'plan.svg twin.svg' '/dev/stdout /dev/fd/1'; do
  expect_exit 2 "$PROGRAM" event.json --out "${names% *}" --save "${names#* }"
  expect_text err 'name the same file'
  test ! -e new
done

expect_exit 2 "$PROGRAM" missing
expect_text err 'no such file or folder'

expect_exit 0 "$PROGRAM" --help
expect_text out usage
