#!/bin/sh
# Tests the output and exit codes of the built program, $PROGRAM. It runs in an empty folder.
set -eu

# Runs a command, saves what it prints in the files out and err, and checks its exit code.
expect_exit() {
  expected_code=$1
  shift
  code=0
  "$@" > out 2> err || code=$?
  if [ "$code" != "$expected_code" ]; then
    echo "$*: expected exit code $expected_code, but got $code: $(cat err)"
    exit 1
  fi
}

expect_text() {
  grep -qF -- "$2" "$1" || { echo "expected '$2' in $1, but got: $(cat "$1")"; exit 1; }
}

expect_checksum() {
  [ "$(cksum < "$1")" = "$2" ] || { echo "$1 has changed"; exit 1; }
}

cat > plan <<END
start 2027-01-04
passage Trinidad & Tobago to Grenada
  stay 0 to 20 weeks
  sail 2 days
  scores 1 1 9 1 1 1 1 1 1 1 1 1
END
expect_exit 0 "$PROGRAM" plan
expect_text out 'Trinidad &amp; Tobago to Grenada'
mv out printed
expect_exit 0 "$PROGRAM" plan -o chart.svg
cmp printed chart.svg

# A chart without dates doesn't change by accident.
expect_checksum chart.svg '1133560143 7251'

# However the voyage comes in, it gives the same chart, and no name for it can be saved over.
cp plan original
ln -s plan soft
ln plan hard
for voyage in plan soft hard; do
  for arguments in "$voyage" "< $voyage" "/dev/stdin < $voyage"; do
    rm chart.svg
    expect_exit 0 sh -c "\"\$0\" -o chart.svg $arguments" "$PROGRAM"
    cmp printed chart.svg
    for chart in plan ./plan soft hard; do
      expect_exit 2 sh -c "\"\$0\" -o $chart $arguments" "$PROGRAM"
      expect_text err 'would overwrite the voyage'
      cmp original "$chart"
    done
  done
done

# Nor can it be when a pipe hides where it came from, or when another voyage is read.
for command in 'cat plan | "$0"' 'sed "s/to 20/to 3/" plan | "$0" /dev/stdin' '"$0" original'; do
  for chart in plan ./plan soft hard; do
    expect_exit 2 sh -c "$command -o $chart" "$PROGRAM"
    expect_text err 'would overwrite a voyage'
    cmp original "$chart"
  done
done

# What isn't an ordinary file is written, and never read.
expect_exit 0 "$PROGRAM" plan -o /dev/null
mkfifo pipe
timeout 20 cat pipe > piped &
expect_exit 0 timeout 20 "$PROGRAM" plan -o pipe
wait
cmp printed piped

# A standard stream may be an ordinary file that has something in it already.
echo 'earlier' > log
cat plan | "$PROGRAM" -o /dev/stdout >> log
cat plan | "$PROGRAM" -o /dev/stderr 2>> log
{ echo 'earlier'; cat printed printed; } | cmp - log

{ cat plan; echo 'arrive by 2027-01-20: family flies in'; } > dated
expect_exit 0 "$PROGRAM" dated --list -o list
expect_text list 'slip 2 weeks (passage 1: arrive by 2027-01-20)'
expect_text list 'Total score 2 (18 without the dates)'

echo 'avoid Dec to Jun' >> plan
expect_exit 1 "$PROGRAM" plan -o chart.svg
expect_text err 'passage 1, Trinidad & Tobago to Grenada'
expect_checksum chart.svg '2418639463 9592'

expect_exit 2 "$PROGRAM" missing
expect_text err 'no such file or folder'

expect_exit 0 "$PROGRAM" --help
expect_text out usage
