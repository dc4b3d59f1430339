# What the scripts in test/ and slow/ share. Each one sources this, and runs the built program as
# $PROGRAM in a folder of its own.
drafts=$(realpath "$(dirname "$0")/../test/drafts")

# Prints a draft from one of the generators in drafts/, as in:  generate deaths -v N=5000
generate() {
  generator=$1
  shift
  awk "$@" -f "$drafts/common.awk" -f "$drafts/$generator.awk"
}

# Runs a command with its output in the files out and err, and stops the script unless it exits
# with this code.
expect_exit() {
  expected=$1
  shift
  start=$(date +%s)
  code=0
  "$@" > out 2> err || code=$?
  echo "$*: exit code $code after $(( $(date +%s) - start )) s"
  [ "$code" = "$expected" ] || { echo "expected $expected: $(head -n 40 out err)"; exit 1; }
}

# Stops the script unless this file has this text.
expect_text() {
  grep -qF -- "$2" "$1" || { echo "expected '$2' in: $(head -n 40 "$1")"; exit 1; }
}
