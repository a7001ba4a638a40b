# What the shell scripts share. Each starts in an empty folder, with the built program in $PROGRAM.
set -eu

here=$(cd "$(dirname "$0")" && pwd)
examples=$here/../examples
anthraquinone=$examples/anthraquinone.family

# Runs each named function in an empty folder of its own, so that none can use another's files.
run_checks() {
  for check in "$@"; do
    echo "$check"
    mkdir "$check"
    (cd "$check"; "$check")
  done
}

# write_family FAMILY FOLDER
write_family() { "$PROGRAM" write "$1" -t "$examples/gaussian.gjf" -o "$2"; }

# Prints a family of 98,125 molecules: five groups on all eight sites.
large_family() {
  cat "$anthraquinone" - <<END
group F
  X 0 0 0
  F 0 0 1.35
group I
  X 0 0 0
  I 0 0 2.10
END
}
