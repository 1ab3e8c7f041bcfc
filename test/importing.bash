# Helpers for the scripts that release an importer. They run from the top of the package.
set -euo pipefail

package=$PWD
work=$(mktemp -d)
trap 'rm -rf "$work"' EXIT

# Releases and runs the program on standard input. A second argument names a folder that has the
# saved types of that program's last release.
release() (
  stet new "$work/$1" tool empty > /dev/null
  cd "$work/$1"
  cat > src/main.stet
  stet add "$package" local/grace > /dev/null
  stet needs src/main.stet --fix > /dev/null  # Lets the program reach the files that it names.
  if [ $# -gt 1 ]; then cp -R "$package/$2" saved; fi
  stet accept
  stet release 2>&1 | tee "$work/$1.log"
  out/main
)

# Prints the first block of code in this language that comes after this heading of README.md.
readme_block() {
  awk -v heading="$1" -v fence='```'"$2" '
    $0 == heading { found = 1 }
    inside && $0 == "```" { exit }
    inside { print }
    found && $0 == fence { inside = 1 }
  ' "$package/README.md"
}

# Fails unless that program makes every call, so that one which is added later is tried too.
check_makes_every_call() {
  for call in $(sed -n 's/^pub fn Queue\.\([a-z_]*\).*/\1/p' ./*.stet); do
    grep -q "\.$call(" "$work/$1/src/main.stet" || { echo "$1 doesn't call $call"; exit 1; }
  done
}

# Fails if that program's release proved any claims, which makes it several times slower. One that
# has none of its own only does if a guard of ours rests on them, or if a `pub fn` of ours has a
# `proved require`.
check_proves_no_claims() {
  if grep '^Proved ' "$work/$1.log"; then
    echo "$1 had to prove the package's claims"
    exit 1
  fi
}
