#!/bin/sh
# A new project should be able to add the package, and to prove and release programs that use it.
# It gets none of the package's saved proofs, so nothing is cached here. This takes about 15 minutes.
set -e

package=$(pwd)
folder=$(mktemp -d)
trap 'rm -rf "$folder"' EXIT
export STET_CACHE="$folder/cache"

# Makes standard input the project's program, and forgets all that has been proved.
start() {
  cat >src/main.stet
  rm -rf "$STET_CACHE" proofs out
}

# Prints the one of README.md's examples that has these words.
example() {
  awk -v words="$1" '
    /^```/ { if (index(code, words)) printf "%s", code; code = ""; is_code = /stet/; next }
    is_code { code = code $0 "\n" }
  ' "$package/README.md"
}

# The program has to print what's on standard input.
release() {
  stet prove </dev/null
  stet release </dev/null
  out/main </dev/null >../printed
  diff - ../printed
}

cd "$folder"
stet new user tool empty >/dev/null
cd user
status=0
stet add "$package" telescope/gaincorrector >../printed 2>&1 || status=$?
cat ../printed
[ "$status" -eq 0 ] || exit 1
if grep -qiE 'unproved|not proved|could panic|may not end' ../printed; then exit 1; fi

example schedule_delays | start
release <<'END'
[(0, 40), (0, 80), (0, 40), (0, 0)]
[false, false, false, true]
[0, 0]
0.028 0.057
END

example out.next_limits | start
release <<'END'
[256] [0] [4] [512]
[216] [40] [4] [512]
[256] [0] [4] [512]
END

{ printf 'must terminate\n\n'; example out.next_limits; } | start
stet prove
