#!/bin/sh
# A new project should be able to add the package, and to prove and release programs that use it.
# It gets none of the package's saved proofs, so nothing is cached here. This takes about ten minutes.
set -e

package=$(pwd)
folder=$(mktemp -d)
trap 'rm -rf "$folder"' EXIT
export STET_CACHE="$folder/cache"

# Makes standard input the project's program, and forgets all that has been proved.
start() {
  cat >src/main.stet
  rm -rf "$STET_CACHE" proofs out
}

# Prints README.md's first block of this kind: `stet` for its example, or `text` for what that prints.
example() {
  awk -v fence='```'"$1" '
    is_inside && /^```/ { exit }
    is_inside { print }
    $0 == fence { is_inside = 1 }
  ' "$package/README.md"
}

# The program has to print what's on standard input.
release() {
  stet prove </dev/null
  stet release </dev/null
  out/main </dev/null >../printed
  diff - ../printed
}

cd "$folder"
stet new user tool empty >/dev/null
cd user
status=0
stet add "$package" telescope/gaincorrector >../printed 2>&1 || status=$?
cat ../printed
[ "$status" -eq 0 ] || exit 1
if grep -qiE 'unproved|not proved|could panic|may not end' ../printed; then exit 1; fi

example stet | start
example text | release

{ printf 'must terminate\n\n'; example stet; } | start
stet prove

# This corrects a single block, with no limits.
start <<'END'
import telescope/gaincorrector { Block, Corrector, Delay, Sample, Setup }

fn main() {
  var corrector = Corrector.new(Setup {
    antennas: 1,
    channels: 2,
    first_channel_hz: 1000e6,
    channel_width_hz: 1e6,
    samples_per_second: 1e6,
  })

  corrector.schedule_delays(0, [Delay { seconds: 0.25e-9, drift: 1e-12 }])

  corrector.schedule_calibration(1, [:gain(2.0, 0.0), :interference])

  samples = [Sample { re: 400, im: 0 }; 4]
  block = Block { first_sample: 0, length: 2, samples, interference: [false, false] }
  corrected = corrector.correct(block, [0.1, 0.1])

  Console.print("{corrected.samples.map(x => (x.re, x.im))}")
  Console.print("{corrected.flags}")
  Console.print("{corrected.clipped}")

  Console.print("{corrected.next_scales.map(x => x.to_fixed(3)).join(" ")}")
}
END
release <<'END'
[(0, 40), (0, 80), (0, 40), (0, 0)]
[false, false, false, true]
[0, 0]
0.028 0.057
END

# This makes every call, knows nothing of the arguments, and relies on the package's claims.
start <<'END'
must only panic explicitly
must terminate

import telescope/gaincorrector { Block, Corrected, Corrector, Delay, Entry, Problem, Setup }

fn observe(setup: Setup, entries: [Entry], delays: [Delay], block: Block, scales: [F64]) -> Corrected
    fails Problem {
  claim if succeeds { result.kept.size == scales.size and result.next_scales.all(x => x > 0.0) }

  var corrector = Corrector.new(setup), out = Corrected.new()
  corrector.schedule_calibration(block.first_sample, entries)
  corrector.schedule_delays(block.first_sample, delays)
  var twin = copy corrector
  twin.correct_into(block, scales, edit out)
  corrector.correct(block, out.next_scales)
}

fn main() {
  setup = Setup {
    antennas: 1,
    channels: 1,
    first_channel_hz: 1e9,
    channel_width_hz: 1e6,
    samples_per_second: 1e6,
  }

  block = Block { first_sample: 0, length: 0, samples: [], interference: [false] }
  out = observe(setup, [:interference], [Delay { seconds: 0.0 }], block, [0.5])
  Console.print("{setup.all_channels()} {setup.index(0, 0)} {out.next_scales}")
}
END
release <<'END'
1 0 [0.5]
END

# Whichever of the package's claims another program relies on, it has to be able to prove them.
stet prove deps
