# gaincorrector

A Stet package that brings a radio telescope's antennas into step before they're combined. It takes blocks of 16-bit complex samples, corrects each frequency channel for gain and for a drifting cable delay, blanks the channels that are marked as interference and the short bursts that it finds, and rounds the rest to eight bits. It returns the corrected block, its flags and counts, and a recommended scale and limit for each channel's next block.

## Using it
Add it to your project with `stet add PATH_TO_THIS_FOLDER telescope/gaincorrector`.

```stet
import telescope/gaincorrector { Block, Corrector, Delay, Sample, Setup }

fn main() {
  var corrector = Corrector.new(Setup {
    antennas: 1,
    channels: 2,
    first_channel_hz: 1000e6,
    channel_width_hz: 1e6,
    samples_per_second: 1e6,
  })

  // The cable is a quarter of a nanosecond late, which is a quarter turn at 1,000 MHz.
  corrector.schedule_delays(0, [Delay { seconds: 0.25e-9, drift: 1e-12 }])

  // From sample 1, double the first channel and blank the second.
  corrector.schedule_calibration(1, [:gain(2.0, 0.0), :interference])

  // Channel 0's two samples come first, and then channel 1's.
  samples = [Sample { re: 400, im: 0 }; 4]
  block = Block { first_sample: 0, length: 2, samples, interference: [false, false] }
  corrected = corrector.correct(block, [0.1, 0.1])

  Console.print("{corrected.samples.map(x => (x.re, x.im))}")  // [(0, 40), (0, 80), (0, 40), (0, 0)]
  Console.print("{corrected.flags}")  // [false, false, false, true]
  Console.print("{corrected.clipped}")  // [0, 0]

  // Pass these as the next block's scales, and keep them if you'll want the true strengths back.
  Console.print("{corrected.next_scales.map(x => x.to_fixed(3)).join(" ")}")  // 0.028 0.057
}
```

Each sample is multiplied by `scale × gain × exp(2πi × frequency × delay)`, rounded, and clipped to ±127. Unless you set a tolerance, a recommended scale brings each part of a sample to a root mean square of `Setup.level`, which can be from 0.5 to 127, and is 16 unless you set it. At 16, noise spans many steps, so a signal far smaller than one step survives in the average, and it almost never clips.

A recommendation is for the channel's *last gain* at the sample just after the block: its gain in the latest table that doesn't blank it, or 1 if there's none. A channel that was silent or wholly flagged has nothing to measure, so its recommendation keeps scale × last gain as it was at the block's first sample.

A recommendation doesn't allow for a table that starts later than the sample just after its block, whether in the next block or in a gap. So start a table that changes gains greatly on a block's edge, and schedule it before you correct the block that ends there. Otherwise the channel is at the wrong level until a block has measured it again: it's clipped, or rounded to zeros that no flag or count shows.

A gap between blocks has no limit, and **a wild sample number can't be undone**. After one block that's far ahead, even an empty one, every real block is refused as too late, all that was scheduled before it has passed, and you need a new corrector. So if a number could be corrupt, check it against `next_sample` first. That starts at 0, so allow for where your stream begins.

```stet
// The longest gap that your stream can really have, in samples.
const longest_gap = 10_000_000

fn is_plausible(corrector: Corrector, block: Block) -> Bool {
  block.first_sample >= corrector.next_sample
    and block.first_sample - corrector.next_sample <= longest_gap
}
```

In a loop, call `correct_into`, which uses the last result's memory again, and is about three times as fast on large blocks. [gaincorrector.stet](gaincorrector.stet) has the whole interface, and [NOTES.md](NOTES.md) the finer rules.

## Leaving a scale alone
To get the true strengths back, you have to log each change of scale. But a measurement of noise is itself noisy, so in blocks of 256 samples every scale changes in every block, by about 3%, to no purpose. `Setup.tolerance` stops that. It's from 0 to 1, and is 0 unless you set it. If neither the measured scale nor the one that you gave is more than (1 + tolerance) times the other, the recommendation is exactly the one that you gave, so `!=` finds the changes to log. Otherwise it's the measured one, in full.

**For blocks of 256 samples, use `tolerance: 0.25`. Short blocks need a larger one,** since their measurements are rougher. This is how often a channel's scale changed on steady Gaussian noise, in 400,000 blocks:

| Samples in a block | At 0.1 | At 0.25 | At 0.5 | At 1 |
|-|-|-|-|-|
| 256 | 3% | never | never | never |
| 64 | 28% | 1% | never | never |
| 16 | 59% | 21% | 2% | 0.02% |

In return, a channel can sit that far from the level: from 12.8 to 20, at a level of 16 and a tolerance of 0.25. So leave room for that if your level is near either end of its range.

The tolerance is only for a channel that was measured. One that was silent or wholly flagged still follows every change of gain, however small, since those could otherwise add up unseen.

## Blanking bursts
Radar and aircraft beacons come in bursts that are too short to mark. To blank them, give a block a *limit* for each channel, from 1 to 2^31. An unmarked sample is a *spike* if its power, re² + im² as it arrives, is above its limit. It's blanked and flagged, and so are the `Setup.hold` samples after it, even if they're in a later block.

A block with limits recommends the next ones: `Setup.factor` times each channel's mean unflagged power. The factor is 16 unless you set it. A channel that had a spike and nothing to measure gets four times its limit, so a lasting rise isn't blanked for ever. No power is above 2^31, so start there, and pass on both scales and limits:

```stet
import telescope/gaincorrector { Block, Corrected, Corrector, Sample, Setup }

fn main() {
  var corrector = Corrector.new(Setup {
    antennas: 1,
    channels: 1,
    first_channel_hz: 1000e6,
    channel_width_hz: 1e6,
    samples_per_second: 1e6,
    hold: 8,
  })

  var scales: List<F64> = [1.0], limits: List<Int> = [1 << 31], out = Corrected.new()
  for number in 0..3 {
    // The second block has a burst of 32 samples.
    var samples = [Sample { re: 4, im: 4 }; 256]
    if number == 1 { samples[100..132].fill(Sample { re: 300, im: 400 }) }

    first_sample = 256 * number
    block = Block { first_sample, length: 256, samples, interference: [false], limits }
    corrector.correct_into(block, scales, edit out)
    (scales, limits) = (out.next_scales, out.next_limits)

    // These are [256] [0], then [216] [40], and then [256] [0], each with [4] [512].
    Console.print("{out.kept} {out.burst} {scales} {limits}")
  }
}
```

`kept` counts each channel's unflagged samples, for a correlator's weights. `burst` counts those that are flagged but weren't marked. A block without limits has no spikes, and its `next_limits` is empty.

**What's missed:**
- A burst that stays under the limit, or the part of one that comes before its first spike. Those samples are measured, so they move the next scale and limit.
- A steady train of pulses that's already in the measured power. If it fills more than one sample in `factor`, the recommended limit is above its pulses, however strong they are. So mark such a channel yourself.
- Any burst at a limit of 2^31, as in the first block above, or in a block without limits. It spoils the next block's scale, and may leave its limit too high.
- Interference that keeps a channel wholly blanked for several blocks, once the limit has grown past it.
- A burst that starts in a gap or while its channel is marked, until it has a spike of its own.

**A bright pulse from the sky is blanked too,** since only its power is looked at. To observe a pulsar's giant pulses or a fast radio burst, give no limits, or a limit of 2^31 in those channels.

Noise has spikes of its own, and each costs a hold. At a factor of 16, that's about one sample in nine million. At 4 it's a few in a hundred, so a long hold would blank most of the channel. A short block's recommended limit is rough, and gives more of them. So watch `burst`.

## Demo
Two dishes watch a faint source, which appears when their calibration starts in the middle of a block.

    stet build examples/demo.stet -o tmp/demo && tmp/demo

## Speed
    stet build examples/observation.stet -o tmp/observation && tmp/observation

That times 200 blocks of MeerKAT's size: 128 inputs of 4,096 channels, with 256 samples in each. The delays drift, 12% of the channels are blanked, and new delays and tables start in the middle of blocks. A four-core Xeon takes about 5 seconds with AVX-512, which is 5 to 6 billion samples a second, and about 7.5 seconds with AVX2. One input makes 0.856 billion a second, so that's enough for six inputs, or four.

With AVX-512, memory's bandwidth sets the speed. The run peaks at about 955 MiB, of which 896 MiB is one block's samples, corrected samples and flags. A level so high that most channels clip takes up to twice as long.

With limits, and a burst of 32 samples in one channel in a hundred, those blocks take about a fifth longer, at either width. Much of that cost goes by the channels, so blocks of 16 or 32 samples take about half as long again.

    tmp/observation 200 4096 256 2e-9 16 32

A tolerance makes no difference to the speed that can be measured.

    tmp/observation 200 4096 256 2e-9 16 none 0 0.25

You can schedule a whole observation ahead without slowing its blocks. Go in order, or in reverse: 100,000 sets of delays then take a few hundredths of a second to schedule, and about 5 seconds if they're shuffled.

examples/benchmark.stet times single blocks with nothing blanked, for any number of channels.

## What's proved, and what's tested
The *plain version* is a sample-by-sample definition of the answer, in exact whole numbers: [src/answer.stet](src/answer.stet), [src/track.stet](src/track.stet) and [src/plain.stet](src/plain.stet).

Proved of `correct` and `correct_into`, for every input, whether the result is new or used again:
- Every sample, flag, count, recommended scale and recommended limit is the plain version's. Each sample gets its own channel's gain and its own antenna's delay, from the table and the delays in force at its sample number.
- A sample is flagged just when its block marks its channel, or the table in force at its number does, or it's a spike or in a spike's hold, from that block or an earlier one. No sample above its limit is left unflagged. A flagged sample is exactly zero, in any `Corrected`.
- `kept` is the number of a channel's unflagged samples, and `burst` the number that are flagged but not marked.
- What a marked sample held changes nothing that's returned, and no hold, even if a table blanks its channel for only part of the block. Of a burst sample, only whether it's a spike matters. A channel that's flagged for a whole block has no clips.
- A recommendation goes by the channel's last gains, even if their tables passed in a gap or have been freed, and never by a table that was replaced. A table that starts later than the sample just after a block changes nothing that's returned for it.
- A channel that's silent or wholly flagged gets exactly the scale that it was given, if its last gain has the same magnitude at the block's first sample and just after the block. Otherwise that scale is multiplied by the ratio of the two, unless the result isn't finite and above zero. That multiplication is only tested.
- A recommended scale is exactly the one that was given if its channel was measured and it's close to the one for a tolerance of 0. Otherwise it's exactly that one. For the same corrector and block, the tolerance changes no sample, flag, count, hold or recommended limit ([src/tolerance.stet](src/tolerance.stet)).
- A recommended limit follows the rules in NOTES.md exactly, and there are none for a block without limits. A channel that had a spike and nothing to measure always gets a higher limit.
- A sample never wraps. Each part is its fixed-point product to within half a step, or else it's cut to ±127 on its own side of zero, and the sample counts as a clip.
- At the same scales, marks and limits, a block that's cut in two anywhere gives the same samples and flags, and leaves the same holds. An earlier block changes no later answer, unless one of its holds reaches that far ([src/laws.stet](src/laws.stet)).
- A block is accepted just when its lists are the right size, its scales are finite and above zero, any limits are from 1 to 2^31, and its sample numbers are in order and in range. `next_sample` then ends up just after it, and the recommended scales and limits are ones that would be accepted. A refused block changes nothing, not even a hold.

Proved of scheduling:
- A table or a set of delays is in force from its stated sample until the next one's, and changes nothing else but the last gains that come from it. Before the first, every gain is 1 and every delay is 0.
- It's accepted just when it has the right size, isn't late, has no gain whose magnitude is zero or isn't finite, and each of its gains or delays converts to a phase. A refused one changes nothing.

It's also proved that no level, hold, factor or tolerance that's out of range is accepted, that a new corrector holds nothing, that every call ends, and that none panics. `stet add` tries to prove that again for you, which can take several minutes. It should report no unproved guard, which slow/add.sh checks. Memory can still run out. `Setup.index` and `Setup.all_channels` have requirements, such as an antenna that exists, which are checked at run time unless your code proves them.

The proofs stop where floats become fixed-point numbers, since the plain version uses the package's own conversions. They also stop at the source code. So these are only tested, most of them against a second plain version (test/support) that calls none of the package's code:
- A gain, a scale and a delay become the right magnitude and phase, and every finite number of turns has a phase. The table of 4,096 angles has the right sines and cosines.
- The real vector instructions, at two widths and on several cores, give the same answers.
- The arithmetic undoes a gain and a delay, even after twelve hours of drift, and a recommended scale brings noise to the level.
- With nothing to measure, scale × last gain is kept to within rounding, across a float's whole range. At a tolerance of 0, a steady tone that's been measured stays at the level, through blanking, silence and the changes of gain that a recommendation allows for.
- At the default level, a signal of a twentieth of a step survives the rounding.
- A tolerance doesn't change how a table or a delay is converted. At 0.25, steady noise in blocks of 256 keeps its scale.
- An impossible setup is refused, and each refusal names the right problem.
- A burst leaves the next block at the level, and a steady train that's been measured is missed.
- An ordinary piece of a channel takes the quick path.
- A block frees the tables and delays that it has passed, and isn't slowed by those that are waiting.
