# gaincorrector

A Stet package that brings a radio telescope's antennas into step before they're combined. It takes blocks of 16-bit complex samples, corrects each frequency channel for gain and for a drifting cable delay, blanks the channels that are marked as interference and the short bursts that it finds, and rounds the rest to eight bits. It returns the corrected block, its flags and counts, and a recommended scale and limit for each channel's next block.

## Using it
Add it to your project with `stet add PATH_TO_THIS_FOLDER telescope/gaincorrector`.

```stet
import telescope/gaincorrector { Block, Corrector, Delay, Sample, Setup }

fn main() {
  var corrector = Corrector.new(Setup {
    antennas: 1,
    channels: 2,
    first_channel_hz: 1000e6,
    channel_width_hz: 1e6,
    samples_per_second: 1e6,
  })

  // The cable is a quarter of a nanosecond late, which is a quarter turn at 1,000 MHz.
  corrector.schedule_delays(0, [Delay { seconds: 0.25e-9, drift: 1e-12 }])

  // From sample 1, double the first channel and blank the second.
  corrector.schedule_calibration(1, [:gain(2.0, 0.0), :interference])

  // Channel 0's two samples come first, and then channel 1's.
  samples = [Sample { re: 400, im: 0 }; 4]
  block = Block { first_sample: 0, length: 2, samples, interference: [false, false] }
  corrected = corrector.correct(block, [0.1, 0.1])

  Console.print("{corrected.samples.map(x => (x.re, x.im))}")  // [(0, 40), (0, 80), (0, 40), (0, 0)]
  Console.print("{corrected.flags}")  // [false, false, false, true]
  Console.print("{corrected.clipped}")  // [0, 0]

  // Pass these as the next block's scales, and keep them if you'll want the true strengths back.
  Console.print("{corrected.next_scales.map(x => x.to_fixed(3)).join(" ")}")  // 0.028 0.057
}
```

Each sample is multiplied by `scale × gain × exp(2πi × frequency × delay)`, rounded, and clipped to ±127. Unless you set a tolerance, a recommended scale brings each part of a sample to a root mean square of `Setup.level`, which can be from 0.5 to 127, and is 16 unless you set it. At 16, noise spans many steps, so a signal far smaller than one step survives in the average, and it almost never clips.

Only *usable* samples are measured: those that are unflagged and aren't (0, 0). So you can fill lost packets with zeros, though they still count as kept. **Noise so weak that it's often (0, 0) comes out below the level,** since its own zeros are left out too. With a root mean square of 1 in each part, it's about 8% low, and at 0.5 it's about 27% low.

A recommendation is for the channel's *last gain* at the sample just after the block: its gain in the latest table that doesn't blank it, or 1 if there's none. A channel has *nothing to measure* if it has no usable sample, or if it has fewer than 16 and more than three burst samples for each. Then its recommendation keeps scale × last gain as it was at the block's first sample. So it doesn't follow a gain that changed in a gap before the block.

A recommendation doesn't allow for a table that starts later than the sample just after its block, whether in the next block or in a gap. So start a table that changes gains greatly on a block's edge, and schedule it before you correct the block that ends there. Otherwise the channel is at the wrong level until a block has measured it again: it's clipped, or rounded to zeros that no flag or count shows.

A gap between blocks has no limit, and **a wild sample number can't be undone**. After one block that's far ahead, even an empty one, every real block is refused as too late, all that was scheduled before it has passed, and you need a new corrector. So if a number could be corrupt, check it against `next_sample` first. That starts at 0, so allow for where your stream begins.

```stet
// The longest gap that your stream can really have, in samples.
const longest_gap = 10_000_000

fn is_plausible(corrector: Corrector, block: Block) -> Bool {
  block.first_sample >= corrector.next_sample
    and block.first_sample - corrector.next_sample <= longest_gap
}
```

In a loop, call `correct_into`, which uses the last result's memory again, and is about three times as fast on large blocks. [gaincorrector.stet](gaincorrector.stet) has the whole interface, and [NOTES.md](NOTES.md) the finer rules.

## Upside-down bands
There are two kinds, and **the samples can't show which you have. The wrong signs double a delay's error, with no warning.** A band is *only reversed* if its channels were just listed from the highest frequency down. If its sampling turned it over, as in an even Nyquist zone, or it's a lower sideband, then it's *conjugated* too. For a conjugated band, negate both the first frequency and the step.

| The band | Its channels' frequencies on the sky | `first_channel_hz` | `channel_width_hz` |
|-|-|-|-|
| Upright | Rise from 856 MHz by 13.375 MHz | `856e6` | `13.375e6` |
| Only reversed | Fall from 1,712 MHz by 13.375 MHz | `1712e6` | `-13.375e6` |
| Reversed and conjugated | Fall from 1,712 MHz by 13.375 MHz | `-1712e6` | `13.375e6` |

A conjugated band that you've put back in rising order is still conjugated, so both of its numbers are negative. In every case, a late signal has a positive delay, and gains are for the samples as they arrive. A conjugated band comes out still conjugated.

## Leaving a scale alone
To get the true strengths back, you have to log each change of scale. But a measurement of noise is itself noisy, so in blocks of 256 samples every scale changes in every block, by about 3%, to no purpose. `Setup.tolerance` stops that. It's from 0 to 1, and is 0 unless you set it. If neither the measured scale nor the one that you gave is more than (1 + tolerance) times the other, the recommendation is exactly the one that you gave, so `!=` finds the changes to log. Otherwise it's the measured one, in full.

**For blocks of 256 samples, use `tolerance: 0.25`. Short blocks need a larger one,** since their measurements are rougher. This is how often a channel's scale changed on steady Gaussian noise, in 400,000 blocks:

| Samples in a block | At 0.1 | At 0.25 | At 0.5 | At 1 |
|-|-|-|-|-|
| 256 | 3% | never | never | never |
| 64 | 28% | 1% | never | never |
| 16 | 59% | 21% | 2% | 0.02% |

In return, a channel can sit that far from the level: from 12.8 to 20, at a level of 16 and a tolerance of 0.25. So a level under 0.5 × (1 + tolerance) is refused, since faint signals would be lost unseen. Leave room for it yourself if your level is high enough to clip.

The tolerance is only for a channel that was measured. One with nothing to measure still follows every change of gain, however small, since those could otherwise add up unseen.

## Blanking bursts
Radar and aircraft beacons come in bursts that are too short to mark. To blank them, give a block a *limit* for each channel, from 1 to 2^31. An unmarked sample is a *spike* if its power, re² + im² as it arrives, is above its limit. It's blanked and flagged, and so are the `Setup.hold` samples after it, even if they're in a later block.

A block with limits recommends the next ones: `Setup.factor` times the mean power of each channel's usable samples. The factor is 16 unless you set it. A channel that had a spike and nothing to measure gets four times its limit, so a lasting rise isn't blanked for ever. No power is above 2^31, so start there, and pass on both scales and limits:

```stet
import telescope/gaincorrector { Block, Corrected, Corrector, Sample, Setup }

fn main() {
  var corrector = Corrector.new(Setup {
    antennas: 1,
    channels: 1,
    first_channel_hz: 1000e6,
    channel_width_hz: 1e6,
    samples_per_second: 1e6,
    hold: 8,
  })

  var scales: List<F64> = [1.0], limits: List<Int> = [1 << 31], out = Corrected.new()
  for number in 0..3 {
    // The second block has a burst of 32 samples.
    var samples = [Sample { re: 4, im: 4 }; 256]
    if number == 1 { samples[100..132].fill(Sample { re: 300, im: 400 }) }

    first_sample = 256 * number
    block = Block { first_sample, length: 256, samples, interference: [false], limits }
    corrector.correct_into(block, scales, edit out)
    (scales, limits) = (out.next_scales, out.next_limits)

    // These are [256] [0], then [216] [40], and then [256] [0], each with [4] [512].
    Console.print("{out.kept} {out.burst} {scales} {limits}")
  }
}
```

`kept` counts each channel's unflagged samples, for a correlator's weights. `burst` counts those that are flagged but weren't marked. A block without limits has no spikes, and its `next_limits` is empty.

**What's missed:**
- A burst that stays under the limit, or the part of one that comes before its first spike. Those samples are measured, so they move the next scale and limit.
- A steady train of pulses that's already in the measured power. If it fills more than one sample in `factor`, the recommended limit is above its pulses, however strong they are. So mark such a channel yourself.
- Any burst at a limit of 2^31, as in the first block above, or in a block without limits. It spoils the next block's scale, and may leave its limit too high.
- Interference that leaves a channel nothing to measure for several blocks, once the limit has grown past it.
- A burst that starts in a gap or while its channel is marked, until it has a spike of its own.

**A bright pulse from the sky is blanked too,** since only its power is looked at. To observe a pulsar's giant pulses or a fast radio burst, give no limits, or a limit of 2^31 in those channels.

**Keep the hold well under the time between pulses.** A hold that joins them together leaves nothing to measure, so the limit grows until a pulse gets through.

Noise has spikes of its own, and each costs a hold. At a factor of 16, that's about one sample in nine million. At 4 it's a few in a hundred, so a long hold would blank most of the channel. A short block's recommended limit is rough, and gives more of them. So watch `burst`.

## Demo
Two dishes watch a faint source, which appears when their calibration starts in the middle of a block.

    stet build examples/demo.stet -o tmp/demo && tmp/demo

## Speed
    stet build examples/observation.stet -o tmp/observation && tmp/observation

That times 200 blocks of MeerKAT's size: 128 inputs of 4,096 channels, with 256 samples in each. The delays drift, 12% of the channels are blanked, and new delays and tables start in the middle of blocks. A four-core Xeon takes about 5 seconds with AVX-512, which is 5 to 6 billion samples a second, and about 7.5 seconds with AVX2. One input makes 0.856 billion a second, so that's enough for six inputs, or four.

With AVX-512, memory's bandwidth sets the speed. The run peaks at about 955 MiB, of which 896 MiB is one block's samples, corrected samples and flags. A level so high that most channels clip takes up to twice as long.

With limits, and a burst of 32 samples in one channel in a hundred, those blocks take about a fifth longer, at either width. Much of that cost goes by the channels, so blocks of 16 or 32 samples take about half as long again.

    tmp/observation 200 4096 256 2e-9 16 32

Zeros have to be counted, so a block with lost packets in every channel takes about a tenth longer than one with none.

A tolerance makes no difference to the speed that can be measured.

    tmp/observation 200 4096 256 2e-9 16 none 0 0.25

You can schedule a whole observation ahead without slowing its blocks. Go in order, or in reverse: 100,000 sets of delays then take a few hundredths of a second to schedule, and about 5 seconds if they're shuffled.

examples/benchmark.stet times single blocks with nothing blanked, for any number of channels.

## What's proved, and what's tested
The *plain version* defines the right answer a sample at a time, with no vectors. It's in [src/answer.stet](src/answer.stet), and the definitions that it uses. Its samples, counts and limits are exact whole numbers, and its scales are floats.

These are proved of `correct` and `correct_into`, for every input, whether the result is new or used again.

Samples and flags:
- Every sample, flag, count, recommended scale and recommended limit is the plain version's. Each sample gets its own channel's gain and its own antenna's delay, from the table and the delays in force at its sample number.
- A sample is flagged just when it's marked by its block or its table, or is a spike, or is in a spike's hold, even one from an earlier block. So no sample above its limit is left unflagged. A flagged sample is always exactly zero.
- `kept` is the number of a channel's unflagged samples, and `burst` the number that are flagged but not marked. A channel that's flagged for a whole block has no clips.
- A marked sample's value changes nothing that's returned, and no hold. Of a burst sample, only whether it's a spike matters.
- A sample never wraps. Each part is its fixed-point product to within half a step, or else it's cut to ±127 on its own side of zero, and the sample counts as a clip.
- At the same scales, marks and limits, cutting a block in two changes no sample, flag or hold. And an earlier block changes a later one's answer only by a hold that reaches it.

Scales and limits:
- A measured channel's recommended scale is for its last gain just after the block, even if that gain's table passed in a gap. A table that was replaced never counts. One that starts later than the sample just after a block changes nothing that's returned for it.
- A channel with nothing to measure gets exactly the scale that it was given, if its last gain has the same magnitude at the block's first sample and just after the block. So it doesn't follow a change of gain in a gap before the block. That it follows any other change is only tested.
- With a tolerance, a measured channel gets exactly the scale that it was given, if that's close to the recommendation for a tolerance of 0. In every other case it gets exactly that recommendation.
- At the same scales, marks and limits, the tolerance changes no sample, flag, count, hold or recommended limit.
- An unflagged (0, 0) gives the same scale and limit as if a table had marked it, at the same last gains.
- A recommended limit follows the rules in NOTES.md exactly, and there are none for a block without limits. A channel with nothing to measure always gets a higher limit if it had a spike, and the same one if it hadn't. That covers one block, and doesn't prove that a lasting rise stops being blanked.
- A recommended scale or limit is never one that would be refused.

Refusals:
- A block is accepted just when its lists are the right size, its scales are finite and above zero, any limits are from 1 to 2^31, and its sample numbers are in order and in range. `next_sample` then ends up just after it.
- A refused block changes nothing, not even a hold.

These are proved of setting up and scheduling:
- A setup is refused if its level, hold, factor or tolerance is out of range, or if its level is under 0.5 × (1 + tolerance). In a new corrector, every gain is 1, every delay is 0, and no channel is in a hold.
- A table or a set of delays is in force from its stated sample until the next one's. Scheduling it changes nothing else, apart from the last gains that a table gives.
- It's accepted just when it has the right size, isn't late, has no gain whose magnitude is zero or isn't finite, and each of its gains or delays converts to a phase. A refused one changes nothing.

It's also proved that every call ends, and that none panics, though memory can still run out. The exceptions are `Setup.index` and `Setup.all_channels`, which panic if you break a requirement, as by naming an antenna that doesn't exist. `stet add` tries to prove again that calls end and don't panic, which can take several minutes. It should report no unproved guard.

Your own `stet prove` or `stet release` repeats some of the package's proofs, which takes a few minutes the first time, and `stet prove deps` repeats them all. slow/user.sh checks those and `stet add`, in a new project with nothing cached. A program may have `must terminate` and `must only panic explicitly`. It can't have `must not panic` over a call that corrects a block, since Stet doesn't prove all of the package's guards again there.

The proofs stop where floats become fixed-point numbers, since the plain version uses the package's own conversions. They also stop at the source code, and don't cover what it's compiled to. So these are only tested, most of them against a second plain version (test/support) that calls none of the package's code:
- A gain, a scale and a delay become the right magnitude and phase, and every finite number of turns has a phase. The table of 4,096 angles has the right sines and cosines.
- The real vector instructions, at two widths and on several cores, give the same answers.
- The arithmetic undoes a gain and a delay, even after twelve hours of drift, and a recommended scale brings noise to the level.
- The signs for each kind of upside-down band bring two antennas' sampled voltages into step.
- With nothing to measure, scale × last gain is kept to within rounding, across a float's whole range. At a tolerance of 0, a steady tone that's been measured stays at the level, through marks, silence and the changes of gain that a recommendation allows for.
- At the default level, a signal of a twentieth of a step survives the rounding.
- A tolerance doesn't change how a table or a delay is converted. At 0.25, steady noise in blocks of 256 keeps its scale. No accepted tolerance leaves a measured channel under a level of 0.5.
- A good setup is accepted, one with impossible sizes or frequencies is refused, and each refusal names the right problem.
- A lasting rise in noise comes back within eight blocks, with an eighth of each block of 4,096 samples lost, or half of each block of 256.
- A burst leaves the next block at the level, and a steady train that's been measured is missed. One weak sample just after a pulse's hold costs a steady tone no clean sample, in blocks of 5 to 40 samples, or 256.
- Ordinary samples are corrected by the fastest loop.
- A block frees the tables and delays that it has passed, and isn't slowed by those that are waiting.
