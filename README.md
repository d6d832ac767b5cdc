# gaincorrector

This Stet package brings a radio telescope's antennas into step before their signals are combined. It takes blocks of 16-bit complex samples, corrects each frequency channel for its gain and for a drifting cable delay, blanks interference, and rounds the rest to eight bits.

## Correcting a stream
Add the package to your project with `stet add PATH_TO_THIS_FOLDER telescope/gaincorrector`, which can take several minutes. Put this in src/main.stet, and run `stet run src/main.stet`.

```stet
import telescope/gaincorrector { Block, Corrected, Corrector, Delay, Sample, Setup }

fn main() {
  var corrector = Corrector.new(Setup {
    antennas: 1,
    channels: 2,
    first_channel_hz: 1000e6,
    channel_width_hz: 1e6,
    samples_per_second: 1e6,
    hold: 8,
  })

  // From sample 0, the cable is a quarter of a nanosecond late: a quarter turn at 1,000 MHz.
  corrector.schedule_delays(0, [Delay { seconds: 0.25e-9, drift: 1e-12 }])

  // This calibration table doubles the first channel, and marks the second as interference.
  corrector.schedule_calibration(0, [:gain(2.0, 0.0), :interference])

  // Nothing has been measured yet, so start with any scales, and with the largest limits.
  var scales = List.filled(2, 1.0), limits = List.filled(2, 1 << 31), out = Corrected.new()
  for number in 0..3 {
    // Channel 0's 256 samples come first, and then channel 1's. The second block has a burst.
    var samples = [Sample { re: 4, im: 4 }; 512]
    if number == 1 { samples[100..132].fill(Sample { re: 300, im: 400 }) }

    first_sample = 256 * number
    block = Block { first_sample, length: 256, samples, interference: [false, false], limits }
    corrector.correct_into(block, scales, edit out)

    // Log each block's scales if you'll want the true strengths back.
    first = (out.samples[0].re, out.samples[0].im)
    Console.print("scales {scales}: first sample {first}, kept {out.kept}, burst {out.burst}")
    (scales, limits) = (out.next_scales, out.next_limits)
  }
}
```

It prints this:

```text
scales [1, 1]: first sample (-8, 8), kept [256, 0], burst [0, 0]
scales [2, 1]: first sample (-16, 16), kept [216, 0], burst [40, 0]
scales [2, 1]: first sample (-16, 16), kept [256, 0], burst [0, 0]
```

Each sample is multiplied by `scale × gain × exp(2πi × frequency × delay)`, rounded, and clipped to ±127. A channel's *scale* sets how strong it comes out, and its *limit* is the most power that a sample may have before it counts as a burst. Each result recommends both for the next block, and your loop passes them on.

A blanked sample is exactly zero, and is flagged in `out.flags`. That happens if it's in a burst, or if you've *marked* its channel as interference, either for one block or for as long as a table is in force. For each channel, `kept` counts the unflagged samples, for a correlator's weights. `burst` counts those that are flagged but weren't marked, and `clipped` those that were too strong.

`correct` returns a new result for each block. `correct_into` uses the last result's memory again, and is about three times as fast on large blocks. [gaincorrector.stet](gaincorrector.stet) has the whole interface, and [NOTES.md](NOTES.md) has the finer rules.

There's also a demo, in which two dishes watch a faint source that appears when their calibration starts. Run it from this folder:

    stet build examples/demo.stet -o tmp/demo && tmp/demo

## Sample numbers
Blocks have to come in order, with gaps of any length between them. So **a wild sample number can't be undone**. After one block that's far ahead, even an empty one, every real block is refused as too late, all that was scheduled before it has passed, and you need a new corrector. If a number could be corrupt, check it against `next_sample` first. That starts at 0, so allow for where your stream begins.

```stet
// The longest gap that your stream can really have, in samples.
const longest_gap = 10_000_000

fn is_plausible(corrector: Corrector, block: Block) -> Bool {
  block.first_sample >= corrector.next_sample
    and block.first_sample - corrector.next_sample <= longest_gap
}
```

## Upside-down bands
There are two kinds, and **the samples can't show which you have. The wrong signs double a delay's error, with no warning.** A band is *only reversed* if its channels were just listed from the highest frequency down. If its sampling turned it over, as in an even Nyquist zone, or it's a lower sideband, then it's *conjugated* too. For a conjugated band, negate both the first frequency and the step.

| The band | Its channels' frequencies on the sky | `first_channel_hz` | `channel_width_hz` |
|-|-|-|-|
| Upright | Rise from 856 MHz by 13.375 MHz | `856e6` | `13.375e6` |
| Only reversed | Fall from 1,712 MHz by 13.375 MHz | `1712e6` | `-13.375e6` |
| Reversed and conjugated | Fall from 1,712 MHz by 13.375 MHz | `-1712e6` | `13.375e6` |

A conjugated band that you've put back in rising order is still conjugated, so both of its numbers are negative. In every case, a late signal has a positive delay, and gains are for the samples as they arrive. A conjugated band comes out still conjugated.

## Scales
A recommended scale brings each part of a sample to a root mean square of `Setup.level`, which can be from 0.5 to 127, and is 16 unless you set it. At 16, noise spans many steps, so a signal far smaller than one step survives in the average, and it almost never clips.

Only *usable* samples are measured: those that are unflagged and aren't (0, 0). So you can fill lost packets with zeros, though they still count as kept. **Noise so weak that it's often (0, 0) comes out below the level,** since its own zeros are left out too. With a root mean square of 1 in each part, it's about 8% low, and at 0.5 it's about 27% low.

A recommendation is for the channel's *last gain* at the sample just after the block. That's its gain in the latest table that doesn't blank it, or 1 if there's none. **A table that starts any later isn't allowed for,** whether it's in the next block or in a gap. So start a table that changes gains greatly on a block's edge, and schedule it before you correct the block that ends there. Otherwise the channel is at the wrong level until a block has measured it again: it's clipped, or rounded to zeros that no flag or count shows.

A channel has *nothing to measure* if it has no usable sample, or if it has fewer than 16 and more than three burst samples for each. Then its recommendation keeps scale × last gain as it was at the block's first sample. So it doesn't follow a gain that changed in a gap before the block.

### Leaving a scale alone
A measurement of noise is itself noisy, so in blocks of 256 samples every scale changes in every block, by about 3%, to no purpose. `Setup.tolerance` stops that. It's from 0 to 1, and is 0 unless you set it. If neither the measured scale nor the one that you gave is more than (1 + tolerance) times the other, the recommendation is exactly the one that you gave, so `!=` finds the changes to log. Otherwise it's the measured one, in full. A channel with nothing to measure still follows every change of gain, since small ones could add up unseen.

**For blocks of 256 samples, use `tolerance: 0.25`. Short blocks need a larger one,** since their measurements are rougher. This is how often a channel's scale changed on steady Gaussian noise, in 400,000 blocks:

| Samples in a block | At 0.1 | At 0.25 | At 0.5 | At 1 |
|-|-|-|-|-|
| 256 | 3% | never | never | never |
| 64 | 28% | 1% | never | never |
| 16 | 59% | 21% | 2% | 0.02% |

In return, a channel can sit that far from the level: from 12.8 to 20, at a level of 16 and a tolerance of 0.25. So a level under 0.5 × (1 + tolerance) is refused, since faint signals would be lost unseen. Leave room for the tolerance yourself if your level is high enough to clip.

## Limits and bursts
Radar and aircraft beacons come in bursts that are too short to mark. An unmarked sample is a *spike* if its power, re² + im² as it arrives, is above its channel's limit. It's blanked, and so are the `Setup.hold` samples after it, even if they're in a later block. A limit is from 1 to 2^31, and no power is above 2^31. A block may leave its limits out, and then it has no spikes, and its `next_limits` is empty.

A recommended limit is `Setup.factor` times the mean power of the channel's usable samples. The factor is 16 unless you set it. A channel with nothing to measure keeps its limit, unless it had a spike. Then it gets four times its limit, so that a lasting rise isn't blanked for ever.

**A bright pulse from the sky is blanked too,** since only its power is looked at. To observe a pulsar's giant pulses or a fast radio burst, give no limits, or a limit of 2^31 in those channels.

**Keep the hold well under the time between pulses.** A hold that joins them together leaves nothing to measure, so the limit grows until a pulse gets through.

**Noise has spikes of its own,** and each costs a hold. At a factor of 16, that's about one sample in nine million. At 4 it's a few in a hundred, so a long hold would blank most of the channel. A short block's recommended limit is rough, and gives more of them. So watch `burst`.

**Some interference is missed:**
- A burst that stays under the limit, or the part of one that comes before its first spike. Those samples are measured, so they move the next scale and limit.
- A steady train of pulses that's already in the measured power. If it fills more than one sample in `factor`, the recommended limit is above its pulses, however strong they are. So mark such a channel yourself.
- Any burst at a limit of 2^31, as in the example's first block, or in a block without limits. It spoils the next block's scale, and may leave its limit too high.
- Interference that leaves a channel nothing to measure for several blocks, once the limit has grown past it.
- A burst that starts in a gap or while its channel is marked, until it has a spike of its own.

## Speed
    stet build examples/observation.stet -o tmp/observation && tmp/observation

That times 200 blocks of MeerKAT's size: 128 inputs of 4,096 channels, with 256 samples in each. The delays drift, 12% of the channels are blanked, and new delays and tables start in the middle of blocks. A four-core Xeon takes about 5 seconds with AVX-512, which is 5 to 6 billion samples a second, and about 7.5 seconds with AVX2. One input makes 0.856 billion a second, so that's enough for six inputs, or four.

With AVX-512, memory's bandwidth sets the speed. The run peaks at about 955 MiB, nearly all of which is one block and its result. These options add to its time:

| With | Arguments to tmp/observation | Extra time |
|-|-|-|
| Limits, and a burst of 32 samples in one channel in a hundred | `200 4096 256 2e-9 16 32` | About 32% |
| A hold, with no limits | `200 4096 256 2e-9 16 none 8` | About 13% |
| A tolerance | `200 4096 256 2e-9 16 none 0 0.25` | None that can be measured |

Much of the cost of limits goes by the channels, so blocks of 16 or 32 samples take about half as long again. A block with lost packets in every channel takes about a tenth longer than one with none. A level so high that most channels clip takes up to twice as long.

You can schedule a whole observation ahead without slowing its blocks. Go in order, or in reverse: 100,000 sets of delays then take a few hundredths of a second to schedule, and about 5 seconds if they're shuffled.

examples/benchmark.stet times single blocks with nothing blanked, for any number of channels.

## What's proved
For every input, each sample, flag, count, scale and limit that's returned is the *plain version's*, whether the result is new or used again. That's src/answer.stet and the definitions that it uses, which give the right answer a sample at a time, with no vectors. So the rules above for which samples are blanked, how they're counted, what's measured and which limit is recommended are proved. So are these:
- Each sample gets its own channel's gain and its own antenna's delay, from the table and the delays in force at its sample number. Those are in force from their stated sample until the next ones start, and scheduling them disturbs nothing else. A new corrector has gains of 1, delays of 0 and no holds.
- A sample never wraps. Each part is its fixed-point product to within half a step, or else it's cut to ±127 on its own side of zero, and counted as a clip.
- No sample above its limit is left unflagged. A marked sample's value changes nothing, and of a burst sample, only whether it's a spike matters.
- At the same scales, marks and limits, cutting a block in two changes no sample, flag or hold. An earlier block changes a later one's answer only by a hold that reaches it.
- A measured scale goes by the right last gain, and a table that was replaced, or that starts later, never counts. With nothing to measure, a scale stays exactly as it was if its last gain's magnitude does.
- An unflagged (0, 0) gives the same scale and limit as if a table had marked it, at the same last gains.
- A tolerance keeps a scale just as described above, and changes nothing else in that block's result.
- A recommended scale or limit is never one that would be refused.
- A block is accepted just when its lists are the right size, its scales are finite and above zero, and its limits and sample numbers are allowed. `next_sample` then ends up just after it.
- A table or a set of delays is accepted just when it has the right size, isn't late, has no gain whose magnitude is zero or isn't finite, and converts to phases.
- A setup is refused if its level, hold, factor or tolerance isn't allowed. A refused call changes nothing.
- Every call ends, and none panics, though memory can still run out. The exceptions are `Setup.index` and `Setup.all_channels`, which panic if you break a requirement, as by naming an antenna that doesn't exist.

## What's only tested
The proofs stop where floats become fixed-point numbers, since the plain version uses the package's own conversions. They also don't cover what the source code is compiled to. So these are only tested, many of them against a second plain version, in test/support, that calls none of the package's code:
- A gain, a scale and a delay become the right magnitude and phase, at any tolerance, and after twelve hours of drift. Every finite number of turns has a phase, and the table of sines is right.
- The real vector instructions give the same answers, at two widths and on several cores.
- The signs for each kind of band bring two antennas' sampled voltages into step.
- A recommended scale brings noise to the level, and at the default level, a signal of a twentieth of a step survives the rounding.
- With nothing to measure, a scale follows a change of gain, across a float's whole range. At a tolerance of 0, a steady tone stays at the level through marks, silence and the changes of gain that are allowed for.
- A tolerance of 0.25 stills the scale of steady noise in blocks of 256, and none leaves a measured channel under a level of 0.5.
- A lasting rise in noise comes back within eight blocks, with an eighth of each block of 4,096 samples lost, or half of each block of 256.
- A burst leaves the next block at the level, and one weak sample just after its hold costs a steady tone no clean sample, in blocks of 5 to 40 samples, or 256. A steady train that has been measured is missed.
- A good setup is accepted, one with impossible sizes or frequencies is refused, and each refusal names the right problem.
- Ordinary samples take the fastest loop. A block frees the tables and delays that it has passed, and isn't slowed by those that are waiting.

## Proving your own program
`stet add` proves again that the package's calls end and don't panic, and should report no unproved guard. Your own `stet prove` or `stet release` repeats some of the other proofs, which takes a few minutes the first time, and `stet prove deps` repeats them all.

A program may have `must terminate` and `must only panic explicitly`. **It can't have `must not panic`** over a call to `correct`, `correct_into` or `schedule_calibration`, since Stet doesn't prove all of the package's guards again there.

## Changing the package
A block goes from gaincorrector.stet to src/dividing.stet, which shares its channels among the cores in batches. src/batch.stet corrects a batch, with the vector code in src/kernel.stet. src/findings.stet then writes the counts and decides what can be measured, for the scales in src/level.stet and the limits in src/limit.stet. Nothing in src/laws or src/proofs runs: the first has rules about whole calls, and the second has what the proofs need. Keep the two plain versions separate from each other, and from the code that they check.

Check a change with `stet prove --thorough` and `stet test --thorough --scripts`. **After any change to the code or the proofs, also run slow/user.sh, since those checks don't.** It takes about ten minutes to show that a new project, with nothing cached, can add the package, and prove and release programs that use it, such as the example above.
