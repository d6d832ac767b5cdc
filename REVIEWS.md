# Reviews

## 2027-01-08: independent review

### What was tried
These were tried from a separate project that added the package with `stet add`.
- 166 million samples against the formula in floats, at both vector widths: up to 32,768 channels, upside-down bands, sample numbers near the largest, long drifts, tables that start inside a block, and one result reused for every shape. Every flag was right, and every part was within half a step, plus 0.1% for the rounded angle.
- Forging, editing or moving the fields of a `Corrected` doesn't compile. Passing a result's own `next_scales` while overwriting it works. README.md's example prints what it says.
- Ties, levels from 0.1 to 127, tables on either side of a block's edge, and long schedules in several orders.

### What was found
- **A bug, now fixed: scheduling ahead took quadratic time.** Two antennas of 16 channels, with delays for each of 200,000 blocks of 256 samples, took 57 s if they were all scheduled first, and 1 s if not. Both now take 1 s. Scheduling in a shuffled order is still quadratic, as README.md's times show.
- **NOTES.md said too much about ties.** 1 × 1.5 gives 1, and with a gain of -1 it gives -2, since the sine table has no room for +1. The error is under 1 part in 16,000 and adds no offset, so the note was corrected and the code wasn't.
- **Two things weren't checked, and now are:** that old tables are freed, and that clipping one part of a sample leaves the other right. The code did both.

### Questions for the owner
The owner has since answered all five, and NOTES.md has the rules that now hold. The examples use blocks of 256 samples of noise with a root mean square of 900, and pass each recommended scale to the next block.

1. **Should a recommendation allow for a table that starts inside the next block?** With a gain of 0.004 from sample 256, the second block is at level 16. From sample 257, its other 255 samples are all zero, with no flag or clip. With a gain of 20, 225 of them clip. The block after that is right again. The alternative is to change the scale at the table's own sample, so that a channel could have several scales in a block.
2. **Should a channel get a scale if a table blanks it just after the block?** If tables blank the first 4 samples of every block, as they might for a pulse in step with the blocks, a first guess of 1.0 is kept for ever, and 245 of the other 252 samples clip in every block. The alternative is to recommend a scale for the last gain that the channel had. The reviewer would choose that.
3. **Should a kept scale follow a change of gain?** If a channel is marked for one block, and a gain of 0.004 starts on the next one's edge, that whole block is zero, with no flag. Unmarked, it's at level 16. The alternative is to keep scale × gain, which uses no flagged data.
4. **Should an erased channel be reported, and a useless level refused?** Too high a scale shows in the clipping counts, but too low a one shows nowhere. That happens in 1 and 3, and in the block after a very strong burst that wasn't marked. Of a faint signal, a level of 0.5 keeps 99%, 0.3 keeps 67%, 0.1 keeps none, and 127 keeps 68%. The alternatives are a count of the samples that were rounded to zero, and a least level of 0.5.
5. **Should a gap have a limit?** After one block at sample 2^60, even an empty one, every real block is refused, and all that was scheduled has passed. The caller has to make a new corrector. The alternative is a largest gap in `Setup`.

## 2027-01-08: second review, after bursts and the tolerance

### What was tried
These were tried at ee77277, from separate projects that added the package with `stet add`.
- 1.45 billion samples against a new model in floats, at both vector widths, with four correctors in tasks of their own. They had holds up to 100,000, spikes on a block's edges, silent and saturated channels, tolerances from 0 to 1, tables inside blocks, and sample numbers near the largest. Every sample, flag, count, scale and limit was right.
- README.md's examples print what it says. Its table of tolerances holds, though the rarest case came to 0.05%, and not 0.02%. A tolerance costs no time at MeerKAT's size.
- Blocks from one channel of 16 million samples to 4 million channels of one, with no spikes, half spikes and all spikes. None took over a quarter of a second.
- Streams that pass on their recommendations, through lost data, a lasting rise, radar and gaps. Releasing a program that uses the package.

### Bugs
Both have since been fixed.

1. **A program that uses the package can't be released.**
   - Input: run `stet new user tool empty`, and in it `stet add PATH telescope/gaincorrector`. Put README.md's first example in src/main.stet, and run `stet check --fix` and `stet release`.
   - Right answer: a release, since SPEC.md asks for a package that other programs import.
   - What happened: after about a minute, `release: FAILED: the claim at deps/telescope.gaincorrector/src/dividing.stet:139 isn't proved`, and nothing was built. The user's `stet prove` fails on the same line. That was so with a cold cache and a warm one, and for a second program.
   - `stet add`, `stet build` and `stet prove deps` all pass there, and so does the package's own `stet release`, so neither the gate nor slow/add.sh would show it. It's older than the tolerance: a release fails at 66e7863 too, and at 0017955 on other lines.
2. **A lasting rise can stay blanked without end, if some of a channel's samples are (0, 0),** as when lost packets are filled with zeros.
   - Input: one channel, the default setup, and blocks of 4,096 samples whose first 512 are (0, 0). The rest are Gaussian noise, with a root mean square of 30 in each part for two blocks, and 1,200 from then on. Start at a limit of 2^31, and pass on each scale and limit.
   - Right answer: the channel comes back, as it does after 3 blocks without the zeros. README.md says that "a lasting rise isn't blanked for ever", and the ticket on bursts gave that as the reason for raising a limit.
   - What happened: for each of ten seeds, it was still blanked after 10,000 blocks, and had kept fewer than 1 in 5,000 of its real samples. The limit climbs and falls back, as in 36, 144, 576, 2,304, 80, 1, 4, while the noise's power is about 2,900,000. `burst` does show the loss.
   - In blocks of 256 it took up to 68 blocks with 32 zeros, and up to 244 with 64 zeros. With 128 it took over 3,000, and five seeds of the ten were still blanked after 10,000. With a hold of 8, every run came back within 33 blocks.
   - Each of those limits follows the formula in NOTES.md, so the formula and the promise disagree, and the owner should see whichever is changed.

### Questions for the owner
The owner has since answered all four, and NOTES.md has the rules that now hold. README.md or NOTES.md already named each of these gaps. The examples pass on each recommendation.

1. **Should a tolerance be able to take a channel below the least level?** A level under 0.5 is refused, since it loses faint signals and nothing shows it. But at a level of 0.5, a scale at the low end of its tolerance stays. Of a faint signal, that keeps 91% at a tolerance of 0.25, and 45% at 1, against 98% at 0, with no flag or count. The alternative is to refuse a setup whose level / (1 + tolerance) is under 0.5. The reviewer would choose that.
2. **Should a blanked channel's scale follow a gain that changed in a gap?** Noise of 900 is at the level in the block at 0, a gain of 0.004 starts at 300, and the blocks at 512 and 768 are marked. Both recommend the old scale, so all 256 samples of the block at 1,024 are zero, and count as kept. The alternative is to go by the last gain at the end of the previous block, and not at this one's first sample.
3. **Should the tolerance cover a channel with nothing to measure?** This is NOTES.md's open question. In the ticket's case 5, with a gain of 1.1, a marked block recommends 3.64, and not 4. Even tables that change only the phase moved a marked channel's scale in 40 of 1,000 blocks, by rounding alone, and each of those is a change to log. The reviewer would keep the rule, since no data is lost by it.
4. **Should a limit grow while a hold is joining pulses together?** Pulses of (30000, 0) come every 128 samples, in blocks of 256 of noise of 900. At a hold of 128, the limit grows past them, and one block in three has an unflagged pulse, at a level of about 11. At a hold of 8, the channel keeps over 90% of its samples, and has no such cycle. The alternative is to grow a limit only if most of the block's samples were spikes.

## 2027-01-08: third review, where the second didn't look

### What was tried
These were tried at c506775, from callers that weren't committed.
- Two dishes' real voltages, sampled, put through a Fourier transform, corrected and correlated. Unlike the tests' tones, that input isn't made from the package's own formula.
- What one pulse does to the clean blocks after it, for holds from 0 to 1,000, in 10,000 streams for each case.
- Other builds. The observation's checksums were the same in development, small, JavaScript and Wasm builds, and on one core. Another stream's were the same through a Python wrapper, from eight threads and after a fork. An ARM build couldn't be made here.
- 200,000 gains from 1e-300 to 1e300, each at its recommended scale, and a signal of a fiftieth of a step in noise from 1 to 8,000. Every gain came to the level at the right angle, and the signal was kept to within 2%.
- Copies of a corrector and of a result, taken 100,000 times in mid-stream and then misused. The original's answers never changed. A million blocks, with replaced and refused tables, took no more memory than 10,000.
- A new table at every sample, and adding or replacing delays while 800,000 sets were waiting. No case took over 2 seconds.
- A caller's `stet test`, and `stet publish`. Both pass.
- The cost of limits, as a median of five runs. With a burst in one channel in a hundred, MeerKAT's blocks took 33% longer here, where README.md says about a fifth, and the ticket on bursts allowed a third. Blocks of 128 and 513 samples took 37% and 38% longer, and those of 8,192 took 16% longer. A hold with no limits costs 11% to 30%, which README.md doesn't mention.

### Bugs
No new one was found. The code hasn't changed since the second review, so its two still stood.

A caller's release failed again at src/dividing.stet:139. Whoever fixes that should also run `stet publish`, which passes, but warns that importers will have to prove the claims again. It names src/batch.stet:348, 426, 474 and 528. It also says that tests/plain.tests and src/kernel.tests won't run for the package's users.

### Questions for the owner
The owner has since answered both, and README.md and NOTES.md say what now holds. In both cases the answers followed the formulas in README.md and NOTES.md, so neither was counted as a bug.

1. **Should a delay turn the other way in an upside-down band?** `Setup` says that the step "is negative if the band is upside down". That's right if the channels were only put in reverse order. But a band that the sampling or a lower sideband turned over is conjugated too, and then **the package doubles a delay's phase error, with no warning.**
   - Input: two antennas see equal tones of random phase, at 1,712 MHz − k × 13.375 MHz for k from 1 to 63. The second is 0.1 ns late. Sample their real voltages at 1,712 MHz, and take bins 0 to 63 of a forward transform of 128 points as the channels. Set `first_channel_hz: 1712e6` and `channel_width_hz: -13.375e6`, and schedule delays of 0 and 0.1 ns.
   - The real part of their correlation should be 1. It's 0.68 with no delay scheduled, and −0.04 with the true one. An upright band gives 1.00, and so does this one with both numbers negated, as `-1712e6` and `13.375e6`, which nothing tells a caller to do.
   - The alternatives are to turn the other way when the step is negative, or to tell callers to negate both for a conjugated band. The reviewer would choose the second, since the first would break a band that's only reversed.
2. **Should a scale or a limit be recommended from just a few samples?** NOTES.md warns that a short block gives a rough scale, but so does a long one in which a hold leaves little. Then a burst that was found and blanked still spoils a clean block, though README.md lists "a burst leaves the next block at the level" as tested.
   - Input: one channel, a hold of 256, a tolerance of 0.25, and blocks of 256 samples of (400, 400), starting at a scale of 0.04 and a limit of 5,120,000. Sample 254 is (30000, 0), and sample 511 is (40, 40). That one is all that the second block keeps, so it recommends 0.4 and 51,200.
   - If only scales are passed on, all 256 samples of the third block clip. If limits are too, three clean blocks are wholly blanked, and then all of the next one clips. The counts do show both.
   - In Gaussian noise of 900, with both passed on, a pulse at that sample cost clean data beyond its hold in 30% of streams, and up to 2,254 samples. With the pulse anywhere, it was 0.9%, against 0.08% at holds of 0 to 128.
   - Zero-filled lost packets do it with no hold. With no pulse, and all but 8 samples of the second block (0, 0), it recommends a limit of 160,000, and the whole third block is blanked.
   - The alternative is to treat a channel as having nothing to measure if only a small share of its samples are unflagged and not (0, 0). That bears on the second review's bug 2, so the two are best decided together.
