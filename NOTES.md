# Notes

## Open questions
- Does rule 12 cover a program with `must not panic`? One that corrects a block can't be released yet. `stet add` proves that the package never panics, but the program's own proof leaves out the package's guards that need its claims, and reports them as unproved. `must only panic explicitly` and `must terminate` both work.

## Rules that must always hold
1. A sample is flagged just when it's marked, or is a spike or in a spike's hold, and then it's exactly zero. At the same scales, marks and limits, that's so wherever the stream is cut.
2. New calibration takes effect at its stated sample number, and at no other. So does a new set of delays.
3. Flagged data never influences a scale or a limit. What a marked sample holds changes nothing. Of a burst sample, only whether it's a spike matters.
4. SIMD output matches a plain fixed-point version exactly, with its counts and limits, however the stream is cut into blocks.
5. An unflagged sample that's too strong is clipped and counted. It never wraps around.
6. A signal far fainter than one output step survives the rounding, at a scale that brings the noise to the default level.
7. A call that's refused changes nothing, not even a hold.
8. When a channel has nothing to measure, its recommended scale keeps scale × last gain as it was, to within rounding, unless no finite scale above zero can. That's so at any tolerance.
9. A table that starts later than the sample just after a block changes nothing that's returned for that block.
10. A recommended scale is either exactly the one that was given, or exactly the one for a tolerance of 0.
11. At the same scales, marks and limits, the tolerance changes no sample, flag, count or recommended limit.
12. A program that uses the package can be proved and released.
13. An unflagged (0, 0) counts for no more in a recommended scale or limit than a marked sample does.

## Other rules
- A sample number counts a channel's samples in time, so every channel of every antenna has a sample 0, a sample 1 and so on. It isn't a count of the digitizer's ticks.
- A table's gain is the correction, and not the error: the channel is multiplied by it. A caller who has measured an antenna's response gives its reciprocal.
- The caller marks interference, for a channel of one antenna: in a block, for that block, or in a calibration table, for as long as the table is in force. Such a sample is *marked*.
- A sample's *power* is re² + im² as it arrives, before any gain, delay or scale. A block may have a *limit* for each channel, a whole number from 1 to 2^31. A limit out of range refuses the block, even if its channel is marked. So does the wrong number of limits, and an empty list is a wrong number.
- A *spike* is an unmarked sample whose power is strictly above its channel's limit. A block without limits has no spikes.
- A spike at sample n blanks and flags samples n to n + *hold* of its own antenna's channel. A spike inside a hold starts it afresh. A hold goes by sample number, so it runs on through gaps, marks and new tables, and into later blocks, even those without limits.
- The setup's hold is from 0 to 100,000, and is 0 unless set. Its *factor* is from 4 to 1,000, and is 16 unless set. Its *tolerance* is from 0 to 1, and is 0 unless set. Any other refuses the setup.
- Every result counts each channel's *kept* samples, which are unflagged, and its *burst* samples, which are flagged but not marked. No flagged sample is a clip.
- A sample is *usable* if it's unflagged and isn't (0, 0). Scales and limits are measured from the mean power of a channel's usable samples alone. An unflagged (0, 0) still counts as kept.
- A channel has *nothing to measure* if it has no usable sample in the block. It also has nothing if it has fewer than 16, and more than three burst samples for each usable one. Any other channel is *measured*.
- Correcting a delay turns each channel's phase, and doesn't move samples in time. A delay that's a sizable part of the time between two samples has to be taken out before the signal is split into channels.
- A calibration that arrives after its sample has been corrected is refused, since it could only start at some other sample than the stated one.
- A level below 0.5 is refused, since it loses faint signals and nothing shows it. So is one above 127. If nothing else is wrong with a setup, a level below 0.5 × (1 + tolerance) is refused as too low for the tolerance. That sum is rounded as floats are. Samples that round to zero aren't counted.
- A gain of zero is refused, since it would blank a channel without a flag. So is a gain, a scale or a delay that isn't finite.
- A table or a set of delays lasts until the next one starts. They may be scheduled in any order, and a second for the same sample replaces the first.
- A gap between blocks has no limit.
- A drift is counted from its delay's own sample, and goes on through gaps between blocks.
- A tie in the fixed-point product rounds away from zero, so that rounding gives the antennas no common offset.
- A sample counts as one clip, even if both of its parts were clipped.
- A phase is rounded to one of 4,096 angles, and scale × gain is cut to 15 bits, or fewer if it's under 2^-16. That product acts as 16,383.5 if it's larger, which clips every sample but zero.
- A sine or cosine of +1 acts as 32,767/32,768. So a sample of 1 at a scale of 1.5 falls just short of a tie, and becomes 1.
- A channel has one scale for a block. A recommended scale is measured from one block alone, with no smoothing, so a short block gives a rough one. The package never applies it by itself.
- A channel's *last gain* at a sample is its gain in the latest table, starting at or before that sample, that doesn't blank it. It's 1 if there's no such table. A table counts even if it was in force only during a gap, or only while blocks marked the channel. One that was replaced doesn't count.
- A measured channel's recommendation is for its last gain at the sample just after the block, even if a table blanks it there. But if that scale is *close* to the one that was given, it's exactly the one that was given.
- Two scales are close if neither is more than (1 + tolerance) times the other, so a tie is close. The sum and then the product are rounded as floats are. Each channel is judged alone, from this block alone.
- With nothing to measure, a channel's recommendation is the scale that it was given, times the magnitude of its last gain at the block's first sample, over that of its last gain at the sample just after the block. If those are equal, as for an empty block, it's exactly the scale that was given.
- In either case, if the result wouldn't be a finite number above zero, it's the scale that was given.
- A block that was given limits returns a recommended limit for each channel, which the package never applies by itself. Any other block returns an empty list.
- If the channel is measured, that limit is the factor times the mean power of its usable samples, exactly, rounded up. Otherwise it's four times the limit that was given if the channel has a spike in this block, and the limit that was given if it hasn't. It's 2^31 if it would be more.
