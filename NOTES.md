# Notes

## Rules that must always hold
1. A sample is flagged just when it's marked, or is a spike or in a spike's hold, and then it's exactly zero. At the same scales, marks and limits, that's so wherever the stream is cut.
2. A table or a set of delays takes effect at its stated sample number, and at no other. A table that starts later than the sample just after a block changes nothing that's returned for that block.
3. Flagged data never influences a scale or a limit. What a marked sample holds changes nothing, and an unflagged (0, 0) counts for no more in a recommendation than a marked sample does. Of a burst sample, only whether it's a spike matters.
4. SIMD output matches a plain fixed-point version exactly, with its counts and limits, however the stream is cut into blocks.
5. An unflagged sample that's too strong is clipped and counted. It never wraps around.
6. A signal far fainter than one output step survives the rounding, at a scale that brings the noise to the default level.
7. A call that's refused changes nothing, not even a hold.
8. When a channel has nothing to measure, its recommended scale keeps scale × last gain as it was, to within rounding, unless no finite scale above zero can. That's so at any tolerance.
9. A recommended scale is either exactly the one that was given, or exactly the one for a tolerance of 0. At the same scales, marks and limits, the tolerance changes no sample, flag, count or recommended limit.
10. A program that uses the package can be proved and released, unless it has `must not panic`.

## Other rules
Scheduling:
- A sample number counts a channel's samples in time, so every channel of every antenna has a sample 0, a sample 1 and so on. It isn't a count of the digitizer's ticks.
- A table's gain is the correction, and not the error. A caller who has measured an antenna's response gives its reciprocal.
- Correcting a delay turns each channel's phase, and doesn't move samples in time. A delay that's a sizable part of the time between two samples has to be taken out before the signal is split into channels.
- A second table or set of delays for the same sample replaces the first.
- A drift is counted from its delay's own sample, and goes on through gaps between blocks.

Bursts:
- A hold is in its spike's own channel of one antenna, and a spike inside it starts it afresh. It goes by sample number, so it runs on through gaps, marks and new tables, and into blocks without limits.

Rounding:
- A tie in the fixed-point product rounds away from zero, so that rounding gives the antennas no common offset.
- A sample counts as one clip, even if both of its parts were clipped. No flagged sample is a clip.
- A phase is rounded to one of 4,096 angles, and scale × gain is cut to 15 bits, or fewer if it's under 2^-16. That product acts as 16,383.5 if it's larger, which clips every sample but zero.
- A sine or cosine of +1 acts as 32,767/32,768. So a sample of 1 at a scale of 1.5 falls just short of a tie, and becomes 1.

Recommendations:
- A recommendation is measured from one channel in one block, with no smoothing. The package never applies it by itself.
- A table counts toward a last gain even if it was in force only while blocks marked the channel.
- A scale that wouldn't be a finite number above zero isn't recommended. The channel gets the one that it was given.
- A measured channel's limit is worked out exactly, and rounded up. Any recommended limit is 2^31 if it would be more.
- Wherever 1 + tolerance is used, that sum and then its product are rounded as floats are.

Refusals:
- A setup's hold is from 0 to 100,000, and is 0 unless it's set. Its factor is from 4 to 1,000.
- A level is refused as too low for its tolerance only if nothing else is wrong with the setup.
- A limit that's out of range refuses its block, even if its channel is marked. So does an empty list of limits.
