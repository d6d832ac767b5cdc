# Reviews

## 2027-01-08: independent review

### What was tried
These were tried from a separate project that added the package with `stet add`.
- 166 million samples against the formula in floats, at both vector widths: up to 32,768 channels, upside-down bands, sample numbers near the largest, long drifts, tables that start inside a block, and one result reused for every shape. Every flag was right, and every part was within half a step, plus 0.1% for the rounded angle.
- Forging, editing or moving the fields of a `Corrected` doesn't compile. Passing a result's own `next_scales` while overwriting it works. README.md's example prints what it says.
- Ties, levels from 0.1 to 127, tables on either side of a block's edge, and long schedules in several orders.

### What was found
- **A bug, now fixed: scheduling ahead took quadratic time.** Two antennas of 16 channels, with delays for each of 200,000 blocks of 256 samples, took 57 s if they were all scheduled first, and 1 s if not. Both now take 1 s. Scheduling in a shuffled order is still quadratic, as README.md's times show.
- **NOTES.md said too much about ties.** 1 × 1.5 gives 1, and with a gain of -1 it gives -2, since the sine table has no room for +1. The error is under 1 part in 16,000 and adds no offset, so the note was corrected and the code wasn't.
- **Two things weren't checked, and now are:** that old tables are freed, and that clipping one part of a sample leaves the other right. The code did both.

### Questions for the owner
The owner has since answered all five, and NOTES.md has the rules that now hold. The examples use blocks of 256 samples of noise with a root mean square of 900, and pass each recommended scale to the next block.

1. **Should a recommendation allow for a table that starts inside the next block?** With a gain of 0.004 from sample 256, the second block is at level 16. From sample 257, its other 255 samples are all zero, with no flag or clip. With a gain of 20, 225 of them clip. The block after that is right again. The alternative is to change the scale at the table's own sample, so that a channel could have several scales in a block.
2. **Should a channel get a scale if a table blanks it just after the block?** If tables blank the first 4 samples of every block, as they might for a pulse in step with the blocks, a first guess of 1.0 is kept for ever, and 245 of the other 252 samples clip in every block. The alternative is to recommend a scale for the last gain that the channel had. The reviewer would choose that.
3. **Should a kept scale follow a change of gain?** If a channel is marked for one block, and a gain of 0.004 starts on the next one's edge, that whole block is zero, with no flag. Unmarked, it's at level 16. The alternative is to keep scale × gain, which uses no flagged data.
4. **Should an erased channel be reported, and a useless level refused?** Too high a scale shows in the clipping counts, but too low a one shows nowhere. That happens in 1 and 3, and in the block after a very strong burst that wasn't marked. Of a faint signal, a level of 0.5 keeps 99%, 0.3 keeps 67%, 0.1 keeps none, and 127 keeps 68%. The alternatives are a count of the samples that were rounded to zero, and a least level of 0.5.
5. **Should a gap have a limit?** After one block at sample 2^60, even an empty one, every real block is refused, and all that was scheduled has passed. The caller has to make a new corrector. The alternative is a largest gap in `Setup`.
