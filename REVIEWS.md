# Reviews

## 2027-01-07, at b540fae
**No bug found.**

### What I tried
All of it went through callers of my own, in optimized builds.
- **Round trips and sizes.** 6,000 generated blocks, with and without AVX-512, against a reader written in Python from the described format. They had up to 22 places, integers at the edge of 2^51, drifts either side of 32,767, up to 40 far-off values, subnormals and NaN payloads. All came back bit for bit. Each scaled block was the size that a search of every choice of far-off values gave, and each tight one kept rule 10 for every k.
- **Forged and damaged data.** 10,000 forgeries with a right checksum were refused or read just as that reader did. Long data that was flipped, cut, doubled, overwritten or spliced got the same refusal whole, as a range, with `max_values`, and on one core or four.
- **Ranges.** Lists of 4,096 to 2,621,440 values, tight and not, with ranges either side of the edges of blocks and pieces, and the largest and most negative starts and counts. A thousand of twenty million were quicker than them all for eight kinds of values, on one core and four, and added no memory that I could measure.
- **Older copies.** The package as it was before tight packing (489387d) writes the same bytes for 1,501 lists, opens version 1, and refuses version 2.
- **As a user.** `stet add` and README.md's example in a new program, sixteen tasks that each pack and unpack a long list, packed data packed again, and 37 kinds of made-up plan.

### For the owner to decide
These are gaps that README.md or NOTES.md names. None breaks a rule. "The lengths" are 1,024 values, of which value i is (137 × i mod 5000) / 100.
1. **One marker can cost 2 KB, by swaying the power of ten.** Add 1.35 to each of the lengths, and they pack to 4,432 bytes. With 999999999 at position 1 that's 4,442, but at position 0 it's 6,490, with seven decimal places. 32 of the 1,024 positions do that. Rule 7 allows it, since it holds only at the block's power of ten, but README.md's example of swaying takes 18 markers. Tight packing gives 1,960 at every position. Should the ten bytes hold whatever the sample sees?
2. **A few odd values can leave a block raw.** The lengths take 8,209 bytes, tight or not, if 18 of the 32 sampled positions hold 999999999, or all 32 hold NaN. With 17 markers they take 1,862. I only saw this when I aimed at those positions.
3. **One flipped bit shuts every drawing in an archive.** With a bit of byte 1,000 flipped in twenty million lengths, the last thousand are refused too, and no call recovers the undamaged blocks. This is the open question in NOTES.md.
4. **One long range is slower than the whole list.** README.md advises one range for several drawings. On four cores, a range of all twenty million typed values took about 45 ms, against 13 ms for `unpack`. A range of two million took 5 ms.
5. **`unpack` drops a NaN's sign and payload without warning,** even if `pack_bits` stored them. FFF8000000001234 comes back as 7FF8000000000000. Only the `_bits` calls keep it.
6. **A forged file gives wrong dimensions.** Change byte 12 of the packed lengths from 2 to 1 and redo the checksum, and they open ten times as large.

Two more are as the owner has already decided. With no `max_values`, 3 MB of valid data unpacked into 2 GB. With huge pages off, twenty million typed values took 29 ms to unpack and 16 ms to pack.
