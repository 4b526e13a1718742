# Reviews

## 2027-01-07, at b540fae
**No bug found.**

### What I tried
All of it went through callers of my own, in optimized builds.
- **Round trips and sizes.** 6,000 generated blocks, with and without AVX-512, against a reader written in Python from the described format. They had up to 22 places, integers at the edge of 2^51, drifts either side of 32,767, up to 40 far-off values, subnormals and NaN payloads. All came back bit for bit. Each scaled block was the size that a search of every choice of far-off values gave, and each tight one kept rule 10 for every k.
- **Forged and damaged data.** 10,000 forgeries with a right checksum were refused or read just as that reader did. Long data that was flipped, cut, doubled, overwritten or spliced got the same refusal whole, as a range, with `max_values`, and on one core or four.
- **Ranges.** Lists of 4,096 to 2,621,440 values, tight and not, with ranges either side of the edges of blocks and pieces, and the largest and most negative starts and counts. A thousand of twenty million were quicker than them all for eight kinds of values, on one core and four, and added no memory that I could measure.
- **Older copies.** The package as it was before tight packing (489387d) writes the same bytes for 1,501 lists, opens version 1, and refuses version 2.
- **As a user.** `stet add` and README.md's example in a new program, sixteen tasks that each pack and unpack a long list, packed data packed again, and 37 kinds of made-up plan.

### For the owner to decide
These are gaps that README.md or NOTES.md names. None breaks a rule. "The lengths" are 1,024 values, of which value i is (137 × i mod 5000) / 100.
1. **One marker can cost 2 KB, by swaying the power of ten.** Add 1.35 to each of the lengths, and they pack to 4,432 bytes. With 999999999 at position 1 that's 4,442, but at position 0 it's 6,490, with seven decimal places. 32 of the 1,024 positions do that. Rule 7 allows it, since it holds only at the block's power of ten, but README.md's example of swaying takes 18 markers. Tight packing gives 1,960 at every position. Should the ten bytes hold whatever the sample sees?
2. **A few odd values can leave a block raw.** The lengths take 8,209 bytes, tight or not, if 18 of the 32 sampled positions hold 999999999, or all 32 hold NaN. With 17 markers they take 1,862. I only saw this when I aimed at those positions.
3. **One flipped bit shuts every drawing in an archive.** With a bit of byte 1,000 flipped in twenty million lengths, the last thousand are refused too, and no call recovers the undamaged blocks. This is the open question in NOTES.md.
4. **One long range is slower than the whole list.** README.md advises one range for several drawings. On four cores, a range of all twenty million typed values took about 45 ms, against 13 ms for `unpack`. A range of two million took 5 ms.
5. **`unpack` drops a NaN's sign and payload without warning,** even if `pack_bits` stored them. FFF8000000001234 comes back as 7FF8000000000000. Only the `_bits` calls keep it.
6. **A forged file gives wrong dimensions.** Change byte 12 of the packed lengths from 2 to 1 and redo the checksum, and they open ten times as large.

Two more are as the owner has already decided. With no `max_values`, 3 MB of valid data unpacked into 2 GB. With huge pages off, twenty million typed values took 29 ms to unpack and 16 ms to pack.

## 2027-01-07, at b7e4bbf
A second review, which looked where the first didn't. **One bug, which is about speed.** I found no wrong value, lost data or panic.

### Bug: reopening separate drawings is slower than saving them, if they stay open
- **Input.** Twenty million values, of which value i is (137 × i mod 5000) / 100, as 400 drawings of 50,000. In a new process of an optimized build, time `pack` on each drawing, keeping the bytes in a list. Then time `unpack` on each, keeping the values in a list.
- **The right answer.** Unpacking is the quicker, as SPEC.md says. Rule 6 in NOTES.md counts the clearing of the result's memory, and has only two exceptions. Neither applies: these are many lists whose values vary, and huge pages were on, in Linux's `madvise` mode.
- **What it did.** Unpacking took 80 ms against 30 ms for packing on four cores, and 70 ms against 40 ms on one. Those are medians of 21 runs, and unpacking was the slower in every run. It was also the slower in every run with drawings of 10,000, 20,000, 100,000 and 250,000 values.
- **How far it goes.** It costs tens of milliseconds, and every value comes back. If each drawing is dropped before the next is opened, as the benchmarks and test/quicker.sh do, unpacking takes about 10 ms. As one list it's the quicker too, and with drawings of 1,000 the two are level. bench/archive.stet's mixed drawings, if they're kept, take 72 ms to reopen the first time and 70 ms to save, and later rounds reopen in 37 ms.

### What I tried
- **Sizes past 32 bits.** 570 million values, tight and not, packed to 4.4 GB and came back exactly, whole and in ranges. A bit flipped past byte 2^32 was refused. In data that I wrote by hand for 5,120 million values, ranges across positions 2^31 and 2^32 and at the end were right.
- **JavaScript and Wasm.** The 111 tests that can run there pass in both, and twenty million typed values come back.
- **A host in C,** through a wrapper of my own, with three million mixed values. The bytes and values didn't change with flush-to-zero, any rounding mode or floating-point traps, after a fork, or on six threads at once. Every length up to 2,100 came back, with the input right against an unreadable page, and a cut copy of each was refused.
- **Other callers in Stet.** Packing in a `const` gives the same bytes as at run time. A thousand of twenty million open under a memory cap of 8 MB, and calls still work after others were stopped by a limit. 3,000 rounds of packing, unpacking and refusing up to three million values left memory and threads level. `stet release --no-tests` passes.
- **Times and sizes.** Both directions for twelve kinds of values, in lists of 100 to twenty million, with the results kept and dropped. Sizes for short lists, and for 3,000 blocks each of fourteen kinds of plan.

### For the owner to decide
The first review's gaps still stand. These are more that README.md names, or nearly does.
1. **Opening every drawing by its own range takes a long time.** 20,000 ranges of a thousand, from twenty million lengths, took 27 s on four cores and 86 s on one. One `unpack` takes under 0.1 s. README.md warns of this, but a program that makes a thumbnail of each drawing would meet it. Should there be a way to check the data once and then take many ranges?
2. **Markers in 3% of a plan can nearly triple a block.** That's about 31 to a block, so many blocks have over 32. Lengths under 50 m, each with a 3% chance of being 999999999, took 2,994 bytes a block on average and 4,764 at worst, tight or not. With no markers they take 1,692.
3. **In JavaScript, unpacking isn't the quicker.** Twenty million lengths took 1.6 to 2.1 s in each direction, and unpacking was the slower in five runs of eight. In Wasm they took 0.5 to 1 s, and it was the quicker in seven of eight. Those were development builds, by `stet run`. README.md says that both are much slower, but rule 6 has no exception for them. Is it meant only for native builds?
