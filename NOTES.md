# Notes

## Rules that must always hold
1. Every value that I pack comes back bit for bit and in order, including negative zero, infinities, NaNs and any drift. An F64 has only one NaN, and the `_bits` calls keep every NaN's sign and payload.
2. A block that won't compress grows by no more than a small header.
3. Data that's cut short or malformed is refused with an error, and never gives me wrong dimensions. A flipped bit is malformed input. That holds for a range too, wherever the damage is.
4. No input crashes my drawing program, and nor does any start or count, however large. Running out of memory on valid data doesn't count, if I gave no `max_values`, or asked for a range of that many values.
5. Dimensions that were typed by hand shrink to a fraction of their size, even if a few values among them fail the check or are far off.
6. Far-off values cost me at most ten bytes each, wherever they are, so long as no more than 32 in a block count toward the limit. Values that fail the check don't count. A marker counts each time that it occurs, unless it's the highest or lowest passing value and occurs more than 32 times. However many count, a block of any length is no larger than it would be with any choice of passing values kept whole that's within the limit, or with none, and it's raw only if no such choice is smaller. All of this is at the block's power of ten, and in stored bytes, with padding.
7. Take the lengths, which are 1,024 values of which value i is (137 × i mod 5000) / 100, with or without 1.35 added to each. Up to 32 markers of 999999999 or -9999, or NaNs, in any mix, cost me at most ten bytes each, wherever they are, so they can't spoil the power of ten.
8. Tight packing stores a block just as ordinary packing does, unless it can make it strictly smaller. So it never makes any block, or any list, larger.
9. Take any k from 1 to 15, and imagine each value whose drift is under 2^k replaced by its decimal. With tight packing, the real block is no larger than the imagined one would be without, plus k + 1 bits for each value, plus 48 bytes. Both are at the power of ten that tight packing chose.
10. Without tight packing, or if no block gains by it, my data is in version 1, which older copies open. Whatever they saved still opens, though I may not get the bytes that they'd write.
11. A range has exactly the values that I packed at those positions, with tight packing or without. One that runs past the end is refused with the list's length, and never shortened. It sets aside memory for the values that I asked for, and not for the rest of the list.
12. These rules about speed hold in optimized native builds:
    - Twenty million dimensions pack and unpack in seconds, edited or not, and with tight packing or without.
    - Unpacking is the quicker, counting the clearing of its result's memory, except for one very long list whose values hardly vary, or when huge pages are off.
    - Separate drawings that stay open each need fresh memory, so they may unpack more slowly than they pack. If they do, and they're typed lengths, they take at most a quarter longer than copying them into new lists.
    - Getting a thousand of twenty million typed dimensions is quicker than unpacking them all, wherever the thousand are.

## Other rules
- No block keeps more passing values whole than rule 6's limit allows, though the format has room for more. Of two choices that tie, the one that keeps fewer values whole is taken. If they keep as many, it's the one that keeps fewer low values.
- A value's decimal is what the decoder restores from its rounded integer, and its drift is the number of steps from one double to the next between the two.
- Negative zero, infinities, NaNs, values whose rounded integer is 2^51 or more in size, and leftovers whose decimal is zero are never given a drift. They're kept whole.
- Tight packing may gain by a better power of ten alone, so a plan with no drift can come out in version 2.
- Bytes after the end of the packed data are refused, and so is any version of the format but 1 and 2. A drifted block in version 1 is malformed.
- Data that has only one meaning is accepted even if `pack` wouldn't have written it, such as a block that's wider than it needs to be, or whose padding isn't zero, or version 2 with no drifted block. Every stored drift has a meaning, even a forged one: it's added to a bit pattern, modulo 2^64.
- Damaged data may be partly unpacked before it's refused, but not into more than sixteen times its own size, or more than `max_values` values.
- A range of damaged data gets the refusal that unpacking it all would, even if the range is empty or outside the list, since the length may be what's damaged.
- Unpacking is all or nothing: one damaged block means that no values are returned.
- A second power of ten is tried only if the block keeps some value whole at the first, and a larger sample says that it would save over three bits for each value.
- The list of packed bytes has no spare capacity.
- No values at all pack to 16 bytes.
