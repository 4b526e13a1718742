# Notes

## Open questions
- Should a marker that occurs 32 times or fewer count toward the 32 far-off values? The ticket only exempts one that occurs more often, and keeps the limit for the rest, so it does count. But it also says that a marker costs at most ten bytes however often it occurs, and the two disagree once a block has more than 32 far-off values in all. The lengths with 20 markers of 999999999 and 20 of -9999 take 2,788 bytes, and would take 2,092. So rule 15 is measured against a block that keeps no other passing value whole. Measuring it against the same block without the marker would need the limit to go.
- Is the limit of a quarter longer than a copy meant for plans that are half computed values? It's taken to be for typed lengths, as in the ticket's case. With half computed, reopening takes about half as long again as a copy, and is about level with saving.
- May packing be slower for plans in which most values fail the check? The ticket allows a fifth for the archive and for typed lengths, which take about a tenth, and names no others. A block that looks incompressible now gets a second look, which is what mends its third fault, so those plans take up to about a third longer.

## Rules that must always hold
1. Every value that I pack comes back bit for bit and in order, including negative zero, infinities, NaNs and any drift. An F64 has only one NaN, and the `_bits` calls keep every NaN's sign and payload.
2. A block that won't compress grows by no more than a small header.
3. Data that's cut short or malformed is refused with an error, and never gives me wrong dimensions. A flipped bit is malformed input. That holds for a range too, wherever the damage is.
4. No input crashes my drawing program, and nor does any start or count, however large. Running out of memory on valid data doesn't count, if I gave no `max_values`, or asked for a range of that many values.
5. Dimensions that were typed by hand shrink to a fraction of their size, even with a few awkward values among them.
6. Twenty million dimensions pack and unpack in seconds, edited or not, and with tight packing or without. Unpacking is the quicker, counting the clearing of its result's memory, except for one very long list whose values hardly vary, or when huge pages are off. If separate drawings stay open, so that each needs fresh memory, unpacking is either the quicker or takes at most a quarter longer than copying them into new lists.
7. Up to 32 far-off values in a block cost me at most ten bytes each, at the block's power of ten, wherever they are in it.
8. No list packs larger than it would if only the values that fail the check were kept whole.
9. Tight packing never makes any block, or any list, larger than it is without.
10. Take any k from 1 to 15, and imagine each value whose drift is under 2^k replaced by its decimal. With tight packing, the real block is no larger than the imagined one would be without, plus k + 1 bits for each value, plus 48 bytes. Both are at the power of ten that tight packing chose.
11. Without tight packing, or if no block gains by it, my data is in version 1, which older copies open. Whatever they saved still opens, though I may not get the bytes that they'd write.
12. A range has exactly the values that I packed at those positions, with tight packing or without. One that runs past the end is refused with the list's length, and never shortened.
13. A range sets aside memory for the values that I asked for, and not for the rest of the list.
14. Getting a thousand of twenty million typed dimensions is quicker than unpacking them all, wherever the thousand are.
15. A marker that's the highest or lowest passing value of its block costs me at most ten bytes each time that it occurs, at the block's power of ten, however often that is.
16. Take the lengths, which are 1,024 values of which value i is (137 × i mod 5000) / 100, with or without 1.35 added to each. Up to 32 markers of 999999999 or -9999, or NaNs, in any mix, cost me at most ten bytes each, wherever they are.

## Other rules
- The rules about speed are only for optimized native builds.
- At the power of ten chosen for it, a block of any length is no larger than it would be with any choice of up to 32 of its passing values kept whole, including none. Values that fail the check don't count toward the 32. Nor do the copies of the highest or the lowest passing value, or both, if it occurs more than 32 times. Size means stored bytes, with padding.
- Of two choices that tie, the one that keeps fewer values whole is taken. If they keep as many, it's the one that keeps fewer low values.
- No more than 32 other passing values are kept whole in a block, though the format would allow more.
- A block is stored raw only if it's still no smaller after that choice.
- A value's decimal is what the decoder restores from its rounded integer, and its drift is the number of steps from one double to the next between the two.
- Negative zero, infinities, NaNs, values whose rounded integer is 2^51 or more in size, and leftovers whose decimal is zero are never given a drift. They stay whole.
- Tight packing stores a block just as it would be without, unless it can make it strictly smaller. That may be by a better power of ten alone, so a plan with no drift can come out in version 2.
- Every stored drift has a meaning, even a forged one: it's added to a bit pattern, modulo 2^64.
- `max_values` has no limit by default, since whatever was packed has to reopen.
- Bytes after the end of the packed data are refused, and so is any version of the format but 1 and 2. A drifted block in version 1 is malformed.
- Unpacking is all or nothing: one damaged block means that no values are returned.
- Damaged data may be partly unpacked before it's refused, but not into more than sixteen times its own size, or more than `max_values` values.
- Data that has only one meaning is accepted even if `pack` wouldn't have written it, such as a block that's wider than it needs to be, or whose padding isn't zero, or version 2 with no drifted block.
- A range's start and count may be any Int. If either is negative, the range is refused as outside the list.
- A range of damaged data gets the refusal that unpacking it all would, even if the range is empty or outside the list, since the length may be what's damaged.
- No values at all pack to 16 bytes.
