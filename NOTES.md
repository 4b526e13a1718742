# Notes

## Open questions
- **Which NaNs have to come back bit for bit?** Stet's F64 has only one NaN: `F64.from_bits` and `bits()` both drop a NaN's sign and payload. We take the spec to mean all of them, so beside `pack` and `unpack`, which take F64s, there are `pack_bits` and `unpack_bits`, which take doubles as 64-bit patterns and keep every one. Both pairs use the same format.
- **Is a flipped bit "malformed input"?** We take it to be, since a wrong dimension is worse than an error. So packed data ends with a checksum.
- **Does "the quicker direction" count the time that the system takes to clear the result's memory?** We count it, and take it that huge pages are on. Without them, one very long list is slower to unpack than to pack, and on one core the two can be level. A call that unpacks into a list that the caller reuses would avoid that cost, but the spec doesn't ask for one.

## Rules that must always hold
1. Every value that I pack comes back bit for bit and in order, including negative zero, infinities and NaNs.
2. A block that won't compress grows by no more than a small header.
3. Data that's cut short or malformed is refused with an error, and never gives me wrong dimensions.
4. No input crashes my drawing program.
5. Dimensions that were typed by hand shrink to a fraction of their size, even with a few awkward values among them.
6. Twenty million dimensions pack and unpack in seconds, and unpacking is the quicker.

## Other rules
- Bytes after the end of the packed data are refused, and so is any version of the format but 1.
- Unpacking is all or nothing: one damaged block means that no values are returned.
- Damaged data may be partly unpacked before it's refused, but not into more than sixteen times its own size, or more than `max_values` values.
- Data that has only one meaning is accepted even if `pack` wouldn't have written it, such as a block that's wider than it needs to be, or whose padding isn't zero.
- Only a value that fails the check is kept whole. One that passes but lies far from the others, such as a map coordinate among wall lengths, widens every offset in its block.
- No values at all pack to 16 bytes.
