# Notes

## Open questions
- **Which NaNs have to come back bit for bit?** Stet's F64 has only one NaN: `F64.from_bits` and `bits()` both drop a NaN's sign and payload. We take the spec to mean all of them, so beside `pack` and `unpack`, which take F64s, there are `pack_bits` and `unpack_bits`, which take doubles as 64-bit patterns and keep every one. Both pairs use the same format.
- **Is a flipped bit "malformed input"?** We take it to be, since a wrong dimension is worse than an error. So packed data ends with a checksum.
- **Does "the quicker direction" count the time that the system takes to clear the result's memory?** We count it, and so rule 6 isn't met for one very long list whose values hardly vary, or when huge pages are off. There, just getting the result's memory takes about as long as packing does, or longer. A call that unpacks into a list that the caller reuses would avoid that cost, but the spec doesn't ask for one.
- **Should a typed value that's far from the others be kept whole?** The spec keeps only those that fail the check, so we do too. One map coordinate among wall lengths doubles its block's packed size, and one marker such as 999999999 nearly triples it. Patching them would need no change to the format, but would slow packing.
- **Should `max_values` have a limit by default?** It has none, like Stet's own decoders, so that no real archive is refused. But 3 MB of valid data unpacks to 2 GB, so a stranger's file can use up the memory of a caller that leaves it out, against rule 4.

## Rules that must always hold
1. Every value that I pack comes back bit for bit and in order, including negative zero, infinities and NaNs.
2. A block that won't compress grows by no more than a small header.
3. Data that's cut short or malformed is refused with an error, and never gives me wrong dimensions.
4. No input crashes my drawing program.
5. Dimensions that were typed by hand shrink to a fraction of their size, even with a few awkward values among them.
6. Twenty million dimensions pack and unpack in seconds, and unpacking is the quicker.

## Other rules
- Bytes after the end of the packed data are refused, and so is any version of the format but 1.
- Unpacking is all or nothing: one damaged block means that no values are returned.
- Damaged data may be partly unpacked before it's refused, but not into more than sixteen times its own size, or more than `max_values` values.
- Data that has only one meaning is accepted even if `pack` wouldn't have written it, such as a block that's wider than it needs to be, or whose padding isn't zero.
- No values at all pack to 16 bytes.
