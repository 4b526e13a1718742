# floorpack
A Stet package that stores hand-typed decimal dimensions in about a fifth of the space of their doubles. Every value comes back bit for bit.

For each block of 1,024 values it samples 32 to choose a power of ten, scales the values to integers, and bit-packs those as offsets from the smallest. A value that the decoder's arithmetic wouldn't restore, such as a computed diagonal or negative zero, is kept whole and patched in afterward. A block that won't compress grows by one byte, and the data as a whole has 16 bytes of header and checksum. The format is described at the top of floorpack.stet.

## Using it
Add it to your program with `stet add DIR plans/floorpack`, where DIR is this folder.

```stet
import plans/floorpack

fn main() -> u8 {
  bytes = floorpack.pack([4.25, 3.6, 0.9, 2.1, 5.75, 3.05, 1.2, 0.12])
  dimensions = floorpack.unpack(bytes, max_values: 1_000_000) catch refusal {
    Log.line("can't open the plan: {refusal}")
    return 1
  }

  Console.print("{dimensions}")
  0
}
```

| Call | What it does |
|-|-|
| `pack(values)` | Turns F64s into bytes. It can't fail. |
| `unpack(bytes, max_values)` | Returns the F64s, or fails with a `Refusal` if the bytes are truncated, malformed or damaged. |
| `pack_bits(patterns)`, `unpack_bits(bytes, max_values)` | The same, in the same format, for doubles held as u64 bit patterns. |

- **NaNs.** Stet's F64 has only one NaN. If your doubles come from a file or another language, and their NaNs' signs or payloads matter, keep them as u64s and use the `_bits` calls.
- **Untrusted input.** `max_values` is optional, and by default there's no limit. Twelve bytes can stand for 1,024 equal values, so pass it for a file from someone else. The checksum catches accidents, and not forgery.

demo/main.stet is a program to start from: `stet build demo/main.stet -o tmp/demo && tmp/demo`.

## Speed and size
`stet build bench/main.stet -o tmp/bench && tmp/bench` times twenty million values (160 MB). These are its best of five, on one core of a Xeon:

| Values | Packed size | Pack | Unpack |
|-|-:|-:|-:|
| Two decimal places, under 50 m | 20.5% | 49 ms | 27 ms |
| The same, with 1% computed | 21.7% | 56 ms | 29 ms |
| The same, with 50% computed | 82.9% | 103 ms | 59 ms |
| Random bits | 100.01% | 89 ms | 37 ms |

With the system's huge pages off, getting memory for the result dominates unpacking, and the first two rows take about 60 ms each way.

## What's proved and what's tested
**Proved:** Before it unpacks anything, the package checks all of the input. No input can make that check panic, short of running out of memory, and it never passes data whose last four bytes aren't the checksum of the rest.

**Only tested:**
- Packed data is accepted and comes back bit for bit. That's tried on generated values, against a plain reader of the format, and on twenty million values of each of five kinds.
- No block grows by more than a byte, and a typical one shrinks to under a quarter.
- Truncated and malformed data is refused. That's tried on every prefix and every flipped bit of a sample, at each field's limits, and on forged data with a correct checksum.
- Twenty million values pack and unpack within five seconds. That unpacking is the quicker is only measured, by the benchmark.

**Checked at run time:** Some indexes in the loops that pack and unpack aren't proved to be in range. A bug there would panic, and no test has found one.
