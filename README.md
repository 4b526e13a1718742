# floorpack
A Stet package that stores hand-typed decimal dimensions in about a fifth of the space of their doubles. Every value comes back bit for bit.

For each block of 1,024 values it samples 32 to choose a power of ten, scales the values to integers, and bit-packs those as offsets from the smallest. A value that the decoder's arithmetic wouldn't restore, such as a computed diagonal or negative zero, is kept whole and patched in afterward. A block that won't compress grows by one byte, and the data as a whole has 16 bytes of header and checksum. The format is described at the top of floorpack.stet.

## Using it
Add it to your program with `stet add DIR plans/floorpack`, where DIR is this folder.

```stet
import plans/floorpack

fn main() -> u8 {
  bytes = floorpack.pack([4.25, 3.6, 0.9, 2.1, 5.75, 3.05, 1.2, 0.12])
  dimensions = floorpack.unpack(bytes, max_values: 1_000_000) catch refusal {
    Log.line("can't open the plan: {refusal}")
    return 1
  }

  Console.print("{dimensions}")
  0
}
```

| Call | What it does |
|-|-|
| `pack(values)` | Turns F64s into bytes. It can't fail. |
| `unpack(bytes, max_values)` | Returns the F64s, or fails with a `Refusal` if the bytes are truncated, malformed or damaged. |
| `pack_bits(patterns)`, `unpack_bits(bytes, max_values)` | The same, in the same format, for doubles held as u64 bit patterns. |

- **NaNs.** Stet's F64 has only one NaN. If your doubles come from a file or another language, and their NaNs' signs or payloads matter, keep them as u64s and use the `_bits` calls.
- **Untrusted input.** `max_values` is optional, and by default there's no limit. Twelve bytes can stand for 1,024 equal values, so pass it for a file from someone else. The checksum catches accidents, and not forgery.

demo/main.stet is a program to start from: `stet build demo/main.stet -o tmp/demo && tmp/demo`.

## Speed and size
`stet build bench/archive.stet -o tmp/archive && tmp/archive` saves and reopens an archive of twenty million mixed dimensions (160 MB), which packs to 35% of its size. These are its median times on a Xeon with AVX-512:

| The archive as | Save, 4 cores | Reopen, 4 cores | Save, 1 core | Reopen, 1 core |
|-|-:|-:|-:|-:|
| 2,754 drawings of 50 to 50,000 values | 22 ms | 9 ms | 32 ms | 9 ms |
| One list | 11 ms | 10 ms | 37 ms | 30 ms |

bench/main.stet times lists of twenty million values of one kind. These are its best of five, on four cores:

| Values | Packed size | Pack | Unpack |
|-|-:|-:|-:|
| Two decimal places, under 50 m | 20.5% | 12 ms | 10 ms |
| The same, with 1% computed | 21.7% | 13 ms | 11 ms |
| The same, with 50% computed | 82.9% | 32 ms | 22 ms |
| Random bits | 100.01% | 25 ms | 12 ms |

- **Cores.** Packing over 4,096 values, or unpacking over 262,144, uses the cores that are idle. The bytes are the same on any number, and `STET_CORES` limits it. The threads' runtime adds about 1 MB to a program that had none.
- **Huge pages.** Much of unpacking a long list is the system clearing memory for the result. With huge pages off, the archive as one list takes 21 ms to save and 44 ms to reopen.
- **Processors.** With only AVX2, it takes about a tenth longer. The arithmetic uses fused multiply-adds, so it will be much slower where those are emulated, as in JavaScript, Wasm and x86 before AVX2.
- **Spare capacity.** For over two million values, `pack`'s result may have room for the worst case, which takes addresses but not memory. Shorter ones have none.

## What's proved and what's tested
**Proved:**
- No block grows by more than a byte.
- No input can make the checks of the header, the blocks and the checksum's position panic, short of running out of memory.
- Data of up to 262,144 values is never accepted unless its last four bytes are the checksum of the rest.

**Only tested:**
- Packed data is accepted and comes back bit for bit. That's tried on generated values, against a plain writer and a plain reader of the format, and on twenty million values of each of six kinds.
- The whole grows by no more than a byte for each block and 16 besides, and a typical block shrinks to under a quarter.
- Truncated and malformed data is refused. That's tried on every prefix and every flipped bit of a sample, at each field's limits, and on forged data with a correct checksum.
- Longer data, whose checksum is put together from pieces, is refused for the same reasons as shorter data, including a wrong checksum.
- Twenty million values pack and unpack within five seconds. That unpacking is the quicker is only measured, by the benchmarks.

**Checked at run time:** Some indexes and sums in the code that packs, unpacks and divides the work aren't proved to be in range. A bug there would panic, and no test has found one.
