# floorpack
A Stet package that stores hand-typed decimal dimensions in about a fifth of the space of their doubles. Every value comes back bit for bit.

For each block of 1,024 values it samples 32 to choose a power of ten, scales the values to integers, and bit-packs those as offsets from the smallest. A value that the decoder's arithmetic wouldn't restore, such as a computed diagonal or negative zero, is kept whole and patched in afterward. So are up to 32 far-off values, such as a site's origin or a marker, where that makes the block smaller. A block that won't compress grows by one byte, and the data as a whole has 16 bytes of header and checksum. The format is described at the top of floorpack.stet.

## Using it
Add it to your program with `stet add DIR plans/floorpack`, where DIR is this folder.

```stet
import plans/floorpack

fn main() -> u8 {
  bytes = floorpack.pack([4.25, 3.6, 0.9, 2.1, 5.75, 3.05, 1.2, 0.12])
  dimensions = floorpack.unpack(bytes, max_values: 1_000_000) catch refusal {
    Log.line("can't open the plan: {refusal}")
    return 1
  }

  Console.print("{dimensions}")
  0
}
```

| Call | What it does |
|-|-|
| `pack(values)` | Turns F64s into bytes. It can't fail. |
| `unpack(bytes, max_values)` | Returns the F64s, or fails with a `Refusal` if the bytes are truncated, malformed or damaged. |
| `pack_bits(patterns)`, `unpack_bits(bytes, max_values)` | The same, in the same format, for doubles held as u64 bit patterns. |

- **NaNs.** Stet's F64 has only one NaN. If your doubles come from a file or another language, and their NaNs' signs or payloads matter, keep them as u64s and use the `_bits` calls.
- **Untrusted input.** `max_values` is optional, and by default there's no limit. Twelve bytes can stand for 1,024 equal values, so pass it for a file from someone else. The checksum catches accidents, and not forgery.

demo/main.stet is a program to start from: `stet build demo/main.stet -o tmp/demo && tmp/demo`.

## Speed and size
`stet build bench/archive.stet -o tmp/archive && tmp/archive` saves and reopens an archive of twenty million mixed dimensions (160 MB), which packs to 33% of its size. These are its median times on a Xeon with AVX-512:

| The archive as | Save, 4 cores | Reopen, 4 cores | Save, 1 core | Reopen, 1 core |
|-|-:|-:|-:|-:|
| 2,754 drawings of 50 to 50,000 values | 61 ms | 16 ms | 84 ms | 11 ms |
| One list | 30 ms | 16 ms | 85 ms | 34 ms |

Over half of its blocks have far-off values, which are running totals. Keeping those whole makes it 6% smaller, and saving it about 60% slower.

bench/main.stet times lists of twenty million values of one kind. These are its best of five, on four cores:

| Values | Packed size | Pack | Unpack |
|-|-:|-:|-:|
| Two decimal places, under 50 m | 20.5% | 13 ms | 11 ms |
| The same, with 1% computed | 21.7% | 13 ms | 10 ms |
| The same, with 50% computed | 82.9% | 33 ms | 21 ms |
| Random bits | 100.01% | 30 ms | 13 ms |

bench/shapes.stet packs one block of 1,024 values that's in the cache. "Before" is the package when it kept no far-off values whole:

| Values | Bytes before | Bytes now | Time before | Time now |
|-|-:|-:|-:|-:|
| Lengths under 50 m, evenly spread | 1,692 | 1,692 | 0.95 µs | 1.1 µs |
| The same, with one marker of 999999999 | 4,764 | 1,702 | 1.1 µs | 3.1 µs |
| The same, with 32 markers of -9999 | 2,588 | 2,012 | 1.0 µs | 3.2 µs |
| Half lengths and half map coordinates | 3,356 | 3,356 | 1.0 µs | 1.1 µs |
| Lengths on a bell curve, which nearly gain | 1,692 | 1,692 | 0.9 µs | 1.4 µs |

- **Far-off values.** Up to 32 in a block cost at most ten bytes each, at the block's power of ten, wherever they are. Values that fail the check, such as NaN, don't count toward the 32. The rule stops helping in these cases:
  - More than 32 are about equally far off. With 33 markers of -9999 the lengths take 2,588 bytes, and a block that's half map coordinates stays at 41%.
  - They're too near to pay. A bit of width takes 128 bytes in a full block, so twelve lengths of 90 m are kept whole, but not thirteen.
  - They sway the sample. The power of ten is chosen first, from a sample that may include them. If 18 of the 32 sampled lengths are replaced by 999999999, the block gets too few decimal places and is stored raw, as it was before.
- **Cores.** Packing over 4,096 values, or unpacking over 262,144, uses the cores that are idle. The bytes are the same on any number, and `STET_CORES` limits it. The threads' runtime adds about 1 MB to a program that had none.
- **Huge pages.** Over half of unpacking a long list is the system clearing memory for the result. So twenty million typed values in one list unpack only a little quicker than they pack on four cores. If they hardly vary, like ceiling heights, unpacking is the slower, at 12 ms against 8. It's also the slower with huge pages off, when the archive as one list takes 36 ms to save and 48 ms to reopen.
- **Processors.** With only AVX2, it takes about a quarter longer. The arithmetic uses fused multiply-adds, so it will be much slower where those are emulated, as in JavaScript, Wasm and x86 before AVX2.
- **Memory.** `pack`'s result has no spare capacity. Its bytes are held twice until the call returns.

## What's proved and what's tested
**Proved,** for `pack`, `unpack` and both `_bits` calls, on lists and data of any length:
- Whatever is packed is accepted, and every value comes back bit for bit and in order.
- No block grows by more than a byte, and the whole by no more than a byte for each block and 16 besides.
- Given its power of ten and which values passed the check, a block is no larger than a raw one, than with no passing value kept whole, or than with the 1 to 32 that are outside any range kept whole, at ten bytes each.
- Data is accepted exactly when it follows the format and has at most `max_values` values, and the values returned are those that the format gives.
- Data is never accepted unless its last four bytes are the checksum of the rest.
- Valid data is refused once it's cut short, has bytes added at its end, or has any one byte changed.
- No input makes a call panic or run forever.

The claims are on those four calls in floorpack.stet, but for the bounds on one block, which are on `Packer.pack` and `Packer.put_smallest`. The rules that compare calls are in proved.stet. The format that they refer to is `contents_of`, which rests on src/runs.stet and src/format/blocks.stet. The lemmas are in src/proofs/.

**Where the proofs stop:**
- They assume that memory doesn't run out. Valid data can ask for more than there is, unless you pass `max_values`.
- They assume std's claims, such as its CRC-32C's, and that a parallel loop gives a plain loop's result. The scripts in test/ run the optimized code, with and without AVX-512, and give long damaged data to a build that uses several cores.
- The format takes an integer's value from the decoder's own arithmetic. That this is the double nearest to the decimal is only tested. The round trip doesn't depend on it, but another program's reader would.
- Damage to several bytes, or forgery, can leave valid data that has other values.

**Only tested:**
- A typical block shrinks to under a quarter. A packer whose check failed every value would meet all of the claims, so the bytes are compared with a plain writer's, and pinned for twenty million values of each of five kinds.
- Which choice of far-off values is taken in a tie, and that a block with none is no wider than its values need. The plain writer tries every choice of lowest and highest values.
- Usual blocks that gain nothing skip the search for far-off values.
- Records such as (storey, x, y, width) shrink however many there are. A sample can still miss a few fields that have more places than the rest, and those are then kept whole.
- The bytes are the same however a list is divided among cores, and have no spare capacity.
- Which `Refusal` is given, and that it's the same on one core as on several.
- Damaged data, or data that's over `max_values`, is refused before much memory is set aside for it.
- Twenty million values pack and unpack within five seconds.
- Unpacking is the quicker, except as "Huge pages" says above. test/quicker.sh checks that for lists of 4,000 and 50,000 values on one core. slow/quicker.sh checks several cores and one list of twenty million, but needs an idle machine, so CI doesn't run it.

**Checked at run time:** Nothing above depends on a check at run time. A build keeps a few guards, which the proofs show can't fail.
