# floorpack
A Stet package that stores hand-typed decimal dimensions in about a fifth of the space of their doubles. Every value comes back bit for bit.

For each block of 1,024 values it chooses a power of ten from a sample, scales the values to integers, and bit-packs those as offsets from the smallest. A value that the decoder's arithmetic wouldn't restore, such as a computed diagonal or negative zero, is kept whole and patched in afterward. So are up to 32 far-off values, such as a site's origin, and any number of copies of a marker for "unset", where that makes the block smaller. A block that won't compress grows by one byte, and the data as a whole has 16 bytes of header and checksum. The format is described at the top of floorpack.stet, and what version 2 adds at the top of src/drifts.stet.

## Using it
Add it to your program with `stet add DIR plans/floorpack`, where DIR is this folder.

```stet
import plans/floorpack

fn main() -> u8 {
  bytes = floorpack.pack([4.25, 3.6, 0.9, 2.1, 5.75, 3.05, 1.2, 0.12])
  dimensions = floorpack.unpack(bytes, max_values: 1_000_000) catch refusal {
    Log.line("can't open the plan: {refusal}")
    return 1
  }

  Console.print("{dimensions}")
  0
}
```

| Call | What it does |
|-|-|
| `pack(values, tight)` | Turns F64s into bytes. It can't fail. `tight` is off by default. |
| `unpack(bytes, max_values)` | Returns the F64s, or fails with a `Refusal` if the bytes are truncated, malformed or damaged. |
| `pack_bits(patterns, tight)`, `unpack_bits(bytes, max_values)` | The same, in the same format, for doubles held as u64 bit patterns. |
| `unpack_range(bytes, start, count)`, `unpack_range_bits(bytes, start, count)` | Return just `count` values from position `start`, or fail with a `Refusal`. |

- **NaNs.** Stet's F64 has only one NaN. If your doubles come from a file or another language, and their NaNs' signs or payloads matter, keep them as u64s and use the `_bits` calls.
- **Untrusted input.** `max_values` is optional, and by default there's no limit. Twelve bytes can stand for 1,024 equal values, so pass it for a file from someone else. The checksum catches accidents, and not forgery.

demo/main.stet is a program to start from: `stet build demo/main.stet -o tmp/demo && tmp/demo`.

## One drawing out of a long list
```stet
drawing = floorpack.unpack_range(bytes, start: 19_999_000, count: 1000)
patterns = floorpack.unpack_range_bits(bytes, start: 19_999_000, count: 1000)
```

Positions count from 0, and the data may be tight or not. A range that runs past the end, or has a negative start or count, is refused as `:outside_list(length)`, and never shortened. A count of 0 gives no values, at any start up to and including the length.

**A thousand of twenty million typed dimensions take about 2 ms,** against 9 ms for them all. bench/ranges.stet tries the start, the middle and the end of the list. These are its median times, at the slowest of the three:

| Values | A thousand, 4 cores | All, 4 cores | A thousand, 1 core | All, 1 core |
|-|-:|-:|-:|-:|
| Two decimal places, under 50 m | 1.8 ms | 9 ms | 6 ms | 30 ms |
| The same, with 50% computed | 11 ms | 21 ms | 36 ms | 77 ms |
| Moved once | 6 ms | 14 ms | 21 ms | 46 ms |
| Moved once, with tight packing | 2.5 ms | 13 ms | 8 ms | 48 ms |
| Random bits | 5 ms | 12 ms | 19 ms | 43 ms |

- **Each call checks all of the data,** since one checksum covers it, and then unpacks only the blocks that the range is in. So damage anywhere refuses every range, and the time grows with the list. For a few drawings that are close together, take one range that covers them.
- **Unpack the whole list instead** if you want more than about a fifth of it on four cores, or half of it on one, or more than about five separate ranges. A range's values are unpacked on one core, after the check. The whole list is unpacked on all of them, and checked as it goes. It does need memory for every value. These times are for the twenty million typed lengths:

  | | 1 million | 2 million | 5 million | 10 million | 20 million | Whole list |
  |-|-:|-:|-:|-:|-:|-:|
  | 4 cores | 3 ms | 5 ms | 11 ms | 21 ms | 39 ms | 10 ms |
  | 1 core | 6 ms | 8 ms | 15 ms | 25 ms | 43 ms | 31 ms |

- **Memory** is 8 bytes for each value that you ask for, and none of that is set aside until the data and the range have been checked. So there's no `max_values`, but a count from someone else's file is yours to limit. The check itself takes under 100 bytes for each half million values in the list.

## Edited plans: tight packing
Moving a wall adds one typed length to another, and 1.1 + 2.2 is 3.3000000000000003, which fails the check and costs ten bytes. Tight packing stores that as its decimal, 3.3, and its *drift*, which is one step from one double to the next. Nothing is rounded.

```stet
bytes = floorpack.pack(dimensions, tight: true)  // `pack_bits` takes it too.
same = floorpack.unpack(bytes)                   // This opens both kinds of data.
```

It's off by default, because **older copies of this package refuse tight data** as an unknown version. A block is only stored another way if that's strictly smaller, and the data is then in version 2. If no block gains, the bytes are just those without the option, in version 1.

Take any k from 1 to 15, and imagine each value whose drift is under 2^k replaced by its decimal. At the power of ten that tight packing chose, the real block is no larger than that imagined one, plus k + 1 bits for each value, plus 48 bytes. So a few values that drifted much further cost at most ten bytes each, as do up to 32 far-off ones, and markers.

bench/edited.stet times twenty million values, most of which began as lengths under 50 m. Each cell is without the option, and then with it. These are its best times:

| Values | Packed size, % | Pack, ms on 4 cores | Unpack, ms on 4 cores | Pack, ms on 1 core | Unpack, ms on 1 core |
|-|-:|-:|-:|-:|-:|
| Unedited | 20.5 / 20.5 | 11 / 44 | 10 / 9 | 41 / 172 | 26 / 25 |
| Moved once | 49.7 / 23.6 | 25 / 60 | 14 / 11 | 87 / 237 | 39 / 33 |
| Mirrored | 80.5 / 27.9 | 32 / 98 | 17 / 12 | 123 / 381 | 50 / 35 |
| Moved fifty times | 99.9 / 29.3 | 37 / 95 | 15 / 12 | 132 / 379 | 39 / 35 |
| Converted from inches | 71.2 / 29.9 | 24 / 65 | 14 / 13 | 91 / 250 | 49 / 35 |
| Running totals | 100.0 / 41.7 | 36 / 110 | 15 / 14 | 144 / 425 | 39 / 37 |
| Onto map coordinates and back | 100.0 / 58.5 | 29 / 113 | 11 / 14 | 107 / 461 | 36 / 43 |
| Thirds of a foot | 96.0 / 91.9 | 41 / 221 | 23 / 19 | 142 / 880 | 63 / 51 |
| Through single precision | 100.0 / 92.9 | 31 / 175 | 12 / 16 | 113 / 734 | 35 / 49 |
| Random bits | 100.0 / 100.0 | 27 / 92 | 11 / 10 | 103 / 358 | 35 / 34 |

**Where it stops helping.** A drift can be at most 32,767 steps.
- **Thirds of a foot** aren't near any short decimal. They need so many places that little is saved.
- **Single precision** leaves a value up to 2^28 steps from its decimal, with the same result.
- **A move onto map coordinates and back** leaves each length with the rounding error of a number like 531200.25. That's too many steps for the shorter lengths, which stay whole, and the rest need wide drifts.
- Negative zero, infinities, NaNs, values too large to scale, and leftovers whose decimal is zero, such as 0.1 + 0.2 − 0.3, stay whole.
- The power of ten still comes from samples, with the limits that "The power of ten" gives below.

Tight packing also packs the list without the option, and holds those bytes until it returns.

## Speed and size
These are without tight packing.

`stet build bench/archive.stet -o tmp/archive && tmp/archive` saves and reopens an archive of twenty million mixed dimensions (160 MB), which packs to 33% of its size. These are its median times on a Xeon with AVX-512:

| The archive as | Save, 4 cores | Reopen, 4 cores | Save, 1 core | Reopen, 1 core |
|-|-:|-:|-:|-:|
| 2,754 drawings of 50 to 50,000 values | 51 ms | 12 ms | 93 ms | 12 ms |
| One list | 29 ms | 13 ms | 102 ms | 35 ms |

Over half of its blocks have far-off values, which are running totals. Keeping those whole makes it 6% smaller, and saving it about 60% slower.

bench/main.stet times lists of twenty million values of one kind. These are its best of five, on four cores:

| Values | Packed size | Pack | Unpack |
|-|-:|-:|-:|
| Two decimal places, under 50 m | 20.5% | 13 ms | 11 ms |
| The same, with 1% computed | 21.7% | 13 ms | 10 ms |
| The same, with 50% computed | 82.9% | 33 ms | 21 ms |
| Random bits | 100.01% | 30 ms | 13 ms |

bench/shapes.stet packs one block of 1,024 values that's in the cache. "Before" is the package when it kept no far-off values whole:

| Values | Bytes before | Bytes now | Time before | Time now |
|-|-:|-:|-:|-:|
| Lengths under 50 m, evenly spread | 1,692 | 1,692 | 0.95 µs | 1.1 µs |
| The same, with one marker of 999999999 | 4,764 | 1,702 | 1.1 µs | 3.2 µs |
| The same, with 32 markers of -9999 | 2,588 | 2,012 | 1.0 µs | 3.5 µs |
| Half lengths and half map coordinates | 3,356 | 3,356 | 1.0 µs | 1.2 µs |
| Lengths on a bell curve, which nearly gain | 1,692 | 1,692 | 0.9 µs | 1.5 µs |

- **Markers.** If a block's highest or lowest passing value occurs more than 32 times, all its copies are kept whole where that makes the block smaller, at ten bytes each. So the lengths take 2,022 bytes with 33 markers of 999999999, and 2,692 with 100. Such a block takes about twice as long to pack as one with a single marker.
- **Far-off values.** Up to 32 others in a block cost at most ten bytes each, at the block's power of ten, wherever they are. Values that fail the check, such as NaN, don't count toward the 32. The rule stops helping in these cases:
  - More than 32 are about equally far off, so a block that's half map coordinates stays at 41%. A marker counts toward the 32 if it occurs 32 times or fewer, or isn't the highest or lowest. With 20 of 999999999 and 20 of -9999, only the first are kept whole, and the lengths take 2,788 bytes.
  - They're too near to pay. A bit of width takes 128 bytes in a full block, so twelve lengths of 90 m are kept whole, but not thirteen.
- **The power of ten** is first chosen from a sample of 32 values. If the block then keeps any value whole, 64 values give a second opinion, which only counts those that fail at each power, so it doesn't matter how far off a marker is. If that clearly favors another power, the block is packed there too, and the smaller is kept. Up to 32 markers or NaNs therefore cost ten bytes each in evenly spread lengths, moved or not, wherever they are. These limits remain:
  - Odd values can still leave a block raw, if they mislead the first sample and also replace nearly all of the 64 that need the places. For those lengths that takes more than 32, in just those positions.
  - A power that would save under three bits for each value isn't tried, and both samples can miss a few values that have more places than the rest.
  - The second opinion takes time. It's about a twentieth of packing the archive, and up to a quarter where most values fail at every power.
- **Cores.** Packing over 4,096 values, unpacking over 262,144, or taking a range from a list of over 524,288, uses the cores that are idle. The bytes are the same on any number, and `STET_CORES` limits it. The threads' runtime adds about 1 MB to a program that had none.
- **Huge pages.** Over half of unpacking a long list is the system clearing memory for the result. So twenty million typed values in one list unpack only a little quicker than they pack on four cores. If they hardly vary, like ceiling heights, unpacking is the slower, at 12 ms against 8. It's also the slower with huge pages off, when the archive as one list takes 36 ms to save and 48 ms to reopen.
- **Drawings that stay open** each need fresh memory, and the system takes longer to supply that than packing takes. So reopening them is slower than saving them, but takes at most a quarter longer than just copying them into new lists. slow/reopen.sh times 400 drawings of 50,000 typed lengths, in a new process:

  | | Save | Reopen | Copy |
  |-|-:|-:|-:|
  | 4 cores | 24 ms | 75 ms | 79 ms |
  | 1 core | 43 ms | 74 ms | 76 ms |

  Values that are kept whole add to that. If half are computed, reopening takes about half as long again as the copy, and about as long as saving. A program that calls `cores.use_huge_pages()` reopens the typed lengths in about 33 ms, but a package can't make that call for you.
- **Processors.** With only AVX2, it takes about a quarter longer. The arithmetic uses fused multiply-adds, so it will be much slower where those are emulated, as in JavaScript, Wasm and x86 before AVX2.
- **Memory.** `pack`'s result has no spare capacity. Its bytes are held twice until the call returns.

## What's proved and what's tested
These hold for lists and data of any length, with tight packing and without, and for the `_bits` calls too.

**Proved of packing:**
- Whatever is packed can be unpacked, and every value comes back bit for bit and in order. A NaN's sign and payload need the `_bits` calls at both ends.
- No block grows by more than a byte, and the whole by no more than a byte for each block and 16 besides.
- Without tight packing, the data is in version 1. With it, the bytes are either the same, or fewer and in version 2. Each tight call packs both ways and compares them.

**Proved of unpacking:**
- Data is accepted exactly when it follows the format, ends with the right checksum and has at most `max_values` values. You then get the values that the format gives.
- Valid data is refused once it's cut short, has bytes added at its end, or has any one byte changed.

**Proved of ranges:**
- A range that's within the list is accepted, and has exactly the values that were packed at those positions.
- A range that isn't within the list is refused as `:outside_list`, with the true length, if the data is valid.
- If the data is too damaged or malformed to unpack whole, every range of it is refused.

**Proved of every call:** No values, data, start or count make it panic or run forever.

**Proved of two steps in packing a block:**
- Far-off values and markers. The block is no larger than it would be with any 0 to 32 of its lowest and highest values kept whole, at ten bytes each. Nor is it larger than with those and every copy of its lowest value, its highest or both, where that has more than 32. That takes its power of ten as given, and which values passed the check, and which of them are the lowest and the highest.
- Drifts. Tight packing either leaves the block as it is, or replaces it with a smaller one of the same values.

The claims are on the six calls in floorpack.stet, and the rules that compare calls are in proved.stet. Those about one block are on `Packer.pack`, `Packer.put_smallest` and `tight.shrink`. "The format" is `contents_of`, which rests on src/runs.stet and src/format/. The lemmas are in src/proofs/.

**Where the proofs stop:**
- They don't show that anything shrinks. That the packed bytes keep what those two steps save is only tested, as is the choice of a power of ten. A poor choice only costs space.
- Damage to several bytes, or forgery, can leave valid data that has other values.
- They assume that memory doesn't run out. Valid data can ask for more than there is, unless you pass `max_values`, or ask for a range that fits.
- They assume std's claims, such as its CRC-32C's, and that a parallel loop gives a plain loop's result. The scripts in test/ run the optimized code, with and without AVX-512, and give long damaged data to a build that uses several cores.
- The format takes an integer's value from the decoder's own arithmetic. That this is the double nearest to the decimal is only tested. The round trip doesn't depend on it, but another program's reader would.

**Only tested:**
- A typical block shrinks to under a quarter. A packer whose check failed every value would meet all of the claims, so the bytes are compared with a plain writer's, and pinned for twenty million values of each of five kinds.
- Tight packing gains anything, chooses a good power of ten, and keeps its bound of k + 1 bits and 48 bytes. The plain writer tries every k at the block's power of ten. It also checks that a block that doesn't gain has the same bytes as without the option.
- The check finds the true lowest and highest values, and a tie goes to the choice that keeps fewer whole. The plain writer tries every choice of lowest and highest values, with markers and without.
- Markers and NaNs don't spoil the power of ten. The tests draw edited plans with far-off values of any size, and aim up to 32 odd values at each sample.
- Usual blocks that gain nothing skip the search for far-off values.
- Records such as (storey, x, y, width) shrink however many there are. A sample can still miss a few fields that have more places than the rest, and those are then kept whole.
- The bytes are the same however a list is divided among cores, and have no spare capacity.
- Which `Refusal` damaged data gets, and that it's the same on one core as on several, and for a range as for the whole.
- A range sets aside memory for just its own values, and a thousand of twenty million are quicker than them all. test/ranges.sh checks the time on one core, and slow/ranges.sh on several, which needs an idle machine.
- Damaged data, or data that's over `max_values`, is refused before much memory is set aside for it.
- Twenty million values pack and unpack within five seconds. test/edited.sh checks tight packing's time, and that unpacking is the quicker.
- Unpacking is the quicker, except as "Huge pages" and "Drawings that stay open" say above. test/quicker.sh checks that for lists of 4,000 and 50,000 values on one core. slow/quicker.sh checks several cores and one list of twenty million, but needs an idle machine, so CI doesn't run it. Nor does it run slow/reopen.sh, which checks drawings that stay open.

**Checked at run time:** Tight packing compares sizes, for each block and for the whole list, and keeps the smaller. A build keeps a few guards, which the proofs show can't fail.
