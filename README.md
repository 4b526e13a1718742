# floorpack
This Stet package lets a drawing program store a floor plan's dimensions compactly. Most of them were typed by hand with a couple of decimal places, and those shrink to about a fifth of the size of their doubles. Every value comes back bit for bit, including negative zero, infinities and NaNs.

For each block of 1,024 values, the package chooses a power of ten, scales the values to integers, and stores those in as few bits as they need. It checks that each value would come back exactly. One that fails the check, such as a computed diagonal, is *kept whole*, which costs ten bytes.

## Packing and unpacking a plan
Run `stet add DIR plans/floorpack` in your project, where DIR is this folder. Then put this in src/main.stet, and run it with `stet run src/main.stet`:

```stet
import plans/floorpack

fn main() -> u8 {
  walls = [4.25, 3.6, 0.9, 2.1, 5.75, 3.05, 1.2, 0.12].repeat(100)
  bytes = floorpack.pack(walls)
  Console.print("{8 * walls.size} bytes of doubles pack to {bytes.size}.")

  restored = floorpack.unpack(bytes, max_values: 1_000_000) catch refusal {
    Log.line("can't open the plan: {refusal}")
    return 1
  }

  Console.print("{restored.size} walls come back, starting with {restored[..3]}.")
  0
}
```

It prints:

```text
6400 bytes of doubles pack to 1052.
800 walls come back, starting with [4.25, 3.6, 0.9].
```

`pack` can't fail. `unpack` fails with a `Refusal`, which says what's wrong, if the data is cut short, malformed or damaged, or has more than `max_values` values. There's no limit if you leave that out. Twelve bytes can stand for 1,024 equal values, so pass it for a file from someone else.

Stet's F64 has only one NaN. If your NaNs' signs or payloads matter, hold the doubles as u64 bit patterns, and call `pack_bits`, `unpack_bits` and `unpack_range_bits`. They use the same format, which is described at the top of src/frame.stet.

On four cores, twenty million typed dimensions take about 13 ms to pack and 11 ms to unpack. The times here are for optimized builds on a Xeon with AVX-512, and come from the programs in bench/.

## What is proved
These hold for lists and data of any length, with tight packing or without, and for the `_bits` calls too. The claims are in floorpack.stet and proved.stet.

- Whatever you pack can be unpacked, and every value comes back bit for bit and in order.
- Packing adds at most one byte for each block, and 16 bytes for the list.
- Data is accepted exactly when it follows the format, has the right checksum and is within `max_values`. Valid data is refused once it's cut short, has bytes added at its end, or has any one byte changed.
- A range that's within the list has exactly the values that were packed there. Any other range of valid data is refused with the list's length, and every range of invalid data is refused.
- No values, data, start or count make a call panic or run forever.
- Ordinary packing writes version 1 of the format. Tight packing gives either the same bytes, or fewer in version 2. That holds because every tight call packs both ways and compares them.

One step of packing is proved too, in src/blocks.stet. Given a block's power of ten, which values pass the check, and the lowest and highest of those, no allowed choice of far-off values would make the block smaller.

The proofs assume that memory doesn't run out, that the standard library's claims are true, and that a parallel loop gives the same result as a sequential one.

## What is only tested
- The proofs don't show that anything shrinks. Tests check the sizes, the choice of a power of ten and what tight packing gains, and compare the bytes with those of a slow, plain writer. A poor choice would only cost space.
- A plain reader checks that the format's description is enough to read the data, and that each stored integer means the double that's nearest to its decimal.
- Tests check which refusal bad data gets, and that neither that nor the packed bytes depend on the number of cores.
- Speed and the use of memory are only tested, such as that unpacking is the quicker direction, and that damaged data can't ask for much memory.

Run `stet prove --thorough` and `stet test --thorough --scripts` to check all of this. The scripts in slow/ check more of the times, and need an idle machine.

## Tight packing, for edited plans
Moving a wall adds one length to another, and 1.1 + 2.2 is 3.3000000000000003, which fails the check. `pack(values, tight: true)` stores that as 3.3 and its *drift*, which is the number of steps from one double to the next between the two. Nothing is rounded, and `unpack` opens both kinds of data.

Tight packing is off by default, because older copies of this package refuse version 2. It takes about two to seven times as long to pack, and unpacks about as quickly. These sizes are shares of the size of the doubles:

| The lengths were | Ordinary | Tight |
|-|-:|-:|
| Typed, and never edited | 21% | 21% |
| Moved once | 50% | 24% |
| Moved fifty times | 100% | 29% |
| Converted from inches | 71% | 30% |
| Moved onto map coordinates and back | 100% | 59% |

A drift can be at most 32,767 steps, so tight packing does little for thirds of a foot, or for values that have been through single precision.

## Ranges, for one drawing in a long list
`unpack_range(bytes, start, count)` returns `count` values from position `start`, counting from 0, and sets aside memory for just those. A range that runs past the end, or has a negative start or count, is refused as `:outside_list(length)`. A count of 0 gives no values, at any start up to and including the length.

Each call checks all of the data, so damage anywhere refuses every range. A thousand of twenty million typed dimensions take about 2 ms on four cores. Unpack the entire list instead if you want more than about five ranges, or more than a fifth of the values. On one core, one range is the quicker for up to about half of them.

## Limits
- **Far-off values.** A value such as a site's origin, or a *marker* of 999999999 for "unset", would make all of its block's integers take more bits. So up to 32 of them in a block are kept whole, where that pays. A marker counts toward the 32 unless it's the highest or lowest passing value and occurs more than 32 times. Beyond that limit a block shrinks less, and one that's half map coordinates only shrinks to 41%.
- **Sampling.** The power of ten is chosen from samples, which can miss a few values that have more places than the rest. Those are kept whole. Many markers or NaNs in just the sampled positions can stop a block from shrinking.
- **Forgery.** The checksum catches accidents. Data that someone has changed on purpose, or, rarely, that's damaged in several bytes, can unpack to other values.
- **Memory.** Packing briefly holds its bytes twice, and tight packing holds the ordinary bytes as well. A range has no `max_values`, so a count from someone else's file is yours to limit.
- **Fresh memory.** Unpacking can be slower than packing if huge pages are off, if one very long list hardly varies, or if you keep many drawings open at once. A program that keeps them open reopens them about twice as quickly if it calls `cores.use_huge_pages()`.
- **Processors.** Long lists use any idle cores, and `STET_CORES` limits how many. The package is much slower where fused multiply-adds are emulated, as in JavaScript, Wasm and x86 before AVX2.
