# Notes

## Rules that must always hold
1. A need or a removal is shown as passing only if it has a connecting chain, and no part whose steps
   are all in tolerance can break it.
2. A cut is measured from its datum as that was at the time, even if it's cut away later.
3. The worst case is exact to the micrometer. Nothing is rounded, and a step that both ends share
   adds nothing, so a good plan is never shown as failing.
4. A plan with no other fault is refused for a shift, for the order of its surfaces or for a cut that
   misses the part just when it has that fault, to the micrometer. So in an accepted plan, on every
   part made in tolerance, a surface's shifts all go the same way, and never the way that it faces.
5. Found sizes meet every aim that isn't skipped, to the micrometer, and `solve` changes no byte but
   the `?` of each size.
6. The way that a size is written changes no answer. `check` and `draw` say the same of a plan as of
   what `solve` prints for it. `LOW..HIGH` gets the same verdicts, found sizes and refusals as the size
   and tolerance that are shown for it.
7. The picture says what the report says, and highlights each chain that could exceed its allowance.
8. No arrow or label in the picture hides another.
9. `draw` never saves over a plan.

## Other rules

### Writing a plan
- `surfaces` can go on over several lines. A surface has to be listed before it's named elsewhere.
- A rough face that's on the other side of its datum from the finished one needs its own name.
- Cuts may share an operation's name. They still count as separate cuts, each with its own error.
- A second side for a surface is refused, even if it's the same as the first.
- A `need` is about the finished part wherever it's written, and may name its surfaces in either order.
- A name may have `?` or `..` in it, since those only have a meaning in a size.
- In a title or a need's name, whatever separates two words is shown as one plain space.
- A length that isn't a whole number of micrometers is refused. So is one beyond 64 bits, whether it's
  written or found.
- In an uneven tolerance the upper deviation comes first, and each has a sign unless it's zero.
- A comment is refused if it has a line break other than LF or CR LF in it, such as a lone CR. An
  editor may show the rest as a line of the plan.

### Refusals
- A plan with no `need` is refused, so that it can't look like one that passes. That comes after the
  mistakes in its lines, and before any other fault.
- A message about a line's form gives all that the line can be. Limits that are followed by a stray
  word get that message, unless the word reads as a tolerance.
- If several earlier cuts went the other way from one that's refused, the message gives the first.
  A cut with no shift doesn't free its surface to turn back. If the surface has a side, the
  message ends with its `faces` line.
- "Beyond an end on every part" means beyond the same end on all of them. A `faces` line makes an end
  for the cuts above it too, and a `stock` line isn't compared with the ends.
- If a cut misses the part in several ways, its datum is named before the version that it makes, the
  left end before the right, and any end before growing back.

### Saving
- `-o` is only looked at once the plan is accepted. An empty file is replaced even if it can't be read.
- `-o` adds to standard output or error, even if that goes to a file, when it's named `/dev/stdout`,
  `/dev/stderr`, or 1 or 2 in `/dev/fd` or `/proc/self/fd`. By any other name it counts as that file.
- Even as a pipe or a stream, `-o` can't be the plan that's being read, or an exact copy of it.
