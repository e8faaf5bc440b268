# Notes

## Open questions about the spec
None.

## Rules that must always hold
1. If a requirement is shown as passing, no part whose cuts are all in tolerance can break it.
2. A cut is measured from its surface as that was at the time, even if it's cut away later.
3. The worst case is exact to the micrometer. Nothing is rounded, and a step that both ends share
   adds nothing, so a good plan is never shown as failing.
4. A requirement with no connecting chain is never shown as passing.
5. The picture says what the report says, and highlights each chain that could exceed its allowance.
6. No arrow or label in the picture hides another.
7. In an accepted plan, a surface's shifts all go the same way, on every part made in tolerance.
8. A plan is refused for a shift, or for the order of its surfaces, only if it really has that fault,
   to the micrometer.
9. On every part made in tolerance, a removal that's shown as passing is within its limits, and no
   accepted cut with a shift moves a surface the way it faces.
10. Found sizes meet every aim that isn't skipped, to the micrometer.
11. `check` and `draw` say the same of a plan as of what `solve` prints for it, and `solve` changes no
    byte but the `?` of each size.
12. A plan with `LOW..HIGH` gets the same verdicts, found sizes and refusals as with the sizes and
    tolerances that are shown for them.
13. `draw` never saves over a plan.
14. A plan with no other fault is refused for a cut that misses the part just when it has one, to the
    micrometer.

## Other rules
- Sizes count as well as tolerances, so a tight chain that's aimed at the wrong size doesn't pass.
- A cut lands on the side of its datum that the list of surfaces gives. A rough face that's on the
  other side gets its own name. A size can be zero, but not negative.
- A surface can't be measured from itself, as in "polish off 0.01".
- A surface that's used before any cut has made it is taken to be a surface of the blank. Only
  `stock` lines tie such surfaces together.
- Cuts may share an operation's name. They still count as separate cuts, each with its own error.
- `surfaces` can go on over several lines. A surface has to be listed before it's named elsewhere.
- `stock` lines come before the first cut. Each has to place a surface that no earlier one names, so
  the blank can't be given two sizes that disagree.
- A surface can be given a side only once, even if it's the same side again. `faces` may follow
  `stock` lines, and cuts that only measure from the surface.
- In a title or a need's name, whatever separates two words is shown as one plain space.
- Only a cut can have `removing`. A `?` is only special as the size of a `stock` or a `cut`, so a
  surface or an operation may be named `?`.
- `..` is only special in the size of a `stock`, a `cut` or a `need`, so a name may have it.
- A message about a line's form gives all that the line can be. Limits that are followed by a stray
  word get that message, unless the word reads as a tolerance.
- A found size couldn't be written if it's negative, its upper limit is below zero, or it's beyond 64
  bits. A plan with no `need` is refused for that before any `?` is.
- A `need` is about the finished part wherever it's written, and may name its surfaces in either order.
- A length that isn't a whole number of micrometers is refused, as is one beyond 64 bits.
- In an uneven tolerance the upper deviation comes first, and each has a sign unless it's zero.
- A comment is refused if it has a line break other than LF or CR LF in it, such as a lone CR. An
  editor may show the rest as a line of the plan.
- A plan with no `need` is refused, so that it can't look like one that passes. That comes before
  any fault in its shifts.
- If several earlier cuts went the other way from one that's refused, the message gives the first.
  A cut with no shift doesn't free its surface to turn back. If the surface has a side, the
  message ends with its `faces` line.
- "Beyond an end on every part" means beyond the same end on all of them. A `faces` line makes an end
  for the cuts above it too, and a `stock` line isn't compared with the ends.
- If a cut misses the part in several ways, its datum is named before the version that it makes, the
  left end before the right, and any end before growing back.
- A plan with a mistake gives only the first mistake and its line, with no report or picture.
- `-o` is only looked at once the plan is accepted. An empty file is replaced even if it can't be read.
- `-o` adds to standard output or error, even if that goes to a file, when it's named `/dev/stdout`,
  `/dev/stderr`, or 1 or 2 in `/dev/fd` or `/proc/self/fd`. By any other name it counts as that file.
- Even as a pipe or a stream, `-o` can't be the plan that's being read, or an exact copy of it.
