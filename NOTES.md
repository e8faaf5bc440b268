# Notes

## Open questions about the spec
- **Do sizes count, or only tolerances?** The spec speaks of tolerances and allowances. A chain can
  be tight enough and still be aimed at the wrong size, so every cut has a size too, and a
  requirement passes only if the chain's whole range lies within its limits.
- **What ties the uncut surfaces together?** The spec doesn't mention the blank. Nothing is assumed
  about it: two uncut surfaces are tied only by a `stock` line, which has a tolerance like a cut's.
- **Can a surface be measured from itself,** as in "polish off 0.01"? The spec says "from another",
  so that's refused.
- **Should `draw` refuse to save over any plan?** It protects only the one that it read. It replaces
  another plan like any other file, and so too a plan that was edited on its way in, as by
  `sed … PLAN | chains draw - -o PLAN`.

## Rules that must always hold
1. If a requirement is shown as passing, no part whose cuts are all in tolerance can break it.
2. A cut is measured from its surface as that was at the time, even if it's cut away later.
3. The worst case is exact to the micrometer. Nothing is rounded, and a step that both ends share
   adds nothing, so a good plan is never shown as failing.
4. A requirement with no connecting chain is never shown as passing.
5. The picture says what the report says, and highlights each chain that could exceed its allowance.
6. No arrow or label in the picture hides another.
7. In an accepted plan, a surface's shifts all go the same way, on every part made in tolerance.
8. A plan is refused for a shift, or for the order of its surfaces, only if it really has that fault,
   to the micrometer.

## Other rules
- A cut lands on the side of its datum that the list of surfaces gives, so that order has to hold
  for every version of them. A size can be zero, but not negative.
- A `stock`, `cut` or `need` whose upper limit is below zero is refused. `0 ±0.01` is fine.
- A surface that's used before any cut has made it is taken to be a surface of the blank.
- Cuts may share an operation's name. They still count as separate cuts, each with its own error.
- `surfaces` can go on over several lines. A surface has to be listed before it's named elsewhere.
- `stock` lines come before the first cut. Each has to place a surface that no earlier one names, so
  the blank can't be given two sizes that disagree.
- A `need` is about the finished part wherever it's written, and may name its surfaces in either order.
- A length that isn't a whole number of micrometers is refused, as is one beyond 64 bits.
- In an uneven tolerance the upper deviation comes first, and each has a sign unless it's zero.
- A comment is refused if it has a line break other than LF or CR LF in it, such as a lone CR. An
  editor may show the rest as a line of the plan.
- A plan with no `need` is refused, so that it can't look like one that passes.
- If several earlier cuts went the other way from one that's refused, the message gives the first.
  A cut that isn't judged doesn't free its surface to turn back.
- A plan with a mistake gives only the first mistake and its line, with no report or picture.
- `draw` refuses to save over the plan that it's reading, or over an exact copy of it, even if the
  plan comes by standard input.
