# Notes

## Open questions about the spec
- **Do sizes count, or only tolerances?** The spec speaks of tolerances and allowances. A chain can
  be tight enough and still be aimed at the wrong size, so every cut has a size too, and a
  requirement passes only if the chain's whole range lies within its limits.
- **What ties the uncut surfaces together?** The spec doesn't mention the blank. Nothing is assumed
  about it: two uncut surfaces are tied only by a `stock` line, which has a tolerance like a cut's.
- **Should a second cut be checked for having metal left to remove?** It isn't. The spec asks only
  about finished dimensions, and a plan doesn't say on which side of a surface the metal is.
- **Can a surface be measured from itself,** as in "polish off 0.01"? The spec says "from another",
  so that's refused.

## Rules that must always hold
1. If a requirement is shown as passing, no part whose cuts are all in tolerance can break it.
2. A cut is measured from its surface as that was at the time, even if it's cut away later.
3. The worst case is exact to the micrometer. Nothing is rounded, and a step that both ends share
   adds nothing, so a good plan is never shown as failing.
4. A requirement with no connecting chain is never shown as passing.
5. The picture says what the report says, and highlights each chain that could exceed its allowance.
6. No arrow in the picture hides another.
