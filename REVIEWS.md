# Reviews

## 2027-01-09, at 6f2bb24

**No bug was found.**

### What was tried
- 40,000 random plans against a separate model that uses elimination. They mixed sides, removals, `?`,
  `LOW..HIGH`, CR LF, and names such as `?`, `from` and `1..2`. Verdicts, worst cases, found sizes and
  the line of each refusal all agreed. Every picture was valid XML, and `solve` changed only the `?`.
- About 70 odd sizes, tolerances and limits, up to the ends of 64 bits.
- A plan cut short at every byte, a plan given twice, the program piped into itself, a dangling link,
  closed streams and bad command lines.
- A picture with odd names and all three verdicts, in Chromium.
- Large plans. With 100,000 cuts on as many surfaces, `check` takes 0.04 s and `draw` 1.1 s. Two costs
  are quadratic, but only show far beyond a real part: `solve` needs 720 MB for 10,000 needs with
  chains of up to 10,000 steps, and 2,000 surfaces with 2,000 needs make a picture of 490 MB.

### Gaps for the owner to decide
README.md or NOTES.md names each of these, so none counts as a bug. Each was run, and could hurt a user.
The worst comes first.

1. **Piping `solve` into `draw` can lose the plan.** If `p.plan` has a `?`, then
   `chains solve p.plan | chains draw - -o p.plan` replaces it with its picture, with no warning. So
   does `chains draw other.plan -o p.plan`. That only the plan which was read is protected was settled
   before `solve` existed. Should `draw` refuse to save over any file that reads as a plan?

2. **A cut can be measured from a surface that's no longer on the part.** Op 20 shortens the bar to 15,
   which takes off `c` at 20, so op 30 can't be done. Both needs pass, since no `need` names `c`.
   Should a datum be refused once it always lies beyond the end of the part?

       surfaces a b c d
       faces right b c d
       stock d from a 30 ±0.1
       cut 10 c from a 20 ±0.01
       cut 20 d from a 15 ±0.01
       cut 30 b from c 10 ±0.01
       need a to b 10 ±0.05
       need a to d 15 ±0.05

3. **A new surface can be cut beyond the end of the blank.** This shoulder at 35 on a bar of 30 passes,
   though every surface has a side. Should the order also cover the ends of the blank?

       surfaces a b c
       faces left a
       faces right b c
       stock c from a 30 ±0.1
       cut 10 b from a 35 ±0.01
       need a to b 35 ±0.05

4. **One untied cut lets a surface with a side grow.** Here `b` goes from 40 to 45 and passes. Without
   op 20, that would be refused. Should a cut be compared with the last version that it is tied to?

       surfaces a b c
       faces right b
       cut 10 b from a 40 ±0.01
       cut 20 b from c 5 ±0.01
       cut 30 b from a 45 ±0.01
       need a to b 45 ±0.05

5. **With no `faces` line, a part can be longer than its bar.** After `stock b from a 40 ±0.1`, a cut of
   `41 ±0.01` passes a need of `41 ±0.05`. `solve` will also find such a size for a `?`, and exit with
   0. Should the report say which cuts weren't checked for metal? That would cover 3 and 4 as well.

6. **Limits that are an odd number of micrometers apart aren't shown with an equal tolerance,** though
   the ticket asks for one. `10..10.005` reads `10.002` and `+0.003/-0.002`. The verdicts are exact.
   This is the open question in NOTES.md.

Two more gaps behave as README.md says, and the owner has already accepted them: a loose surface can
hide a reversal of the two beside it, and a skipped aim can fail where a compromise would pass.

## 2027-01-09, a second look, at 03ec701

**No bug was found.** This review looked where the one above didn't. That one's six gaps are still open.

### What was tried
- 1,000 random pictures, measured in Chromium, with removals, broken chains, and names in Hebrew,
  Arabic, Cyrillic, emoji and markup. No text was covered or left its card. Each requirement's rows and
  notes, and the plan's red arrows, agreed with the report. A sweep of characters found none wider than
  the room that's left for it. There was no Chinese or Japanese font, so those were drawn as boxes.
- 20,000 copies of the two examples with lines or words dropped, repeated, swapped or made extreme.
  Nothing panicked, the three commands agreed, and a solved plan gave the same report and picture.
- Every control, format and space character in a title, other encodings and line ends, and about 40
  ways that a drawing or a spreadsheet might write a size. None was misread.
- Saving through linked folders, `..` and `/dev/fd`, with odd file names, with a write that fails
  partway, and 40 times at once. The plan was lost only in the first review's gap 1, or if it was changed
  on its way in, or as in gap 2 below.
- Large plans of other shapes: 100,000 cuts from one datum, or as many stock lines, removals or needs,
  and names of a million letters. The slowest took 2.2 s.

### More gaps for the owner to decide
Neither is a bug, but each was run, and could hurt a user.

1. **A wrong side makes `solve` order a bar that's shorter than the part.** Here `b` should face right.
   `solve` gives a bar of 39.390 for a part of 40.000, and exits with 0. The same lines would be right
   for the far wall of a groove, so they can't just be refused. But no side is shown in the report or
   the picture, and README.md doesn't list this among the faults that aren't caught. Should the picture
   mark the side that each surface faces?

       surfaces a b
       faces left a b
       stock b from a ? ±0.1
       cut 10 b from a ? ±0.01 removing 0.5
       need a to b 40 ±0.05

2. **`chains solve p.plan > p.plan` empties the plan,** and then says that it has no `need` line. The
   shell does that before the program starts. But `solve` has no `-o`, so it's the obvious way to keep
   the sizes. Should `solve` be able to save them?

### Two refusals that are right, but hard to act on
- After `stock b from a …` and `stock d from c …`, the line `stock c from b …` is told that `c` can only
  come after `from`. Turned round, it's told the same of `b`. What works is to move it up a line.
- A no-break space, as may be pasted from a drawing, doesn't separate words. With one before its `±`,
  `need a to b 10 ±0.05` looks right, and is only told the form that it seems to have already.
