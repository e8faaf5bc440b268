# Machining Dimension Chains

This program is for someone who plans how a part is machined. You list the part's surfaces along one
axis, the cuts with their tolerances, and the finished dimensions that you need. It finds the cuts
whose errors add up in each dimension, and says whether the dimension could be out of its limits. It
can also draw the plan, check what each cut removes, and work out the sizes to cut to.

## A first plan

This plan is in [examples/pin.plan](examples/pin.plan).

    part Stepped pin                       // a title, which is optional
    surfaces head shoulder tip             // from left to right along the axis

    stock  tip      from head 42 ±0.5      // the bar, before any cut
    cut 10 head     from tip  41 ±0.1      // operation 10 cuts head, measuring from tip
    cut 20 shoulder from head 11 +-0.02
    cut 30 head     from tip  40 0/-0.05

    need head to tip      40 ±0.05
    need head to shoulder 10 ±0.1 as head height

From the top of the project, build the program and check the plan.

    stet build
    tmp/main check examples/pin.plan

The second command prints this report, and exits with 1 because a requirement doesn't pass.

    Stepped pin
    Sizes are in millimeters.

    PASS: head to tip
      + op 30  head v2 from tip v0  40.000  0.000/-0.050
      1 shared step cancels.
      worst case  39.950 to 40.000
      allowed     39.950 to 40.050
      It has 0.000 to spare.

    EXCEEDS: head height (head to shoulder)
      + op 30  head v2 from tip v0       40.000  0.000/-0.050
      - op 10  head v1 from tip v0       41.000  ±0.100
      + op 20  shoulder v1 from head v1  11.000  ±0.020
      1 shared step cancels.
      worst case  9.830 to 10.120
      allowed     9.900 to 10.100
      It could be 0.070 short or 0.020 long.

    2 requirements: 1 passing, 1 exceeding, 0 with no chain.

The head height could be out of its limits, though every cut is within its own. The shoulder was
measured from the head after its first cut, and operation 30 then cut that face away. So the errors of
all three cuts add up.

## The words that are used here

- The **blank** is the metal before any cut, such as a sawn bar. `stock` lines give its sizes.
- A **step** is a `stock` line or a cut. It places one surface by measuring from another.
- A step's **datum** is the surface that it's measured from, which is the name after `from`.
- A **version** is a surface as it is between two of its cuts. `head v0` is the head of the blank, and
  `head v1` is the head after its first cut. A step is measured from the version of its datum that
  exists at the time, even if that's cut away later.
- Two versions are **tied** if going back from each, datum by datum, leads to the same surface of the
  blank. The plan then fixes the distance between them. A surface that's used before any cut has made
  it is taken to be a surface of the blank, and only `stock` lines tie those together.
- A **chain** is the steps that lead from one version to another that's tied to it. The report gives
  each a row, with `+` if its size adds to the distance and `-` if it's taken off. A step that moves
  both versions alike *cancels*, and is left out, as the bar's length is above.
- A chain's **worst case** runs from the least to the most that its steps can add up to while each is
  in tolerance. Sizes count as well as tolerances, so a tight chain can still miss its limits.
- A **requirement** is a `need` line, or [an amount that a cut has to remove](#sides-and-removals).
  Each gets one of these verdicts.

| Verdict | Meaning |
|-|-|
| PASS | The chain's whole worst case is within the limits, or exactly on them. |
| EXCEEDS | A part could be outside the limits though each cut is in tolerance. |
| NO CHAIN | Nothing ties the two surfaces together. A cut or a `stock` line is missing. |

## The three commands

The program calls itself `chains`, and so does this page. That's the tmp/main that `stet build` writes.

    tmp/main check examples/bone-screw.plan
    tmp/main draw examples/bone-screw.plan -o tmp/screw.svg
    tmp/main solve examples/abutment.plan

`check` prints [a report](examples/bone-screw.txt). `solve` prints the plan with
[its unknown sizes](#finding-the-sizes) filled in. `draw` saves a picture like the one below, or prints
it if there's no `-o`. It has a card for the whole plan, on which the cuts of any chain that exceeds are
red, and then a card for each requirement.

![The cuts and chains of a bone screw](examples/bone-screw.svg)

A plan named `-` is read from standard input. All three commands exit with 0 if every requirement
passes, 1 if any doesn't, 2 for a bad plan or command line, and 3 if the output can't be written.

`-o` replaces an ordinary file, also through a link, only if it's empty or begins with `<svg`. So it
never saves over a plan. Any other file is left untouched: `draw` says that it `would overwrite` it and
exits with 2, or with 3 if the file can't be read. New files, pipes and devices are just written to.

**`chains solve p.plan > p.plan` empties the plan,** since the shell does that before `chains` starts.
To keep the sizes, send them to another file.

## Writing a plan

Sizes are in millimeters, to whole micrometers, and may be zero but not negative. A tolerance is
written as `±0.05`, `+-0.05` or `+0.02/-0.01`.

Cuts are done in the order they're written. A step puts its surface to the left or the right of its
datum, as the two are ordered in `surfaces`. A surface can't be measured from itself.

`stock` lines come before the first cut. **Each `stock` line must place a new surface,** one that no
earlier `stock` line names, so that the blank can't be given two sizes that disagree. A line that joins
two groups of surfaces is therefore refused, whichever way round it's written, as the last is here.

    stock b from a 10 ±0.1
    stock d from c 10 ±0.1
    stock c from b 5 ±0.1

Reorder the lines so that each builds on those above it. Here it's enough to swap the last two.

Names of surfaces and operations are one word each. `//` always starts a comment, even in a name, so a
need written `as faces A//B` is shown as "faces A".

Spaces and tabs separate words. So do the no-break and fixed-width spaces that a pasted line may have,
which are U+00A0, U+202F and U+2000 to U+200A.

## Sizes as limits

On a `stock`, `cut` or `need` line, one word, `LOW..HIGH`, may stand in place of both the size and its
tolerance. The two limits may be equal, and a plan may mix both forms.

    surfaces a b
    faces right b
    stock b from a 10.2..11
    cut 20 b from a 9.98..10.02 removing 0.1
    need a to b 9.95..10.05 as length

The report and the picture show limits as their middle, with an equal tolerance each way, so that cut
reads `10.000` and `±0.020`. `solve` prints them as they were written.

Limits are never rounded. If their middle falls between two micrometers, the shorter is shown, and the
tolerance makes up for it: `10..10.005` reads `10.002` and `+0.003/-0.002`.

## Sides and removals

A surface's *side* is the way that it looks, away from its metal. It's given by a line such as
`faces left NAME ...` or `faces right NAME ...`, once, anywhere before that surface's first cut.

A cut of such a surface may then end with `removing LEAST` or `removing LEAST to MOST`. Its *removal* is
the distance from the version that it replaces to the one that it makes, into the metal. That's a
requirement, which is traced and judged like a need, and follows the needs in the report and the
picture. On its card, the surface's line forks, with one version on each branch. A removal is NO CHAIN
if nothing ties its two versions, as when no `stock` line places the surface that's first cut away.

## Finding the sizes

The size of a `stock` or a `cut` may be `?`, with its tolerance as usual.

    surfaces a b
    faces left a
    faces right b
    stock b from a ? +1/0
    cut 10 a from b ? ±0.1 removing 0.5
    cut 20 b from a ? ±0.05 removing 0.5 to 1
    cut 30 a from b ? 0/-0.02 removing 0.05 to 0.2
    need a to b 40 ±0.02

The sizes are chosen together, to meet an aim for each need as written, and then for each removal.

- A need's aim is a worst case that's centered between its limits. Of two micrometers that are equally
  near, the dimension gets the shorter.
- A removal's aim is a least removal of exactly LEAST.
- An aim is skipped if it has no chain, or if the written sizes and earlier aims already fix its worst
  case. It's still judged.

Here the need makes op 30 40.010, which runs from 39.990 to 40.010. Op 20 has to leave it 0.050 to
remove, so op 20's shortest is 40.060, and its size is 40.110. Its longest is 40.160, so op 10's
shortest is 40.660. And op 10's longest is 40.860, so the bar is at least 41.360. `solve` prints the
plan with no other byte changed, and these four lines in it:

    stock b from a 41.360 +1/0
    cut 10 a from b 40.760 ±0.1 removing 0.5
    cut 20 b from a 40.110 ±0.05 removing 0.5 to 1
    cut 30 a from b 40.010 0/-0.02 removing 0.05 to 0.2

`check` and `draw` use the same sizes, and one of the four parts of the report is:

    PASS: removal by op 30 (a v1 to a v2)
      + op 20  b v1 from a v1  40.110  ±0.050
      - op 30  a v2 from b v1  40.010  0.000/-0.020
      2 shared steps cancel.
      worst case  0.050 to 0.170
      allowed     0.050 to 0.200
      It has 0.000 to spare.

**A skipped aim may fail where a compromise would pass.** With `cut 10 b from a ? ±0.01`, a first need
of `10 ±0.1` makes the size 10.000, and a second of `10.05 ±0.02` exceeds, though 10.050 meets both.
Try the tightest need first, or write the size yourself.

## Plans that are refused

A plan that can't be machined as written gets exit code 2, the line of its first fault, and no report,
picture or sizes. These are looked for in order.

1. **A mistake in a line,** such as a `stock`, `cut` or `need` whose upper limit is below zero.
   `5 -6/-7` is refused, and `0 ±0.01` is fine. A removal is refused if its LEAST is negative, its
   MOST is below that, or its surface has no side yet. `LOW..HIGH` is refused if LOW is negative, HIGH
   is below it, either is missing or is `?`, it has three dots in a row, or a tolerance follows it.
2. **A `?` with no size.** The first is refused that the aims leave open, or that comes out as a size
   which couldn't be written there, such as a negative one.
3. **A cut that may shift its surface the wrong way.** A cut's *shift* is how far it moves its surface
   to the right. It only has one if the version that it makes is tied to the one it replaces. A cut
   that could shift its surface the way it faces is refused. A surface with no side may only ever move
   one way, so the first cut at which it could have moved both ways is refused. A shift that only
   reaches zero is fine. Rough a face to 40.05 ±0.2 and finish it to 40 ±0.01, and you get:

       chains: line 3: op 20 on `b` may find no metal, since a surface can only move one way. Its shift to the right is -0.260 to 0.160, which adds up from lines 2 and 3.

4. **Sizes that contradict the list of surfaces.** Each surface that a `need` names is compared, as
   finished, with the nearest such surface before it that's tied to it. It's refused if it lies left
   of that one on every part, at the line of the last step to place either. Surfaces that could
   coincide are fine.
5. **A cut that misses the part.** The first and last surfaces, when they face outward, are taken as
   the part's ends: the first if it faces left, and the last if it faces right. A cut is refused if its
   datum, or the version that it makes, lies beyond an end on every part. The end is taken as it is
   just before that cut. Surfaces that could coincide, or aren't tied, are fine.

       chains: line 5: op 10 puts `b` beyond the right end, `c`, on every part

   A surface can't grow back, either. If a cut of a surface with a side has no shift, it's compared
   with the latest earlier version of that surface that it's tied to, the blank's included. It's refused
   if, on some part, it lies beyond that version the way the surface faces. Just reaching it is fine.

       chains: line 5: op 30 may find no metal, since `b v3` could lie 5.020 right of the earlier `b v1`, which is the way that it faces

## Faults that aren't caught

A plan can have any of these faults and still pass.

- A surface with no side isn't refused for moving away from its metal, so long as it never moves the
  other way. So 41 can be cut from a blank of 40.
- A cut that's tied to no earlier version of its surface, such as the first cut of one that no earlier
  step uses, is only compared with the ends. So is a cut with no shift whose surface has no side.
- The order of surfaces that no `need` names isn't checked, since they may have been cut off the part.
  Nor is a surface compared with any but its nearest neighbor.
- A cut or a datum isn't refused for lying beyond an end that has no side, or for lying beyond an end
  on only some parts.
- A wrong side isn't noticed, and can make `solve` find a bar that's shorter than the part. If a bar's
  right end is said to face left, its removal is taken off the bar's length, and not added to it.

## What's proved

A proof holds for every input, while a test only tries some. `stet prove` checks the proofs, and
`stet test --scripts` runs the tests.

The proofs cover every plan, from when it has been read until its answers are written out. Reading the
plan, and writing the report, the messages and the SVG, are [only tested](#whats-only-tested), except
where this section says otherwise.

They're about [a model of the machining](src/machining.stet). It takes it that every cut finds metal,
that its datum is still on the part, and that it lands left or right of its datum as the list says.
[The refusals](#plans-that-are-refused) check that only in part. With a fault that they don't catch, a
real part can be out of tolerance though its requirement passes.

Below, a *part* is one on which every step is within its tolerance.

**Verdicts**

- Every need and removal is judged. If it passes, every part meets it. If it exceeds, some part doesn't.
- It's NO CHAIN just when its two ends trace back to two surfaces of the blank that no `stock` lines tie
  together. The chain then ends on those two.
- Any other chain's steps add up to the finished dimension or the removal on every part, and no step is
  in it twice.
- Each cut is measured from the version of its datum that existed at the time.
- The worst case is exact: no part is outside it, and some part reaches each end.
- The amounts short and long are those of the shortest and the longest part.
- The amount to spare is the distance to the nearer limit. Any one step can be loosened by that much
  each way, and that requirement is still met. But check the plan again, since another requirement may
  then exceed, or a cut may find no metal.
- The word PASS is chosen for a passing verdict and no other. The sentence that says "to spare",
  "short" or "long" has the right amount with each word.
- `check`, `draw` and `solve` exit with 0 only if every requirement passes, and with 1 only if some
  doesn't. A refused plan or an output that can't be written gives neither. (`--help` checks nothing,
  and exits with 0.)

**Refusals**

- A plan that has [fault 3, 4 or 5](#plans-that-are-refused), which are a wrong shift, surfaces out of
  order and a cut that misses the part, gets no report, picture or sizes. No plan is refused for one of
  these unless it has it.
- The refusal is for the first cut whose shift may be wrong. If there's none, it's for the first
  surface in the list that's out of order, at the last step to place that surface or its neighbor. If
  there's none of those either, it's for the first cut that misses the part.
- If a cut is refused for its shift, the least and the most are exact, and the steps that are listed
  add up to it. An earlier cut is named just when one could have moved the surface the other way.
- A datum or a new version that's refused for lying beyond an end is beyond that end on every part.
  For a surface that grows back, the two versions are the right ones, and the amount is exact.
- On every part of an accepted plan, a surface with a side lies no farther out than any earlier version
  that it's tied to, however many cuts come between them.

**Sizes as limits**

- Once its two numbers are read, `LOW..HIGH` is accepted just when LOW isn't negative and HIGH isn't
  below it.
- The size and tolerance that it becomes allow exactly the lengths from LOW to HIGH. The tolerance is
  equal each way, or a micrometer more above if the limits are an odd number of micrometers apart.

**Found sizes**

- If sizes are found, they meet [every aim](src/aims.stet) that isn't skipped, to the micrometer. No
  written size or tolerance changes.
- No plan is judged while it still has a `?`.
- A plan with no `?` is never refused for one. That a `?` is refused only when it should be, and that
  the right one is named, is only tested.

**Saving**

- A file is only saved once it has passed the check for overwriting, and none is changed in any other
  way. What the check lets through is only tested.

**The picture**

These are about which arrows there are and how much room is left. What their labels say is only tested.

- The plan's card has one arrow for each step, from the version that it was measured from to the one
  that it made. It's marked for red just when it's in a chain that exceeds. Arrows that touch are on
  different rows, with the earlier step above.
- On a requirement's card, the chain's arrows join one end to the other, marked with the verdict.
  There's a gap just when the chain is broken. Arrows on the same row share at most an end.
- The surface lines are far enough apart for the labels, and each card is big enough for its figure and
  notes, provided that those were measured rightly. Measuring them is only tested.

## What's checked at run time

A plan's steps and needs name listed surfaces, and two different ones. Neither a size nor its upper
limit is negative, and its deviations are in order. A removal belongs to a cut, has the side of that
cut's surface, and has limits that are in order and not negative. A plan that breaks these is refused,
and the types check them again. Arithmetic and indexes that aren't proved safe are checked too, so an
overflow would stop the program and not give a wrong number. It isn't proved that this never happens.

## What's only tested

The tests generate plans with stock, sides, removals, uneven tolerances, long names, and limits within
micrometers of the worst case. They compare what's printed with [plain algebra](src/model.tests).

- **Reading a plan.** A generated plan reads back as it was written, with each space that may separate
  words, and examples cover the refusals and exit codes 2 and 3.
- **Plans with limits.** `check` and `draw` say the same of one as of the sizes and tolerances that are
  shown for it, and `solve` finds the same sizes.
- **A refusal's message** is compared word for word, on plans whose versions overlap, touch or pass each
  other by single micrometers.
- **Which `?` is refused,** and with what value, is compared with [elimination](src/sizing.tests) that
  has one unknown for each step.
- **What `solve` prints.** Only the sizes change, and `check` and `draw` say the same of it as of the
  plan.
- **The report's text.** The tests check that each verdict is printed by its own requirement, and check
  the digits, each row's words, the count of canceled steps and the summary. The printed rows also have
  to add up to the printed worst case.
- **What the picture says.** The SVG is read back with its style sheet, for each arrow's label, color,
  direction and versions, and each card's verdict, notes and gauge.
- **The picture's layout.** On the whole page, no text, label or arrow covers another or leaves its
  card. Widths of text are estimated, with extra room for symbols and alphabets that the font may
  lack. The tests don't run a browser.
- **Saving.** A picture is never left half written, and replaces a file just if that's empty or begins
  with `<svg`. The file is looked at just before the save, so one that another program writes in
  between isn't protected.
- **Size.** `check` takes under a second for 100,000 cuts, however long its shifts' chains are. So does
  `solve` for 100,000 sizes whose requirements have short chains. `draw` is slower, and takes about 3
  seconds for 100,000 cuts if each has a removal. These times were measured by hand.
