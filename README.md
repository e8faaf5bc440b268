# Machining Dimension Chains

`chains` reads a machining plan and finds the chain of cuts behind each finished dimension, even
where a datum was later cut away. It adds up each chain's worst case, and says whether that fits the
allowance.

![The cuts and chains of a bone screw](examples/bone-screw.svg)

## Running it

    stet build
    tmp/main check examples/bone-screw.plan
    tmp/main draw examples/bone-screw.plan -o tmp/screw.svg

`check` prints [a report](examples/bone-screw.txt). `draw` saves the picture, or prints it if there's
no `-o`. A plan named `-` is read from standard input. Both exit with 0 if every requirement passes,
1 if any doesn't (as in this example), 2 for a bad plan or command line, and 3 if the output can't
be written.

## Writing a plan

    part Stepped pin                       // a title, which is optional
    surfaces head shoulder tip             // from left to right along the axis

    stock  tip      from head 42 ±0.5      // the blank, before any cut
    cut 10 head     from tip  41 ±0.1      // operation 10 cuts head, measuring from tip
    cut 20 shoulder from head 11 +-0.02
    cut 30 head     from tip  40 0/-0.05

    need head to tip      40 ±0.05
    need head to shoulder 10 ±0.1 as head height

Sizes are in millimeters, to whole micrometers. Cuts are done in the order they're written. Names of
surfaces and operations are one word each.

Here the head height exceeds its allowance. The shoulder was measured from `head v1`, the head after
its first cut, and operation 30 cut that away. So the errors of all three cuts add up.

| Verdict | Meaning |
|-|-|
| PASS | The chain's whole worst case is within the limits, or exactly on them. |
| EXCEEDS | A part could be outside the limits though each cut is in tolerance. |
| NO CHAIN | Nothing ties the two surfaces together. A cut or a `stock` line is missing. |

## What's proved

These hold for every plan, once it has been read. They're proved against
[a model of the machining](src/machining.stet), in which each cut lands at its actual size from
wherever its datum is at that moment.

- If a requirement passes, every part whose steps are all in tolerance meets it. If it exceeds, there
  is such a part that doesn't.
- The worst case is exact: no such part is outside it, and one reaches each end.
- The verdict is NO CHAIN just when the two surfaces trace back to different surfaces of the blank.
- A chain's steps add up to the finished dimension on every part, and none is in it twice.
- Each cut is recorded against the version of its datum that existed at the time.
- The word PASS is chosen for a passing verdict and no other.
- The rows that are chosen for arrows keep them from overlapping, and keep cuts that touch the same
  surface in order.

## What's only tested

Reading the plan, printing numbers and sentences, the count of canceled steps, and the exit codes.
So is turning the verdicts and rows into SVG: that each card has its own verdict and chain, that the
right cuts are red, and that no label covers another. Label widths assume a monospaced font. A plan
of 100,000 cuts takes about a second.
