part Stepped pin                       // a title, which is optional
surfaces head shoulder tip             // from left to right along the axis

stock  tip      from head 42 ±0.5      // the bar, before any cut
cut 10 head     from tip  41 ±0.1      // operation 10 cuts head, measuring from tip
cut 20 shoulder from head 11 +-0.02
cut 30 head     from tip  40 0/-0.05

need head to tip      40 ±0.05
need head to shoulder 10 ±0.1 as head height
