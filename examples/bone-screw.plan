part Cortical bone screw, 32 mm

// From left to right along the axis.
surfaces tip mark runout neck underhead socket crown

stock  crown     from tip       34    ±0.5   // sawn bar

cut 10 crown     from tip       33    ±0.1   // face
cut 20 underhead from crown     5.4   ±0.05  // turn the shank
cut 20 neck      from crown     9.4   ±0.03
cut 30 socket    from crown     3.2   ±0.03  // broach the hex
cut 40 tip       from underhead 27    ±0.05  // part off
cut 50 runout    from tip       20    ±0.1   // whirl the thread
cut 60 crown     from underhead 5     ±0.02  // grind away the face that 20 and 30 used

need tip    to crown     32  ±0.1      as overall length
need neck   to underhead 4   ±0.1      as neck length
need socket to crown     2.8 ±0.05     as socket depth
need runout to neck      3   +0.3/-0.2 as plain shank
need tip    to mark      10  ±0.5      as depth mark
