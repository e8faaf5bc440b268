part Dental abutment
surfaces apex hex seat collar margin top
faces left apex hex seat
faces right collar margin top
stock top from apex ? ±0.3
cut 10 apex from top ? ±0.1 removing 0.3
cut 10 seat from apex ? ±0.03
cut 10 hex from apex ? ±0.03
cut 20 top from seat ? ±0.05 removing 0.3
cut 20 collar from top ? ±0.03
cut 20 margin from top ? ±0.03
cut 30 seat from top ? ±0.01 removing 0.03 to 0.2
cut 40 apex from seat ? ±0.02 removing 0.05
cut 50 top from seat ? ±0.02 removing 0.03 to 0.1
need seat to collar 2.05 ±0.05 as cuff
need hex to seat 2.45 ±0.15 as hex height
need apex to top 13 ±0.05 as overall
need margin to top 5.55 ±0.1 as post
need seat to top 9 ±0.03 as height
