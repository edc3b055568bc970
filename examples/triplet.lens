# A rough Cooke triplet, 50 mm at f/5. Values with a * may change.
pupil         10
fields        0 14 20
focal-length  50
min-glass     1
min-air       0.2

#        radius        thickness     glass      aperture
surface  25*           4*            N-BK7*     8
surface  -200*         5*            air        8
surface  -25*          1.5*          F2*        5     min=1.2
surface  25*           5*            air        5     stop
surface  100*          4*            N-BK7*     7
surface  -18*          45*           air        7
