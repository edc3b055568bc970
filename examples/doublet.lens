# A cemented telescope objective, 200 mm at f/6.7, that starts as three flat plates.
pupil         30
fields        0 0.5 1
focal-length  200
min-glass     2

#        radius        thickness     glass      aperture
surface  flat*         6             N-BK7*     16
surface  flat*         3             F2*        16
surface  flat*         190*          air        16
