# A rough wide-angle lens, 20 mm at f/4, that has to fit its housing and draw straight lines.
pupil           5
fields          0 28 40
focal-length    20
min-air         0.2
max-length      60
max-distortion  10

#        radius        thickness     glass      aperture
surface  40*           2*            N-BK7      20
surface  14*           25*           air        13
surface  flat          2*            air        4.5   stop
surface  40*           6*            N-LAK9     8
surface  -12*          1.5*          N-SF6      8
surface  -22*          1*            air        9
surface  40*           4*            N-LAK9     11
surface  -80*          30*           air        11
