name,nF,nd,nC
N-FK51A,1.49056,1.48656,1.48480
N-BK7,1.52238,1.51680,1.51432
N-K5,1.52860,1.52249,1.51982
N-BAK4,1.57591,1.56883,1.56575
N-SK16,1.62756,1.62041,1.61727
N-LAK9,1.69979,1.69100,1.68716
N-LAF21,1.79960,1.78800,1.78301
F2,1.63208,1.62004,1.61503
SF2,1.66123,1.64769,1.64210
N-SF5,1.68750,1.67271,1.66664
N-SF10,1.74643,1.72828,1.72091
N-SF6,1.82783,1.80518,1.79608
