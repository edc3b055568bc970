// Whole reports, to the byte. The comparisons with the model accept any layout and any number of
// places, so these pin them.
import server/scenarios { CommandResult, read_file, run_command }
import ../main { command, real_glasses, saved_lens, with_lens }
import ../samples { made_up_triplet, objective_text, overfilled_text, rough_triplet }

test "the whole report" with scenarios {
  with_lens(made_up_triplet, () => {
    expect run_command("{command} --steps 0") == CommandResult {
      exit_code: 1,
      stderr: "sharpen: the lens didn't reach a focal length of 50 mm\n",
      stdout: """
        Took 0 steps, then tried 0 glass swaps and kept 0.

                                     before    after
        Focal length, mm             80.072   80.072
        Blur (RMS spot radius), µm  1562.16  1562.16

        Before  launched  arrived  blocked  reflected  blur, µm
        0°           381      381        0          0   1525.94
        20°          381      323       58          0   1557.48
        14°          381      381        0          0   1601.44
        all         1143     1085       58          0   1562.16
        Surface 1 blocks 21 rays.
        Surface 5 blocks 4 rays.
        Surface 6 blocks 33 rays.

        After  launched  arrived  blocked  reflected  blur, µm
        0°          381      381        0          0   1525.94
        20°         381      323       58          0   1557.48
        14°         381      381        0          0   1601.44
        all        1143     1085       58          0   1562.16
        Surface 1 blocks 21 rays.
        Surface 5 blocks 4 rays.
        Surface 6 blocks 33 rays.

        Distortion  ideal height, mm  real height, mm       %
        4°                    3.5224           3.5212  -0.032
        8°                    7.0794           7.0701  -0.131
        12°                  10.7070          10.6751  -0.298
        16°                  14.4441          14.3662  -0.539
        20°                  18.3341          18.1764  -0.860

        Most sensitive  curve  thickness   tilt  index  together
        surface 3       1.767      1.811  2.559  0.419     3.623
        surface 4       1.428      0.285  1.483  0.000     2.079
        surface 5       1.322      0.771  0.770  0.594     1.813
        surface 2       1.083      0.820  1.128  0.000     1.765
        surface 6       0.323      0.000  1.482  0.000     1.517
        surface 1       0.338      0.127  0.924  0.381     1.062
        Each is the blur that's added, in µm, after refocusing. The errors are:
        curve ±0.002 mm deep at the rim, thickness ±0.05 mm, tilt ±0.05°, index ±0.0005.

        """,
    }
  })
}

test "the whole report of a lens that's exactly at its maximums" with scenarios {
  text = "max-glass 5\n" + objective_text.replace("N-BK7 32", "N-BK7 32 max=8 stop min=2")
  with_lens(text, real_glasses, () => {
    expect run_command("{command} --steps 0") == CommandResult {
      exit_code: 0,
      stdout: """
        Took 0 steps, then tried 0 glass swaps and kept 0.

                                     before    after
        Focal length, mm            406.890  406.890
        Blur (RMS spot radius), µm   550.79   550.79

        Before  launched  arrived  blocked  reflected  blur, µm
        0°           381      381        0          0    555.28
        1°           381      381        0          0    546.26
        all          762      762        0          0    550.79

        After  launched  arrived  blocked  reflected  blur, µm
        0°          381      381        0          0    555.28
        1°          381      381        0          0    546.26
        all         762      762        0          0    550.79

        Distortion  ideal height, mm  real height, mm      %
        0.2°                  1.3846           1.3846  0.000
        0.4°                  2.7692           2.7692  0.000
        0.6°                  4.1539           4.1539  0.000
        0.8°                  5.5388           5.5387  0.000
        1°                    6.9237           6.9237  0.000

        Most sensitive  curve  thickness   tilt  index  together
        surface 3       0.242      0.000  0.198  0.000     0.313
        surface 2       0.142      0.012  0.056  0.019     0.154
        surface 1       0.106      0.013  0.071  0.003     0.128
        Each is the blur that's added, in µm, after refocusing. The errors are:
        curve ±0.002 mm deep at the rim, thickness ±0.05 mm, tilt ±0.05°, index ±0.0005.

        """,
    }

    expect saved_lens() == text
  })
}

test "the whole report of a lens that meets its requirements" with scenarios {
  text = rough_triplet("fields 0 14 20\nmin-light 80\nmax-distortion 1\nmax-length 70")
  with_lens(text, real_glasses, () => {
    expect run_command("{command} --steps 0") == CommandResult {
      exit_code: 0,
      stdout: """
        Took 0 steps, then tried 0 glass swaps and kept 0.

                                     before    after
        Focal length, mm             70.945   70.945
        Blur (RMS spot radius), µm  1211.46  1211.46

        Requirement      limit  before   after  met
        max-length      70.000  64.500  64.500  yes
        max-distortion   1.000   0.872   0.872  yes
        min-light       80.000  84.252  84.252  yes

        Before  launched  arrived  blocked  reflected  blur, µm
        0°           381      381        0          0   1183.05
        14°          381      381        0          0   1244.47
        20°          381      321       60          0   1205.06
        all         1143     1083       60          0   1211.46
        Surface 1 blocks 27 rays.
        Surface 6 blocks 33 rays.

        After  launched  arrived  blocked  reflected  blur, µm
        0°          381      381        0          0   1183.05
        14°         381      381        0          0   1244.47
        20°         381      321       60          0   1205.06
        all        1143     1083       60          0   1211.46
        Surface 1 blocks 27 rays.
        Surface 6 blocks 33 rays.

        Distortion  ideal height, mm  real height, mm       %
        4°                    3.5174           3.5162  -0.033
        8°                    7.0693           7.0599  -0.133
        12°                  10.6917          10.6593  -0.303
        16°                  14.4235          14.3445  -0.547
        20°                  18.3079          18.1483  -0.872

        Most sensitive  curve  thickness   tilt  index  together
        surface 3       1.138      1.654  2.056  0.294     2.889
        surface 4       0.899      0.195  1.692  0.000     1.926
        surface 5       1.080      0.681  0.929  0.393     1.627
        surface 2       0.854      0.358  0.918  0.000     1.304
        surface 1       0.138      0.288  1.062  0.298     1.148
        surface 6       0.106      0.000  1.119  0.000     1.124
        Each is the blur that's added, in µm, after refocusing. The errors are:
        curve ±0.002 mm deep at the rim, thickness ±0.05 mm, tilt ±0.05°, index ±0.0005.

        """,
    }

    expect saved_lens() == text
  })
}

test "the whole report of a lens that's measured with dark fields" with scenarios {
  text = rough_triplet("fields 0 36 20 35")
  with_lens(text, real_glasses, () => {
    expect run_command("{command} --steps 0") == CommandResult {
      exit_code: 0,
      stdout: """
        Took 0 steps, then tried 0 glass swaps and kept 0.

                                     before    after
        Focal length, mm             70.945   70.945
        Blur (RMS spot radius), µm  1193.16  1193.16

        Before  launched  arrived  blocked  reflected  blur, µm
        0°           381      381        0          0   1183.05
        36°          381        0      381          0         -
        20°          381      321       60          0   1205.06
        35°          381        0      381          0         -
        all         1524      702      822          0   1193.16
        Surface 1 blocks 552 rays.
        Surface 5 blocks 228 rays.
        Surface 6 blocks 42 rays.
        At 36°, no ray arrives, so the blur leaves that field out.
        At 35°, no ray arrives, so the blur leaves that field out.

        After  launched  arrived  blocked  reflected  blur, µm
        0°          381      381        0          0   1183.05
        36°         381        0      381          0         -
        20°         381      321       60          0   1205.06
        35°         381        0      381          0         -
        all        1524      702      822          0   1193.16
        Surface 1 blocks 552 rays.
        Surface 5 blocks 228 rays.
        Surface 6 blocks 42 rays.
        At 36°, no ray arrives, so the blur leaves that field out.
        At 35°, no ray arrives, so the blur leaves that field out.

        Distortion  ideal height, mm  real height, mm       %
        7.2°                  6.3544           6.3476  -0.107
        14.4°                12.9150          12.8581  -0.440
        21.6°                19.9154          19.7112  -1.026
        28.8°                27.6530          27.1359  -1.870
        36°                  36.5456                -       -

        Most sensitive  curve  thickness   tilt  index  together
        surface 3       1.382      1.967  2.301  0.337     3.345
        surface 4       0.986      0.270  1.752  0.000     2.029
        surface 5       1.270      0.832  0.945  0.462     1.847
        surface 2       1.025      0.458  1.004  0.000     1.506
        surface 6       0.127      0.000  1.281  0.000     1.287
        surface 1       0.140      0.331  1.141  0.341     1.244
        Each is the blur that's added, in µm, after refocusing. The errors are:
        curve ±0.002 mm deep at the rim, thickness ±0.05 mm, tilt ±0.05°, index ±0.0005.

        """,
    }

    expect saved_lens() == text and read_file("out/spots.svg") is not none
  })
}

test "the whole report of a lens that passes only part of its pupil" with scenarios {
  with_lens(overfilled_text, real_glasses, () => {
    expect run_command("{command} --steps 0") == CommandResult {
      exit_code: 1,
      stderr: "sharpen: the lens didn't reach a focal length of 100 mm\n",
      stdout: """
        Took 0 steps, then tried 0 glass swaps and kept 0.

                                     before    after
        Focal length, mm            102.808  102.808
        Blur (RMS spot radius), µm   172.16   172.16

        Before  launched  arrived  blocked  reflected  blur, µm
        0°           381      273      108          0    173.65
        1°           381      273      108          0    170.66
        all          762      546      216          0    172.16
        Surface 1 blocks 201 rays.
        Surface 4 blocks 15 rays.
        On the axis, only 25.400 mm of the pupil gets through, so the blur may read low.

        After  launched  arrived  blocked  reflected  blur, µm
        0°          381      273      108          0    173.65
        1°          381      273      108          0    170.66
        all         762      546      216          0    172.16
        Surface 1 blocks 201 rays.
        Surface 4 blocks 15 rays.
        On the axis, only 25.400 mm of the pupil gets through, so the blur may read low.

        Distortion  ideal height, mm  real height, mm      %
        0.2°                  0.3479           0.3479  0.001
        0.4°                  0.6957           0.6958  0.004
        0.6°                  1.0436           1.0437  0.009
        0.8°                  1.3915           1.3918  0.017
        1°                    1.7395           1.7399  0.026

        Most sensitive  curve  thickness   tilt  index  together
        surface 3       0.075      0.000  0.319  0.000     0.328
        surface 2       0.046      0.004  0.167  0.055     0.182
        surface 1       0.031      0.006  0.100  0.077     0.130
        surface 4       0.000      0.000  0.000  0.000     0.000
        Each is the blur that's added, in µm, after refocusing. The errors are:
        curve ±0.002 mm deep at the rim, thickness ±0.05 mm, tilt ±0.05°, index ±0.0005.

        """,
    }
  })
}

test "the whole report of a relay" with scenarios {
  text = """
    pupil 5
    fields 0 1
    surface 52* 3 N-BK7* 8
    surface -52* 100 air 8
    surface 26* 4 N-BK7 8
    surface -26* 48* air 8
    """
  with_lens(text, real_glasses, () => {
    expect run_command("{command} --steps 0") == CommandResult {
      exit_code: 0,
      stdout: """
        Took 0 steps, then tried 0 glass swaps and kept 0.

                                     before    after
        Focal length, mm            -51.046  -51.046
        Blur (RMS spot radius), µm    60.46    60.46

        Before  launched  arrived  blocked  reflected  blur, µm
        0°           381      381        0          0     58.70
        1°           381      381        0          0     62.17
        all          762      762        0          0     60.46

        After  launched  arrived  blocked  reflected  blur, µm
        0°          381      381        0          0     58.70
        1°          381      381        0          0     62.17
        all         762      762        0          0     60.46

        Distortion  ideal height, mm  real height, mm      %
        0.2°                 -0.1532          -0.1534  0.095
        0.4°                 -0.3065          -0.3076  0.382
        0.6°                 -0.4597          -0.4636  0.861
        0.8°                 -0.6129          -0.6223  1.535
        1°                   -0.7662          -0.7846  2.408

        Most sensitive  curve  thickness   tilt  index  together
        surface 2       0.104      0.022  1.176  0.000     1.180
        surface 1       0.102      0.014  1.130  0.053     1.136
        surface 4       0.003      0.000  0.289  0.000     0.289
        surface 3       0.010      0.008  0.243  0.059     0.251
        Each is the blur that's added, in µm, after refocusing. The errors are:
        curve ±0.002 mm deep at the rim, thickness ±0.05 mm, tilt ±0.05°, index ±0.0005.

        """,
    }
  })
}

test "the whole report of an image in glass, from a catalog with its columns reordered"
    with scenarios {
  text = """
    # The image is inside the last glass.
    pupil 10
    fields 0

    surface 40*  4   F2*   6  # the front
    surface -90* 20  air   6
    surface flat 35* N-BK7 6
    """
  catalog = """
    nC,maker,nd,name,nF
    1.51432,any,1.51680,N-BK7,1.52238
    1.61503,any,1.62004,F2,1.63208
    """
  with_lens(text, catalog, () => {
    expect run_command("{command} --steps 0") == CommandResult {
      exit_code: 0,
      stdout: """
        Took 0 steps, then tried 0 glass swaps and kept 0.

                                    before   after
        Focal length, mm            45.194  45.194
        Blur (RMS spot radius), µm   41.13   41.13

        Before  launched  arrived  blocked  reflected  blur, µm
        0°           381      381        0          0     41.13
        all          381      381        0          0     41.13

        After  launched  arrived  blocked  reflected  blur, µm
        0°          381      381        0          0     41.13
        all         381      381        0          0     41.13

        There's no distortion to measure, with no field off the axis.

        Most sensitive  curve  thickness   tilt  index  together
        surface 2       0.039      0.011  0.002  0.000     0.040
        surface 3       0.040      0.000  0.000  0.001     0.040
        surface 1       0.024      0.011  0.001  0.028     0.038
        Each is the blur that's added, in µm, after refocusing. The errors are:
        curve ±0.002 mm deep at the rim, thickness ±0.05 mm, tilt ±0.05°, index ±0.0005.

        """,
    }
  })
}

test "the whole report of a lens in which a workshop error loses rays" with scenarios {
  text = """
    pupil 15.762
    fields 0
    surface flat 9 N-BK7 10
    surface -12 5 air 10
    """
  with_lens(text, real_glasses, () => {
    expect run_command(command) == CommandResult {
      exit_code: 0,
      stdout: """
        Took 0 steps, then tried 0 glass swaps and kept 0.

                                     before    after
        Focal length, mm             23.220   23.220
        Blur (RMS spot radius), µm  2667.27  2667.27

        Before  launched  arrived  blocked  reflected  blur, µm
        0°           381      381        0          0   2667.27
        all          381      381        0          0   2667.27

        After  launched  arrived  blocked  reflected  blur, µm
        0°          381      381        0          0   2667.27
        all         381      381        0          0   2667.27

        There's no distortion to measure, with no field off the axis.

        Most sensitive       curve  thickness        tilt       index    together
        surface 1            5.782      0.000       1.563  loses rays  loses rays
        surface 2       loses rays      0.000  loses rays       0.000  loses rays
        Each is the blur that's added, in µm, after refocusing. The errors are:
        curve ±0.002 mm deep at the rim, thickness ±0.05 mm, tilt ±0.05°, index ±0.0005.

        """,
    }
  })
}
