import ./samples { design_of, f2, singlet_text }

fn with_thickness(design: Design, at: Int, thickness: F64) -> Lens {
  var lens = design.lens
  lens.surfaces[at].thickness = thickness
  lens
}

test "a sharper lens is taken, and a blurrier or equal one isn't" {
  var design = design_of(singlet_text)
  expect not design.offer(design.lens)
  expect not design.offer(with_thickness(design, 1, 101.0))
  expect design.offer(with_thickness(design, 1, 99.0))
  expect design.lens.surfaces[1].thickness == 99.0
}

test "no locked value may change, however slightly" {
  design = design_of(singlet_text.replace("flat*", "5000"))
  var lens = with_thickness(design, 1, 99.0)
  match each(0..10) {
    0 => lens.surfaces[0].radius = 5000.0.nextafter(0.0)
    1 => lens.surfaces[0].thickness = 4.0.nextafter(5.0)
    2 => lens.surfaces[0].glass = f2
    3 => lens.surfaces[0].aperture = 11.0
    4 => lens.surfaces[0].minimum = 0.5
    5 => lens.surfaces.truncate(1)
    6 => lens.pupil = 9.0
    7 => lens.fields = [0.0, 1.0]
    8 => lens.surfaces[0].maximum = 5.0
    else => lens.stop = 1
  }

  expect Design(design.prescription, lens) fails :changes_locked_value
}

test "a sharper lens is refused if its glass is too thin at the rim" {
  var design = design_of(singlet_text.replace("4.00", "4*"))
  var lens = with_thickness(design, 1, 99.0)
  lens.surfaces[0].thickness = 2.01
  expect not design.offer(lens)
  lens.surfaces[0].thickness = 2.02
  expect design.offer(lens)
}

test "a lens that's sharper, or nearer the focal length, is refused if it's over a maximum" {
  var design = design_of(singlet_text.replace("100*  air    10", "90* air 10 max=95"))
  expect not design.offer(with_thickness(design, 1, 95.000001))
  expect design.offer(with_thickness(design, 1, 95.0))

  var short =
    design_of(singlet_text.replace("flat*  4.00", "50 4*") + "\nfocal-length 60\nmax-glass 8")
  expect not short.offer(with_thickness(short, 0, 8.000001))
  expect short.offer(with_thickness(short, 0, 8.0))
}

// The beam only fits through the window from 40 mm behind the lens.
const windowed = """
  pupil 10
  fields 0
  surface flat 4 crown 10
  surface -50 50* air 10
  surface flat 10* air 3
  """

test "a lens that's sharper because it loses rays is refused" {
  var design = design_of(windowed.replace("fields 0", "fields 0.01"))
  var lens = with_thickness(design, 1, 10.0)
  lens.surfaces[2].thickness = 60.0
  clipped = Design(design.prescription, lens)
  expect clipped.blur < design.blur / 2.0 and clipped.picture.tally().blocked > 0
  expect not design.offer(lens)
}

test "a lens may not narrow the entered beam, though it may give back a width that it gained" {
  // At each of these distances, the window is between the fifth ring of rays and the sixth.
  var design = design_of(windowed.replace("50*", "32*"))
  expect Design(design.prescription, with_thickness(design, 1, 31.99)) fails :narrows_beam
  expect design.offer(with_thickness(design, 1, 36.0))

  var lens = with_thickness(design, 1, 32.0)
  lens.surfaces[2].thickness = 60.0
  expect design.offer(lens)
}

test "one ray can't be traded for another" {
  arrived = design_of(singlet_text).picture.fates[0]
  earlier = Picture { fates: [arrived, :blocked(0), :reflected(0)] }
  expect not keeps_rays(earlier, Picture { fates: [:blocked(0), arrived, arrived] })
  expect not keeps_rays(earlier, Picture { fates: [:reflected(0), arrived, arrived] })
  expect keeps_rays(earlier, Picture { fates: [arrived, arrived, :blocked(0)] })
}

test "a lens that loses a chief ray is refused, though all its rays arrive" {
  var design = design_of("""
    pupil 4
    fields 10
    focal-length 20
    surface 100* 30  crown 25
    surface 30*  20* air   25
    surface flat 5*  air   30 stop
    """)
  var lens = design.lens
  lens.surfaces[0].radius = 60.0
  lens.surfaces[1].radius = -40.0
  off_center = Design(design.prescription, lens)
  expect design.is_centered == [true] and off_center.is_centered == [false]
  expect keeps_rays(design.picture, off_center.picture)
  expect off_center.focal_error < design.focal_error
  expect not design.offer(lens)

  lens.surfaces[1].radius = -200.0
  expect design.offer(lens)
}

test "the focal length is held, and one that's asked for comes before the blur" {
  var held = design_of(singlet_text)
  var lens = held.lens
  lens.surfaces[1].radius = -50.3
  expect Design(held.prescription, lens).blur < held.blur
  expect not held.offer(lens)

  var asked = design_of("{singlet_text}\nfocal-length 120")
  lens.surfaces[1].radius = -55.0
  expect asked.offer(lens) and asked.blur > held.blur
}

test "a relay can't be turned into a lens that only spreads light" {
  var design = design_of("""
    pupil 1
    fields 0
    focal-length -100
    surface 25*   100 crown 8
    surface flat* 40  air   8
    surface 10*   6   crown 8
    surface flat  40  air   8
    """)
  var lens = design.lens
  lens.surfaces[0].radius = -50.0
  lens.surfaces[2].radius = F64.infinity()
  expect (1.0 / paraxial.power(lens)).is_near(-100.0, 1e-9) and not design.offer(lens)
}

test "the focal length may be off by 0.01%, and no more" {
  expect design_of("{singlet_text}\nfocal-length {each(99.991, 100.009)}").has_focal_length()
  expect not design_of("{singlet_text}\nfocal-length {each(99.989, 100.011)}").has_focal_length()
}

expect design_of(
  "{singlet_text}\nsurface flat 1 air 1e-9".replace("0 2", "2")
) fails Refusal.no_picture

test "a requirement that's met isn't given up for the blur or the focal length" {
  var short = design_of(singlet_text.replace("100*", "90*") + "\nmax-length 95.1")
  expect not short.offer(with_thickness(short, 1, 91.100001))
  expect short.offer(with_thickness(short, 1, 91.1))

  var weak = design_of("{singlet_text}\nfocal-length 80\nmax-distortion 0.01")
  var lens = copy weak.lens
  lens.surfaces[1].radius = -40.0
  lens.surfaces[1].thickness = 1.0
  expect weak.is_met == [true] and Design(weak.prescription, lens).has_focal_length()
  expect not weak.offer(lens)
}

test "a blurrier lens is taken if it meets one more requirement, and keeps the focal length" {
  var design = design_of("{singlet_text}\nmax-length 94")
  expect not design.offer(with_thickness(design, 1, 90.000001))
  var lens = with_thickness(design, 1, 90.0)
  lens.surfaces[1].radius = -45.5
  expect not design.offer(lens)
  expect design.offer(with_thickness(design, 1, 90.0))
  expect not design.offer(with_thickness(design, 1, 89.0))
}

test "a design that's held in focus may not leave it, even for the focal length" {
  var design = design_of(singlet_text.replace("100*", "98.5*") + "\nfocal-length 120")
  design.hold_focus()
  var lens = copy design.lens
  lens.surfaces[1].radius = -60.0
  expect design.is_held_in_focus() and not design.offer(lens)
  design.release_focus()
  expect design.offer(lens)
}

test "a hold on the focus passes to every variation, and binds once it's in focus" {
  var held = design_of(singlet_text.replace("100*", "120*"))
  held.hold_focus()
  varied = held.under([]).with_marks(held.prescription.marks)
  expect varied.focus_hold == :pending
  expect varied.with_lens(with_thickness(held, 1, 98.5)).is_held_in_focus()
}

const tenths = Grid { spacing: 0.1 }

test "on a grid, a value may only change to a multiple, though one that isn't may stay" {
  var design = design_of(singlet_text.replace("-50", "-50.03"))
  expect not design.offer_on(tenths, with_thickness(design, 1, 99.05))
  var lens = with_thickness(design, 1, 99.1)
  lens.surfaces[1].radius = -50.031
  expect not design.offer_on(tenths, lens)
  expect design.offer_on(tenths, with_thickness(design, 1, 99.1))
}

test "a grid isn't worth the focal length, or any blur in a lens that has it" {
  var design = design_of(singlet_text.replace("100*", "100.05*").replace("-50", "-50.03"))
  expect not design.offer_on(tenths, with_thickness(design, 1, 100.1))
  var lens = with_thickness(design, 1, 99.0)
  lens.surfaces[1].radius = -50.0
  expect not design.offer_on(tenths, lens)
  expect design.offer_on(tenths, design.lens)
}

test "without the focal length, a grid is worth some blur, but not being farther from it" {
  text = singlet_text.replace("100*", "100.05*").replace("-50", "-50.03") + "\nfocal-length 120"
  var design = design_of(text)
  var lens = with_thickness(design, 1, 99.0)
  lens.surfaces[1].radius = -50.0
  expect not design.offer_on(tenths, lens)
  expect design.offer_on(tenths, with_thickness(design, 1, 100.1))
}

test "a grid isn't worth a requirement that's met" {
  var design = design_of(singlet_text.replace("100*", "90.05*") + "\nmax-length 94.09")
  expect not design.offer_on(tenths, with_thickness(design, 1, 90.1))
}
