// The judge. The searches elsewhere only propose lenses, and this module alone decides whether one
// is allowed and whether it's better, so the rules don't depend on any of their arithmetic.
import ./beams { centered_fields }
import ./clear_beam { clear_width }
import ./focus { is_in_focus }
import ./glass { air }
import ./grid { Grid, changes_only_to_multiples }
import ./lens { Flaw, Lens, Surface }
import ./paraxial
import ./picture { Picture, is_lit, photograph }
import ./prescription { Marks, Prescription }
import ./requirements { Requirement, satisfies }
import ./wording

// The focal length is held to 0.01%.
pub const focal_tolerance = 1e-4

// A search may hold a design in focus, and the hold passes to every variation of it. It's pending
// in one that's out of focus, such as a trial of a new glass, and binds as soon as that's focused.
pub type FocusHold = off | pending | binding

// A lens that the prescription allows, with its picture.
pub type Design {
  pub readonly prescription: Prescription,
  pub readonly lens: Lens,
  pub readonly picture: Picture,
  pub readonly is_centered: List<Bool>,  // for each field, whether a chief ray was found
  pub readonly is_met: List<Bool>,       // for each of the prescription's requirements
  pub readonly focus_hold: FocusHold,
  pub readonly blur: F64,
  pub readonly focal_error: F64,  // as a fraction of the power that's wanted
}
  claim is_variation_of(@prescription, @lens)
  claim @lens.is_makeable()
  claim @lens.is_thick_everywhere()
  claim if @prescription.clear_width is some(least) {
    clear_width(@lens) is some(width) and width >= least
  }
  claim identical(@picture, photograph(@lens))
  claim @is_centered == centered_fields(@lens)
  claim @is_met.size == @prescription.requirements.size
  claim every at, wanted in @prescription.requirements {
    @is_met[at] == satisfies(@lens, wanted.kind, wanted.limit)
  }
  claim identical(@picture.blur(), some(@blur)) and @blur >= 0.0
  claim identical(@focal_error, focal_error(@prescription, @lens))

spec fn is_variation_of(prescription: Prescription, lens: Lens) -> Bool {
  entered = prescription.lens
  lens.stop == entered.stop
    and lens.pupil == entered.pupil
    and lens.fields == entered.fields
    and lens.surfaces.size == entered.surfaces.size == prescription.marks.size
    and every at, surface in lens.surfaces {
      is_as_entered(entered.surfaces[at], surface, prescription.marks[at])
    }
}

spec fn is_as_entered(entered: Surface, surface: Surface, marks: Marks) -> Bool {
  locked_part(surface, marks) == locked_part(entered, marks)
}

// Blanks the marked values, so that whatever else a surface has gets compared.
spec fn locked_part(surface: Surface, marks: Marks) -> Surface {
  Surface {
    ..surface,
    radius: if marks.radius { 0.0 } else { surface.radius },
    thickness: if marks.thickness { 0.0 } else { surface.thickness },
    glass: if marks.glass { air } else { surface.glass },
  }
}

// This carries a design's rules over to the texts of its prescription and its lens.
pub proof fn files_keep_the_rules(given: [u8], saved: [u8], design: Design) {
  require wording.describes(given, design.prescription.lens), wording.describes(saved, design.lens)
  require wording.keeps_locked_words(given, saved)
  claim wording.honors(given, saved)

  // The design's lens is the one that `honors` asks for, since a variation keeps every limit.
  prove wording.has_minimums(given, design.lens)
}

pub type Refusal = changes_locked_value | flawed(Flaw) | not_a_relay | narrows_beam | no_picture

// The design has no hold on its focus, so a search makes its variations by `with_lens`.
pub fn Design.new(prescription: Prescription, take lens: Lens) -> Design {
  claim if succeeds { identical(result.prescription, prescription) }
  claim if succeeds { identical(result.lens, old lens) }

  if not keeps_locked_values(prescription, lens) { fail Refusal.changes_locked_value }
  if lens.flaw() is some(flaw) { fail Refusal.flawed(flaw) }

  // A lens that only spreads light can have such a focal length too.
  if prescription.focal_length < 0.0 and not paraxial.is_relay(lens) { fail Refusal.not_a_relay }

  if not keeps_beam(prescription, lens) { fail Refusal.narrows_beam }

  picture = photograph(lens)
  blur = picture.blur() else fail Refusal.no_picture
  if not (blur >= 0.0 and blur.is_finite()) { fail Refusal.no_picture }
  Design {
    prescription,
    focal_error: focal_error(prescription, lens),
    is_centered: centered_fields(lens),
    is_met: prescription.requirements.map(requirement => requirement.is_met(lens, picture)),
    focus_hold: :off,
    lens,
    picture,
    blur,
  }
}

// Returns another lens for the same prescription, with any hold on the focus.
pub fn Design.with_lens(self, take lens: Lens) -> Design {
  claim if succeeds { identical(result.prescription, @prescription) }
  claim if succeeds { identical(result.lens, old lens) }

  @carry_over(@prescription, lens)
}

fn Design.carry_over(self, prescription: Prescription, take lens: Lens) -> Design {
  claim if succeeds { identical(result.prescription, prescription) }
  claim if succeeds { identical(result.lens, old lens) }

  var next = Design(prescription, lens)
  if @focus_hold is not :off { next.focus_hold = hold_for(next.picture) }
  next
}

fn hold_for(picture: Picture) -> FocusHold {
  if is_in_focus(picture) { :binding } else { :pending }
}

pub fn Design.hold_focus(edit self) { @focus_hold = hold_for(@picture) }
pub fn Design.release_focus(edit self) { @focus_hold = :off }
pub fn Design.is_held_in_focus(self) -> Bool { @focus_hold is :binding }

// Takes the lens if it's allowed and is an improvement, and says whether it did.
pub fn Design.offer(edit self, take lens: Lens) -> Bool {
  claim is_no_worse(old self, self)
  claim if result { identical(@lens, old lens) } else { identical(self, old self) }

  candidate = @with_lens(lens) catch _ { return false }
  if not candidate.improves_on(self) { return false }
  self = candidate
  true
}

// Takes the lens if it's allowed, is at least as good, and changes values only to multiples of the
// grid. Says whether it did.
pub fn Design.offer_on(edit self, grid: Grid, take lens: Lens) -> Bool {
  claim is_no_worse(old self, self)
  claim changes_only_to_multiples(grid, (old self).lens, @lens)
  claim if result { identical(@lens, old lens) } else { identical(self, old self) }

  candidate = @with_lens(lens) catch _ { return false }
  if not (candidate.is_as_good_as(self) and grid.allows(@lens, candidate.lens)) { return false }
  self = candidate
  true
}

pub fn Design.has_focal_length(self) -> Bool { @focal_error <= focal_tolerance }

pub fn Design.meets_all(self) -> Bool { not @is_met.has(false) }
pub fn Design.met(self) -> List<Requirement> { @requirements_where(is_met: true) }
pub fn Design.missed(self) -> List<Requirement> { @requirements_where(is_met: false) }

fn Design.requirements_where(self, is_met: Bool) -> List<Requirement> {
  var found = List<Requirement>()
  for at, requirement in @prescription.requirements {
    if @is_met[at] == is_met { found.push(requirement) }
  }

  found
}

// Returns the same lens under other requirements, for a search to work on. What it finds still has
// to be offered to the design that has them all.
pub fn Design.under(self, requirements: [Requirement]) -> Design {
  @carry_over(@prescription.with_requirements(requirements), copy @lens) catch _ {
    panic("no requirement keeps a lens from being allowed")
  }
}

// Likewise, returns the same lens as if it had been entered with these marks. Both keep any hold on
// the focus.
pub fn Design.with_marks(self, marks: [Marks]) -> Design {
  @carry_over(@prescription.starting_from(@lens, marks), copy @lens) catch _ {
    panic("a lens has its own locked values")
  }
}

// Returns the angle of each field in which no ray arrives, in the order entered.
pub fn Design.dark_fields(self) -> List<F64> {
  claim result.is_empty() == is_lit(@lens)

  var dark = List<F64>()
  for field, degrees in @lens.fields {
    if @picture.is_dark(field) { dark.push(degrees) }
  }

  dark
}

// Says whether this has all that an earlier design has: its rays, its chief rays, the
// requirements that it meets and any focus that it's held to. A beam that loses its chief ray is
// aimed elsewhere, so the rays that arrive aren't the same ones.
pub fn Design.keeps_up_with(self, earlier: Design) -> Bool {
  keeps_rays(earlier.picture, @picture)
    and keeps_each(earlier.is_centered, @is_centered)
    and keeps_each(earlier.is_met, @is_met)
    and (@is_held_in_focus() or not earlier.is_held_in_focus())
}

// Getting to the focal length comes first, and the blur only counts from then on. It also counts if
// a step leaves the focal length just as it was, as it must when all that affects it is locked.
// Meeting one more requirement is worth any blur, but not the focal length once that's reached.
pub fn Design.improves_on(self, earlier: Design) -> Bool {
  claim if result and identical(@prescription, earlier.prescription) { is_no_worse(earlier, self) }

  if not @keeps_up_with(earlier) { return false }

  is_sharper = @blur < earlier.blur
  meets_more = gains_any(earlier.is_met, @is_met)
  if earlier.has_focal_length() { return @has_focal_length() and (is_sharper or meets_more) }
  meets_more
    or @focal_error < earlier.focal_error
    or (@focal_error == earlier.focal_error and is_sharper)
}

// Getting onto a grid needn't improve a lens. It may even cost blur, but only in one that didn't
// have the focal length, and is no farther from it.
pub fn Design.is_as_good_as(self, earlier: Design) -> Bool {
  claim if result and identical(@prescription, earlier.prescription) { is_no_worse(earlier, self) }

  if @improves_on(earlier) { return true }
  @keeps_up_with(earlier)
    and if earlier.has_focal_length() {
      @has_focal_length() and @blur <= earlier.blur
    } else {
      @focal_error <= earlier.focal_error
    }
}

// What a designer relies on after any number of steps.
pub spec fn is_no_worse(earlier: Design, later: Design) -> Bool {
  identical(later.prescription, earlier.prescription)
    and later.picture.fates.size == earlier.picture.fates.size
    and (every ray, fate in earlier.picture.fates {
      if fate is :arrived(_) { later.picture.fates[ray] is :arrived(_) }
    })
    and later.is_centered.size == earlier.is_centered.size
    and (every field, was_centered in earlier.is_centered {
      if was_centered { later.is_centered[field] }
    })
    and later.is_met.size == earlier.is_met.size
    and (every at, was_met in earlier.is_met {
      if was_met { later.is_met[at] }
    })
    and if earlier.has_focal_length() {
      later.has_focal_length()
        and (later.blur <= earlier.blur
          or any at, is_met in later.is_met { is_met and not earlier.is_met[at] })
    }
}

pub fn keeps_rays(earlier: Picture, later: Picture) -> Bool {
  later.fates.size == earlier.fates.size and every ray, fate in earlier.fates {
    fate is not :arrived(_) or later.fates[ray] is :arrived(_)
  }
}

fn gains_any(earlier: [Bool], later: [Bool]) -> Bool {
  require later.size == earlier.size
  claim if result {
    any at, is_so in later { is_so and not earlier[at] }
  }

  any at, is_so in later { is_so and not earlier[at] }
}

fn keeps_each(earlier: [Bool], later: [Bool]) -> Bool {
  claim if result {
    later.size == earlier.size and every at, was_so in earlier {
      if was_so { later[at] }
    }
  }

  later.size == earlier.size and every at, was_so in earlier { not was_so or later[at] }
}

fn focal_error(prescription: Prescription, lens: Lens) -> F64 {
  (paraxial.power(lens) * prescription.focal_length - 1.0).abs()
}

// The beam is held to the entered lens's, so any width that a search gains by chance can be given
// back.
fn keeps_beam(prescription: Prescription, lens: Lens) -> Bool {
  least = prescription.clear_width else return true
  clear_width(lens) is some(width) and width >= least
}

fn keeps_locked_values(prescription: Prescription, lens: Lens) -> Bool {
  claim if result { is_variation_of(prescription, lens) }

  entered = prescription.lens
  lens.stop == entered.stop
    and lens.pupil == entered.pupil
    and lens.fields == entered.fields
    and lens.surfaces.size == entered.surfaces.size == prescription.marks.size
    and every at, surface in lens.surfaces {
      differs_only_where_marked(entered.surfaces[at], surface, prescription.marks[at])
    }
}

fn differs_only_where_marked(entered: Surface, surface: Surface, marks: Marks) -> Bool {
  (marks.radius or surface.radius == entered.radius)
    and (marks.thickness or surface.thickness == entered.thickness)
    and (marks.glass or surface.glass == entered.glass)
    and surface.aperture == entered.aperture
    and surface.minimum == entered.minimum
    and surface.maximum == entered.maximum
}
