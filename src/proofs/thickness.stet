// Why a lens that's thick enough at its center and its rims is thick enough everywhere. Of two
// spheres, the more curved one rises more between any two heights, so the distance between them
// only grows or only shrinks. Each tolerance covers the rounding up to that point.
part of lens

proof fn three_places_are_enough(lens: Lens) {
  claim if lens.is_makeable() { lens.is_thick_everywhere() }

  if lens.is_makeable() {
    prove every at in 0..lens.surfaces.size {
      lens.surfaces[at].thickness >= lens.surfaces[at].minimum and every height: F64 {
        leaves_room(lens.surfaces[at], lens.surfaces.get(at + 1) else image_plane, height)
      }
    } by {
      gap_is_wide_enough(lens, at)
    }
  }
}

proof fn gap_is_wide_enough(lens: Lens, at: Int) {
  require 0 <= at < lens.surfaces.size, lens.is_makeable()
  claim lens.surfaces[at].thickness >= lens.surfaces[at].minimum
  claim every height: F64 {
    leaves_room(lens.surfaces[at], lens.surfaces.get(at + 1) else image_plane, height)
  } by {
    room_at(lens, at, height)
  }
}

proof fn room_at(lens: Lens, at: Int, height: F64) {
  require 0 <= at < lens.surfaces.size, lens.is_makeable()
  claim leaves_room(lens.surfaces[at], lens.surfaces.get(at + 1) else image_plane, height)

  front = lens.surfaces[at]
  prove lens.thicknesses(at)[0] >= front.minimum
  if front.is_ordinary() and height >= 0.0 {
    if at + 1 < lens.surfaces.size {
      if lens.surfaces[at + 1].is_ordinary() { room_between(front, lens.surfaces[at + 1], height) }
    } else {
      room_before_image(front, height)
    }
  }
}

proof fn room_before_image(front: Surface, height: F64) {
  require front.is_ordinary(), height >= 0.0
  require front.thickness >= front.minimum
  require front.thickness
      + Surface { ..front, radius: F64.infinity() }.sag(front.aperture)
      - front.sag(front.aperture)
      + rim_allowance
    >= front.minimum
  claim leaves_room(front, image_plane, height)

  flat = Surface { ..front, radius: F64.infinity() }
  room_between(front, flat, height)
  flat_has_no_depth(flat, height)
  zeros_add_alike(
    front.thickness,
    flat.depth_at(height),
    image_plane.depth_at(height),
    front.depth_at(height),
    front.minimum,
  )
}

proof fn zeros_add_alike(thickness: F64, zero: F64, other_zero: F64, sag: F64, least: F64) {
  require zero == 0.0, other_zero == 0.0, thickness.abs() <= 1e6, sag.abs() <= 1001.0
  require thickness + zero - sag + 1e-5 >= least
  claim thickness + other_zero - sag + 1e-5 >= least
}

proof fn flat_has_no_depth(flat: Surface, height: F64) {
  require flat.is_ordinary(), flat.radius == F64.infinity(), height >= 0.0
  claim flat.depth_at(height) == 0.0
}

proof fn room_between(front: Surface, back: Surface, height: F64) {
  require front.is_ordinary(), back.is_ordinary(), height >= 0.0
  require front.thickness >= front.minimum
  require front.thickness + back.sag(front.aperture) - front.sag(front.aperture) + rim_allowance
    >= front.minimum
  require front.thickness + back.sag(back.aperture) - front.sag(back.aperture) + rim_allowance
    >= front.minimum
  claim leaves_room(front, back, height)

  sag_is_depth(front, front.aperture)
  sag_is_depth(front, back.aperture)
  sag_is_depth(back, front.aperture)
  sag_is_depth(back, back.aperture)
  sag_is_depth(front, height)
  sag_is_depth(back, height)
  thinnest_is_at_center_or_rim(front, back, height)
}

// This is how much wider the gap is than at its center.
spec fn widening(front: Surface, back: Surface, height: F64) -> F64 {
  back.depth_at(height) - front.depth_at(height)
}

proof fn thinnest_is_at_center_or_rim(front: Surface, back: Surface, height: F64) {
  require front.is_ordinary(), back.is_ordinary(), height >= 0.0
  claim widening(front, back, height) >= -6e-6
    or widening(front, back, height) >= widening(front, back, front.aperture) - 6e-6
    or widening(front, back, height) >= widening(front, back, back.aperture) - 6e-6

  near = if front.aperture < back.aperture { front.aperture } else { back.aperture }
  far = if front.aperture < back.aperture { back.aperture } else { front.aperture }
  if height < near {
    least_is_at_an_edge(front, back, 0.0, height, near)
    center_is_level(front, back)
  } else if height < far {
    least_is_at_an_edge(front, back, near, height, far)
  } else {
    flat_past_both_rims(front, back, far, height)
  }
}

proof fn center_is_level(front: Surface, back: Surface) {
  require front.is_ordinary(), back.is_ordinary()
  claim widening(front, back, 0.0) == 0.0

  prove front.depth_at(0.0) == 0.0
  prove back.depth_at(0.0) == 0.0
}

proof fn flat_past_both_rims(front: Surface, back: Surface, far: F64, height: F64) {
  require front.is_ordinary(), back.is_ordinary()
  require front.aperture <= far, back.aperture <= far, far <= height
  claim widening(front, back, height) >= widening(front, back, far) - 6e-6

  depth_is_bounded(front, far)
  prove identical(widening(front, back, height), widening(front, back, far))
  rearrange(front.depth_at(far), front.depth_at(far), back.depth_at(far), back.depth_at(far))
}

// A ring that has no rim inside it is all on the sphere, or all on the flat around it.
spec fn Surface.is_smooth(self, inner: F64, outer: F64) -> Bool {
  0.0 <= inner <= outer <= 1000.0 and (@aperture <= inner or outer <= @aperture)
}

spec fn Surface.curvature_past(self, inner: F64) -> F64 {
  if inner < @aperture { 1.0 / @radius } else { 0.0 }
}

proof fn least_is_at_an_edge(front: Surface, back: Surface, inner: F64, height: F64, outer: F64) {
  require front.is_ordinary(), back.is_ordinary(), inner <= height < outer
  require front.is_smooth(inner, outer), back.is_smooth(inner, outer)
  claim widening(front, back, height) >= widening(front, back, inner) - 6e-6
    or widening(front, back, height) >= widening(front, back, outer) - 6e-6

  if front.curvature_past(inner) <= back.curvature_past(inner) {
    widens_outward(front, back, inner, height)
  } else {
    widens_outward(back, front, height, outer)
  }
}

proof fn widens_outward(less: Surface, more: Surface, inner: F64, outer: F64) {
  require less.is_ordinary(), more.is_ordinary()
  require less.is_smooth(inner, outer), more.is_smooth(inner, outer)
  require less.curvature_past(inner) <= more.curvature_past(inner)
  claim widening(less, more, outer) >= widening(less, more, inner) - 6e-6
  claim widening(more, less, inner) >= widening(more, less, outer) - 6e-6

  rise_across(less, inner, outer)
  rise_across(more, inner, outer)
  more_curved_rises_more(less.curvature_past(inner), more.curvature_past(inner), inner, outer)
  rearrange(less.depth_at(inner), less.depth_at(outer), more.depth_at(inner), more.depth_at(outer))
}

proof fn rearrange(a: F64, b: F64, c: F64, d: F64) {
  require a.abs() <= 1001.0, b.abs() <= 1001.0, c.abs() <= 1001.0, d.abs() <= 1001.0
  require b - a <= d - c + 4.5e-6
  claim d - b >= c - a - 6e-6 and a - c >= b - d - 6e-6
}

proof fn rise_across(face: Surface, inner: F64, outer: F64) {
  require face.is_ordinary(), face.is_smooth(inner, outer)
  claim is_on_cap(face.curvature_past(inner), outer)
  claim face.depth_at(inner).abs() <= 1001.0 and face.depth_at(outer).abs() <= 1001.0
  claim face.depth_at(outer) - face.depth_at(inner)
    == rise(face.curvature_past(inner), inner, outer)

  depth_is_bounded(face, inner)
  depth_is_bounded(face, outer)
  if inner < face.aperture {
    inside_cap(1.0 / face.radius, outer, face.aperture)
  } else {
    prove depth(0.0, inner) == 0.0 and depth(0.0, outer) == 0.0
  }
}

proof fn depth_is_bounded(face: Surface, height: F64) {
  require face.is_ordinary(), height >= 0.0
  claim face.depth_at(height).abs() <= 1001.0

  inside_cap(
    1.0 / face.radius,
    if height < face.aperture { height } else { face.aperture },
    face.aperture,
  )
}

proof fn inside_cap(curvature: F64, inner: F64, outer: F64) {
  require is_on_cap(curvature, outer), 0.0 <= inner <= outer
  claim is_on_cap(curvature, inner) and depth(curvature, inner).abs() <= 1001.0
}

spec fn rise(curvature: F64, inner: F64, outer: F64) -> F64 {
  depth(curvature, outer) - depth(curvature, inner)
}

spec fn cosines(curvature: F64, inner: F64, outer: F64) -> F64 {
  cosine(curvature, outer) + cosine(curvature, inner)
}

proof fn more_curved_rises_more(less: F64, more: F64, inner: F64, outer: F64) {
  require is_on_cap(less, outer), is_on_cap(more, outer), less <= more, 0.0 <= inner <= outer
  claim rise(less, inner, outer) <= rise(more, inner, outer) + 4.5e-6

  inside_cap(less, inner, outer)
  inside_cap(more, inner, outer)
  rise_is_quotient(less, inner, outer)
  rise_is_quotient(more, inner, outer)
  ring = outer * outer - inner * inner
  prove 0.0 <= ring <= 1.1e6
  prove less * ring <= more * ring
  if less >= 0.0 {
    steeper_has_smaller_cosine(less, more, inner)
    steeper_has_smaller_cosine(less, more, outer)
  } else if more <= 0.0 {
    steeper_has_smaller_cosine(more, less, inner)
    steeper_has_smaller_cosine(more, less, outer)
  }

  quotients_are_in_order(
    rise(less, inner, outer),
    cosines(less, inner, outer),
    less * ring,
    rise(more, inner, outer),
    cosines(more, inner, outer),
    more * ring,
  )
}

proof fn steeper_has_smaller_cosine(gentle: F64, steep: F64, height: F64) {
  require is_on_cap(gentle, height), is_on_cap(steep, height), gentle.abs() <= steep.abs()
  claim cosine(steep, height) <= cosine(gentle, height) + 1e-12

  depth_facts(gentle, height)
}

// Each value is its top over its bottom.
proof fn quotients_are_in_order(
  low: F64,
  low_bottom: F64,
  low_top: F64,
  high: F64,
  high_bottom: F64,
  high_top: F64,
) {
  require low.abs() <= 2003.0,
    0.019 <= low_bottom <= 2.01,
    (low * low_bottom - low_top).abs() <= 3.5e-8
  require high.abs() <= 2003.0,
    0.019 <= high_bottom <= 2.01,
    (high * high_bottom - high_top).abs() <= 3.5e-8
  require -1e8 <= low_top <= high_top <= 1e8
  require low_top <= 0.0 <= high_top
    or (0.0 <= low_top and high_bottom <= low_bottom + 3e-12)
    or (high_top <= 0.0 and low_bottom <= high_bottom + 3e-12)
  claim low <= high + 4.5e-6
}

proof fn rise_is_quotient(curvature: F64, inner: F64, outer: F64) {
  require is_on_cap(curvature, outer), 0.0 <= inner <= outer
  claim rise(curvature, inner, outer).abs() <= 2003.0
  claim 0.019 <= cosines(curvature, inner, outer) <= 2.01
  claim (
    rise(curvature, inner, outer) * cosines(curvature, inner, outer)
      - curvature * (outer * outer - inner * inner)
  ).abs() <= 3.5e-8

  depth_facts(curvature, inner)
  depth_facts(curvature, outer)
  prove (
    (1.0 - curvature * depth(curvature, outer) - cosine(curvature, outer)) * depth(curvature, inner)
  ).abs() <= 2e-10
  prove (
    (1.0 - curvature * depth(curvature, inner) - cosine(curvature, inner)) * depth(curvature, outer)
  ).abs() <= 2e-10
}

proof fn depth_facts(curvature: F64, height: F64) {
  require is_on_cap(curvature, height)
  claim 0.01 <= cosine(curvature, height) <= 1.001 and depth(curvature, height).abs() <= 1001.0
  claim (1.0 - curvature * depth(curvature, height) - cosine(curvature, height)).abs() <= 1e-13
  claim (
    depth(curvature, height) * (1.0 + cosine(curvature, height)) - curvature * height * height
  ).abs() <= 1e-11
}

// The point is on the sphere that touches the vertex, and on the near half of it.
pub proof fn depth_is_on_sphere(curvature: F64, height: F64) {
  require is_on_cap(curvature, height)

  spec z = depth(curvature, height)
  claim (curvature * height * height + curvature * z * z - 2.0 * z).abs() <= 1e-7
  claim curvature * z < 1.0
}

proof fn sag_is_depth(surface: Surface, height: F64) {
  require surface.is_ordinary(), height >= 0.0
  claim (surface.sag(height) - surface.depth_at(height)).abs() <= 1e-8
  claim surface.depth_at(height).abs() <= 1001.0 and surface.sag(height).abs() <= 1002.0

  reach = if height < surface.aperture { height } else { surface.aperture }
  prove min(height, surface.aperture) == reach
  depth_facts(1.0 / surface.radius, reach)
  formulas_agree(surface.radius, reach)
}

proof fn formulas_agree(radius: F64, reach: F64) {
  require radius.abs() >= 0.1, is_on_cap(1.0 / radius, reach)

  spec sine = reach / radius
  claim (reach * sine / (1.0 + (1.0 - sine * sine).sqrt()) - depth(1.0 / radius, reach)).abs()
    <= 1e-8

  if radius.abs() <= 1e30 {
    product = 1.0 / radius * reach
    prove sine.abs() <= 0.99991
    prove (sine - product).abs() <= 1e-15
    root = (1.0 - sine * sine).sqrt()
    other = cosine(1.0 / radius, reach)
    prove 0.01 <= root <= 1.001
    prove 0.01 <= other <= 1.001
    prove (root * root - other * other).abs() <= 1e-14
    prove (root - other).abs() <= 1e-12
    prove (reach * sine - product * reach).abs() <= 1e-11
  } else {
    prove sine.abs() <= 1e-20
    prove (1.0 / radius).abs() <= 1e-20
    prove (reach * sine / (1.0 + (1.0 - sine * sine).sqrt())).abs() <= 1e-10
    prove depth(1.0 / radius, reach).abs() <= 1e-10
  }
}
