// What one tooth does in one step. It chooses values and never skips work, so it runs in SIMD
// lanes.
import ./mechanics { Contact }

pub data Bite {
  chip: F32,     // its thickness
  surface: F32,  // what the tooth leaves for the next one
  force_x: F32,  // the force on the whole cutter, with this tooth's added
  force_y: F32,
}

// `reach` is how far vibration has pushed the tooth outward, and `surface` is how far the metal has
// been cut back beyond where a rigid cutter would have left it. The forces are the other teeth's.
pub inline fn bite(contact: Contact, reach: F32, surface: F32, force_x: F32, force_y: F32) -> Bite {
  spec overlap = contact.sine + (reach - surface)
  spec is_finite = force_x.is_finite() and force_y.is_finite()

  // A tooth that has left the metal cuts nothing and exerts no force.
  claim if overlap <= 0.0 { result.chip == 0.0 }
  claim if overlap <= 0.0 and is_finite { result.force_x == force_x and result.force_y == force_y }

  // The chip that it missed is left for the next tooth.
  claim if overlap <= 0.0 { identical(result.surface, surface - contact.sine) }

  // One that's in the metal cuts all that's in its way, and none ever puts metal back.
  claim if overlap > 0.0 { result.chip == overlap and identical(result.surface, reach) }
  claim result.chip >= 0.0

  thickness = contact.sine + (reach - surface)
  chip = if thickness > 0.0 { thickness } else { F32(0) }
  Bite {
    chip,
    surface: if thickness > 0.0 { reach } else { surface - contact.sine },
    force_x: chip.mul_add(contact.force_x, force_x),
    force_y: chip.mul_add(contact.force_y, force_y),
  }
}

// After a miss, the next tooth cuts two chips' worth, apart from rounding. No metal goes missing.
pub proof fn next_tooth_cuts_missed_chip(contact: Contact, surface: F32, first: F32, second: F32) {
  require 0.0 <= contact.sine <= 1.0, surface.abs() <= 10.0, second.abs() <= 10.0
  require contact.sine + (first - surface) <= 0.0

  spec left = bite(contact, first, surface, 0.0, 0.0).surface
  spec both = 2.0 * F64(contact.sine) + F64(second) - F64(surface)
  claim (F64(bite(contact, second, left, 0.0, 0.0).chip) - max(both, 0.0)).abs() <= 1e-5
}
