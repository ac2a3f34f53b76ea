// What the player's piece is standing on or clinging to.
import ./shape { Shape }
import ./solid { Area, Solid, area_around }
import ./vector { Vector }

// A blob feels a surface from this far beyond its core.
const feel = 5.0

// A blob of the player's piece against a surface. The normal points away from the surface.
pub data Contact { at: Vector, normal: Vector, is_slick: Bool }

pub fn contacts(shape: Shape, solids: [Solid]) -> List<Contact> {
  var found = List<Contact>()
  for blob, body in shape.bodies {
    if not shape.leads(blob) { continue }
    for solid in solids {
      if not solid.bounds.has(body.at, margin: body.radius + feel) { continue }
      clearance = solid.clearance(body.at)
      if clearance.distance < body.radius + feel {
        at = body.at - clearance.normal * clearance.distance
        found.push(Contact { at, normal: clearance.normal, is_slick: solid.is_slick })
      }
    }
  }

  found
}

pub fn Contact.is_floor(self) -> Bool { @normal.y < -0.7 }

// Dough holds on to a wall or a ceiling, unless it's being drawn away from it.
fn Contact.is_hold(self, heading: Vector) -> Bool {
  not @is_slick and not @is_floor() and heading.along(@normal) < 0.55
}

pub data Footing {
  is_standing: Bool = false,
  // The direction of the wall or ceiling that it's clinging to.
  hold: Vector? = none,
  // The smallest area that has all of its contacts in it, if it has any.
  span: Area? = none,
  // The spoon's bowl that it has been left to stand in, and is held by (bowl.stet).
  seat: Area? = none,
}

pub fn Footing.new(contacts: [Contact], heading: Vector, can_cling: Bool, seat: Area?) -> Footing {
  var inward = Vector {}
  for contact in contacts {
    if contact.is_hold(heading) { inward -= contact.normal }
  }

  // Dough that has a floor under it only takes hold to go up, or to get over something.
  is_standing = contacts.any(contact => contact.is_floor())
  has_reason = not is_standing or heading.y < -0.2 or heading.x * inward.unit().x > 0.2
  is_clinging = can_cling and has_reason and contacts.any(contact => contact.is_hold(heading))
  Footing {
    is_standing,
    hold: if is_clinging { inward.unit() } else { none },
    span: area_around(contacts.map(contact => contact.at)),
    seat: if is_standing and not is_clinging { seat } else { none },
  }
}
