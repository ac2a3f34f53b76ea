// A spoon is a lever. Enough dough in its bowl pulls a string, which lifts a gate farther on.
// Beyond the gate hangs a ring, which latches it open, so that the dough in the bowl can be
// fetched.
import ./day { Day }
import ./dough { Dough }
import ./flow { tick }
import ./kitchen { counter_top }
import ./shape { Shape }
import ./solid { Area, Solid, area }
import ./vector { Vector, xy }

pub const bowl_radius = 62.0
const gate_travel = 140.0
const ring_reach = 26.0

// Shares of their full travel in a second.
const dip_speed = 4.0
const lift_speed = 1.6
const drop_speed = 3.0

pub data Spoon {
  // The point on the counter or the shelf that's under the middle of the bowl.
  base: Vector,
  needs: u8,
  gate_x: F64,
  ring: Vector,
  // How many blobs are in the bowl.
  load: Int = 0,
  // How far the bowl is pressed down and the gate is lifted, from 0 to 1.
  dip: F64 = 0.0,
  lift: F64 = 0.0,
  is_latched: Bool = false,
}

pub fn spoons(day: Day) -> List<Spoon> {
  claim result.size == 2
  claim (result[0].needs, result[1].needs) == if day == :tuesday { (18, 28) } else { (12, 20) }

  (first, second) = day.spoons_need
  [
    Spoon { base: xy(1690.0, counter_top), needs: first, gate_x: 1960.0, ring: xy(2035.0, 592.0) },
    Spoon { base: xy(3190.0, 480.0), needs: second, gate_x: 3700.0, ring: xy(3768.0, 592.0) },
  ]
}

// The spoon whose bowl the middle of the player's piece is in.
pub fn spoon_under(dough: Dough, spoons: [Spoon]) -> Spoon? {
  center = dough.lead().center
  spoons.first_where(spoon => spoon.holds(center))
}

pub fn Spoon.is_down(self) -> Bool { @load >= @needs }

pub fn Spoon.is_open(self) -> Bool { @is_down() or @is_latched }

pub fn Spoon.holds(self, at: Vector) -> Bool {
  (at.x - @base.x).abs() < bowl_radius + 12.0 and @base.y - 110.0 < at.y < @base.y
}

pub fn Spoon.bowl(self) -> Area {
  area(@base.x - bowl_radius, @base.y - 26.0 + 14.0 * @dip, @base.x + bowl_radius, @base.y + 16.0)
}

pub fn Spoon.gate(self) -> Area {
  raised = @lift * gate_travel
  area(@gate_x - 13.0, counter_top - 190.0 - raised, @gate_x + 13.0, counter_top + 2.0 - raised)
}

pub fn Spoon.solids(self) -> List<Solid> {
  [Solid { bounds: @bowl(), corner: 14.0, is_bowl: true }, Solid { bounds: @gate(), corner: 3.0 }]
}

pub fn Spoon.weigh(edit self, shape: Shape) {
  claim @load == shape.bodies.count(body => @holds(body.at))
  claim identical(self, Spoon {
    ..old self,
    load: @load,
    dip: @dip,
    lift: @lift,
    is_latched: @is_latched,
  })

  // Only the player's piece can pull the ring, and nothing undoes that.
  claim @is_latched
    == (old @is_latched
      or any i, body in shape.bodies { shape.leads(i) and body.at.distance_to(@ring) < ring_reach })

  // A gate never rises for less dough than its tag asks for.
  claim if @lift > old @lift and old @lift >= 0.0 { @load >= @needs or @is_latched }

  // And it always does rise for that much, until it's all the way up.
  claim if (@load >= @needs or @is_latched) and 0.0 <= old @lift < 1.0 { @lift > old @lift }

  // Otherwise it drops, unless there's dough in the way.
  claim if @load < @needs and not @is_latched and 0.0 < old @lift <= 1.0 {
    @lift < old @lift or @is_resting_on_dough(shape)
  }

  @load = shape.bodies.count(body => @holds(body.at))
  if shape.members(shape.lead).any(i => shape.bodies[i].at.distance_to(@ring) < ring_reach) {
    @is_latched = true
  }

  @dip = (@dip + tick * if @is_down() { dip_speed } else { -dip_speed }).clamp(0.0, 1.0)
  if @is_open() {
    @lift = min(@lift + tick * lift_speed, 1.0)
  } else if not @is_resting_on_dough(shape) {
    @lift = max(@lift - tick * drop_speed, 0.0)
  }
}

// A falling gate stops on any dough that's under it, instead of pressing it into the counter.
fn Spoon.is_resting_on_dough(self, shape: Shape) -> Bool {
  gate = @gate()
  beneath = area(gate.left, gate.bottom, gate.right, gate.bottom + 16.0)
  shape.bodies.any(body => beneath.has(body.at))
}
