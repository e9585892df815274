// The place where the rally is played, seen from the side.
//
// Lengths are whole micrometers, so that a shot can be replayed exactly. The net is at x = 0, the
// player is to its left and the partner to its right, and y is the height above the ground.
part proofs/crossing

pub const meter = 1_000_000
pub const cm = 10_000

// One of the two friends, or the half of the table that's nearer to them.
pub type Side = player | partner

pub table Side.other(self) -> Side {
  :player  => :partner
  :partner => :player
}

// Turns a distance from the net on this side into an x, or an x into such a distance.
pub fn Side.outward(self, length: Int) -> Int {
  if self is :player { -length } else { length }
}

pub data Point { x: Int, y: Int }

pub const table_end = 137 * cm
pub const table_top = 76 * cm
pub const net_top = table_top + 15 * cm

// The hall has a tall doorway at each end: to the lawn behind the player, and to the parking lot
// behind the partner.
pub const back_door = -13 * meter
pub const front_door = 11 * meter
pub const door_top = 285 * cm
pub const roof_height = 5 * meter
const wall_thickness = 30 * cm

pub type Obstacle = net | table_edge | rafter | wall | roof | ground

pub data Block { kind: Obstacle, left: Int, right: Int, bottom: Int, top: Int }

// A rafter runs across the hall, so a ball can pass over it or under it.
fn rafter(x: Int, bottom: Int) -> Block {
  Block { kind: :rafter, left: x - 20 * cm, right: x + 20 * cm, bottom, top: bottom + 35 * cm }
}

fn wall_above_door(left: Int) -> Block {
  Block { kind: :wall, left, right: left + wall_thickness, bottom: door_top, top: roof_height }
}

pub const net = Block { kind: :net, left: 0, right: 0, bottom: table_top, top: net_top }

// Everything else that stops a ball above the ground. The table's block ends just under its
// playing surface, which a ball bounces on.
pub const blocks: List<Block> = [
  Block {
    kind: :table_edge,
    left: -table_end,
    right: table_end,
    bottom: table_top - 6 * cm,
    top: table_top - 1,
  },
  rafter(-950 * cm, 270 * cm),
  rafter(-550 * cm, 235 * cm),
  rafter(450 * cm, 220 * cm),
  rafter(775 * cm, 250 * cm),
  wall_above_door(back_door - wall_thickness),
  wall_above_door(front_door),
  Block {
    kind: :roof,
    left: back_door - wall_thickness,
    right: front_door + wall_thickness,
    bottom: roof_height,
    top: roof_height + 30 * cm,
  },
]

pub fn is_outdoors(x: Int) -> Bool { x < back_door or x > front_door }

// Returns what stops a ball on this straight path, if anything does.
pub fn obstacle_on(from: Point, to: Point) -> Obstacle? {
  claim (result is none) == is_clear(from, to)
  claim if result is some(obstacle) { runs_into(obstacle, from, to) }

  proof crossing_is_real(net, from, to)
  if net.is_crossed(from, to) { return :net }
  for block in blocks {
    // As for the net, this is why a block that's reported was really touched.
    proof crossing_is_real(block, from, to)
    if block.is_crossed(from, to) { return block.kind }
  }

  if to.y <= 0 { :ground } else { none }
}

pub spec fn is_clear(from: Point, to: Point) -> Bool {
  every obstacle: Obstacle { not runs_into(obstacle, from, to) }
}

// The court as NOTES.md gives it. Don't build this from `blocks`, since it's here to notice one
// that's lost or moved.
spec fn runs_into(obstacle: Obstacle, from: Point, to: Point) -> Bool {
  match obstacle {
    :net => touches(in_cm(:net, 0, 0, 76, 91), from, to)
    :table_edge =>
      touches(Block { ..in_cm(:table_edge, -137, 137, 70, 76), top: 76 * cm - 1 }, from, to)
    :rafter => touches(in_cm(:rafter, -970, -930, 270, 305), from, to)
      or touches(in_cm(:rafter, -570, -530, 235, 270), from, to)
      or touches(in_cm(:rafter, 430, 470, 220, 255), from, to)
      or touches(in_cm(:rafter, 755, 795, 250, 285), from, to)
    :wall => touches(in_cm(:wall, -1330, -1300, 285, 500), from, to)
      or touches(in_cm(:wall, 1100, 1130, 285, 500), from, to)
    :roof => touches(in_cm(:roof, -1330, 1130, 500, 530), from, to)
    :ground => to.y <= 0
  }
}

spec fn in_cm(kind: Obstacle, left: i16, right: i16, bottom: i16, top: i16) -> Block {
  Block { kind, left: left * cm, right: right * cm, bottom: bottom * cm, top: top * cm }
}

// A fraction of the way along a path.
pub spec data Share { part: Int, whole: Int }

// Whether this share of the way from `start` to `end` is in low..=high. Both sides are multiplied
// by `whole`, so that nothing is rounded.
spec fn is_between(start: Int, end: Int, share: Share, low: Int, high: Int) -> Bool {
  low * share.whole <= start * share.whole + (end - start) * share.part <= high * share.whole
}

spec fn is_inside_at(block: Block, from: Point, to: Point, share: Share) -> Bool {
  0 <= share.part <= share.whole
    and share.whole > 0
    and is_between(from.x, to.x, share, block.left, block.right)
    and is_between(from.y, to.y, share, block.bottom, block.top)
}

// Whether some point of the straight path, its ends included, is in the block or on its edge.
pub spec fn touches(block: Block, from: Point, to: Point) -> Bool {
  any share: Share { is_inside_at(block, from, to, share) }
}

// Whether any part of the straight path touches the block. A fast ball moves further in one tick
// than a wall is thick, so it isn't enough to look at where it ends up.
pub fn Block.is_crossed(self, from: Point, to: Point) -> Bool {
  claim if touches(self, from, to) { result }

  if max(from.x, to.x) < @left or min(from.x, to.x) > @right { return false }
  if max(from.y, to.y) < @bottom or min(from.y, to.y) > @top { return false }

  // It misses only if all four corners are on one side of the path.
  turns = [
    turn(from, to, @left, @bottom),
    turn(from, to, @left, @top),
    turn(from, to, @right, @bottom),
    turn(from, to, @right, @top),
  ]

  not (turns.all(amount => amount > 0) or turns.all(amount => amount < 0))
}

// This is positive if (x, y) is to the left of the path, and negative if it's to the right.
fn turn(from: Point, to: Point, x: Int, y: Int) -> Int {
  (to.x - from.x) * (y - from.y) - (to.y - from.y) * (x - from.x)
}
