// Why `Block.is_crossed` never stops a ball that doesn't really touch the block.
part of court

// Along one axis, a path is level with the block from its entry until its exit. It touches the
// block at the later of its two entries, which the corners show to be before either exit.
pub proof fn crossing_is_real(block: Block, from: Point, to: Point) {
  require block.left <= block.right and block.bottom <= block.top

  claim if block.is_crossed(from, to) { touches(block, from, to) }

  if not block.is_crossed(from, to) { return }
  enter_x = entry(from.x, to.x, block.left, block.right)
  enter_y = entry(from.y, to.y, block.bottom, block.top)
  prove 0 <= enter_x.part <= enter_x.whole and enter_x.whole > 0
  prove 0 <= enter_y.part <= enter_y.whole and enter_y.whole > 0
  prove is_between(from.x, to.x, enter_x, block.left, block.right)
  prove is_between(from.y, to.y, enter_y, block.bottom, block.top)
  (dx, dy) = (to.x - from.x, to.y - from.y)
  (near_x, far_x) = if dx >= 0 {
    (block.left - from.x, block.right - from.x)
  } else {
    (from.x - block.right, from.x - block.left)
  }

  (near_y, far_y) = if dy >= 0 {
    (block.bottom - from.y, block.top - from.y)
  } else {
    (from.y - block.top, from.y - block.bottom)
  }

  // These put the four corners in order, which saves the prover a long search.
  mul_monotonic(near_x, far_x, dy.abs())
  mul_monotonic(near_y, far_y, dx.abs())
  prove near_x * dy.abs() <= far_y * dx.abs() by {
    cases dx >= 0
    cases dy >= 0
  }

  prove near_y * dx.abs() <= far_x * dy.abs() by {
    cases dx >= 0
    cases dy >= 0
  }

  if is_no_later(enter_y, enter_x) {
    prove is_no_later(enter_x, exit(from.y, to.y, block.bottom, block.top))
    is_level(from.y, to.y, enter_x, block.bottom, block.top)
    prove is_inside_at(block, from, to, enter_x)
  } else {
    prove is_no_later(enter_y, exit(from.x, to.x, block.left, block.right))
    is_level(from.x, to.x, enter_y, block.left, block.right)
    prove is_inside_at(block, from, to, enter_y)
  }
}

spec fn entry(start: Int, end: Int, low: Int, high: Int) -> Share {
  if start < low { return Share { part: low - start, whole: end - start } }
  if start > high { return Share { part: start - high, whole: start - end } }
  Share { part: 0, whole: 1 }
}

spec fn exit(start: Int, end: Int, low: Int, high: Int) -> Share {
  if end > start { return Share { part: high - start, whole: end - start } }
  if end < start { return Share { part: start - low, whole: start - end } }
  Share { part: 1, whole: 1 }
}

spec fn is_no_later(a: Share, b: Share) -> Bool { a.part * b.whole <= b.part * a.whole }

proof fn is_level(start: Int, end: Int, share: Share, low: Int, high: Int) {
  require low <= high and max(start, end) >= low and min(start, end) <= high
  require share.part >= 0 and share.whole > 0
  require is_no_later(entry(start, end, low, high), share)
  require is_no_later(share, exit(start, end, low, high))

  claim is_between(start, end, share, low, high)
}
