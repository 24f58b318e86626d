// A region's count is dealt out before any of its stars is placed. This proves that it's the same
// as you'd get by going through all of the galaxy's stars, and counting those in the region.
part of star

// Goes through every sector of `searched`, and counts the stars whose positions are in `square`.
spec fn headcount(galaxy: Galaxy, searched: Square, square: Square) -> Int {
  decreases sector_depth - searched.depth

  if searched.is_sector() {
    return stars_in(galaxy.region(searched)).count(star => square.has(star.position()))
  }

  headcount(galaxy, searched.quarter(0), square)
    + headcount(galaxy, searched.quarter(1), square)
    + headcount(galaxy, searched.quarter(2), square)
    + headcount(galaxy, searched.quarter(3), square)
}

pub proof fn a_count_is_the_stars_in_its_square(galaxy: Galaxy, square: Square) {
  claim galaxy.region(square).star_count == headcount(galaxy, whole_galaxy, square)

  all_are_counted(galaxy, square, square)
  none_are_elsewhere(galaxy, square, square)
}

spec fn is_within(inner: Square, outer: Square) -> Bool {
  outer.west() <= inner.west()
    and inner.west() + inner.side() <= outer.west() + outer.side()
    and outer.north() <= inner.north()
    and inner.north() + inner.side() <= outer.north() + outer.side()
}

spec fn are_apart(a: Square, b: Square) -> Bool {
  a.west() + a.side() <= b.west()
    or b.west() + b.side() <= a.west()
    or a.north() + a.side() <= b.north()
    or b.north() + b.side() <= a.north()
}

proof fn quarter_is_within(square: Square, corner: Corner) {
  require not square.is_sector()
  claim is_within(square.quarter(corner), square)
  claim every other in 0..4 {
    other == corner or are_apart(square.quarter(other), square.quarter(corner))
  }
}

proof fn all_are_counted(galaxy: Galaxy, searched: Square, square: Square) {
  require is_within(searched, square)
  claim headcount(galaxy, searched, square) == galaxy.region(searched).star_count
  decreases sector_depth - searched.depth

  if not searched.is_sector() {
    counts_add_up(galaxy, searched, 1)
    prove every corner in 0..4 {
      headcount(galaxy, searched.quarter(corner), square)
        == galaxy.region(searched.quarter(corner)).star_count
    } by {
      quarter_is_within(searched, corner)
      all_are_counted(galaxy, searched.quarter(corner), square)
    }
  }
}

proof fn none_are_counted(galaxy: Galaxy, searched: Square, square: Square) {
  require are_apart(searched, square)
  claim headcount(galaxy, searched, square) == 0
  decreases sector_depth - searched.depth

  if not searched.is_sector() {
    prove every corner in 0..4 { headcount(galaxy, searched.quarter(corner), square) == 0 } by {
      none_are_counted(galaxy, searched.quarter(corner), square)
    }
  }
}

// Climbs to the whole galaxy. At each level, the other three quarters add nothing.
proof fn none_are_elsewhere(galaxy: Galaxy, searched: Square, square: Square) {
  require is_within(square, searched)
  claim headcount(galaxy, whole_galaxy, square) == headcount(galaxy, searched, square)
  decreases searched.depth

  if searched.depth > 0 {
    parent = searched.parent()
    prove parent.quarter(searched.corner()) == searched
    quarter_is_within(parent, searched.corner())
    prove every corner in 0..4 {
      if corner != searched.corner() { headcount(galaxy, parent.quarter(corner), square) == 0 }
    } by {
      none_are_counted(galaxy, parent.quarter(corner), square)
    }

    none_are_elsewhere(galaxy, parent, square)
  }
}
