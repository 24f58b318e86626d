// The stars that a search hasn't reached yet. Each sector is worked out when the search gets near.
import ./address { Address }
import ./galaxy { Galaxy }
import ./route { can_jump, jump_range }
import ./square { Point, Square, sector_depth }
import ./star { Star, addresses_lead_to_their_stars, stars_in }

type Offset = Int where -1 <= it <= 1

// The ways across and down to a cell and the eight that touch it.
const around: [(Offset, Offset); 9] = [
  (-1, -1), (-1, 0), (-1, 1), (0, -1), (0, 0), (0, 1), (1, -1), (1, 0), (1, 1),
]

pub type Chart {
  pub readonly galaxy: Galaxy,
  start: Address,
  // The unreached stars of the charted sectors, in cells that are one jump wide.
  cells: Map<Int, List<Star>> = Map(),
  charted_sectors: Set<Int> = Set(),
}
  claim every cell, stars in @cells {
    every star in stars { cell_of(star) == cell }
  }

pub spec fn copies(stars: [Star], star: Star) -> Int {
  stars.count(other => identical(other, star))
}

// How many more times a star can be taken, whether or not its sector has been charted.
pub spec fn Chart.left(self, star: Star) -> Int {
  claim result >= 0

  is_uncharted = not @charted_sectors.has(star.address.sector().number())
  filed(@cells, star) + Int(is_uncharted and star.is_in(@galaxy) and star.address != @start)
}

// How many times a star is listed in its cell.
spec fn filed(cells: Map<Int, List<Star>>, star: Star) -> Int {
  stars = cells.get(cell_of(star)) else return 0
  copies(stars, star)
}

pub fn Chart.new(galaxy: Galaxy, start: Address) -> Chart {
  claim identical(result.galaxy, galaxy)
  claim every star: Star {
    result.left(star) == Int(star.is_in(galaxy) and star.address != start)
  }

  Chart { galaxy, start }
}

// Removes all the stars that are one jump away, and returns them.
pub fn Chart.take_neighbors(edit self, from: Star) -> List<Star> {
  claim identical(@galaxy, old @galaxy)
  claim every star: Star { copies(result, star) + @left(star) == (old self).left(star) }
  claim every star: Star {
    if can_jump(from, star) { @left(star) == 0 }
  }

  claim every star in result { can_jump(from, star) }

  @chart_around(from)
  var neighbors = List<Star>()
  for done, (across, down) in around {
    invariant every way in around[..done] {
      every star: Star {
        if can_jump(from, star) and cell_of(star) == cell_beside(from, way.0, way.1) {
          filed(@cells, star) == 0
        }
      }
    }

    neighbors.append(@take_from_cell(cell_beside(from, across, down), from))
  }

  prove every star: Star {
    if can_jump(from, star) { filed(@cells, star) == 0 }
  } by {
    neighbors_are_in_the_cells_around(from, star)
  }

  neighbors
}

// Charts every sector that a jump from this star could end in.
fn Chart.chart_around(edit self, from: Star) {
  claim identical(@galaxy, old @galaxy)
  claim every star: Star { @left(star) == (old self).left(star) }
  claim every star: Star {
    if can_jump(from, star) { @charted_sectors.has(star.address.sector().number()) }
  }

  for done, (across, down) in around {
    invariant every way in around[..done] {
      if sector_beside(from, way.0, way.1) is some(sector) { @charted_sectors.has(sector.number()) }
    }

    if sector_beside(from, across, down) is some(sector) { @add_sector(sector) }
  }

  prove every star: Star {
    if can_jump(from, star) { @charted_sectors.has(star.address.sector().number()) }
  } by {
    neighbors_are_in_the_sectors_around(from, star)
  }
}

fn Chart.add_sector(edit self, sector: Square) {
  require sector.is_sector()
  claim identical(@galaxy, old @galaxy)
  claim every star: Star { @left(star) == (old self).left(star) }
  claim every number: Int {
    @charted_sectors.has(number) == (number == sector.number() or old @charted_sectors.has(number))
  }

  if @charted_sectors.has(sector.number()) { return }
  @charted_sectors.add(sector.number())
  stars = stars_in(@galaxy.region(sector))
  for done, star in stars {
    invariant every other: Star {
      filed(@cells, other)
        == filed(old @cells, other)
          + if other.address == @start { 0 } else { copies(stars[..done], other) }
    }

    if star.address == @start { continue }
    @cells.get_or_insert(cell_of(star), []).push(star)
  }

  prove every star: Star {
    copies(stars, star)
      == Int(star.is_in(@galaxy) and star.address.sector().number() == sector.number())
  } by {
    listed_once(@galaxy, sector, star)
  }
}

fn Chart.take_from_cell(edit self, number: Int, from: Star) -> List<Star> {
  claim identical(self, Chart { ..old self, cells: @cells })
  claim every star: Star {
    copies(result, star) + filed(@cells, star) == filed(old @cells, star)
  }

  claim every star: Star {
    if can_jump(from, star) and cell_of(star) == number { filed(@cells, star) == 0 }
  }

  claim every star in result { can_jump(from, star) }

  edit cell = @cells.get(number) else return []
  neighbors = cell.filter(star => can_jump(from, star))
  cell.retain(star => not can_jump(from, star))
  neighbors
}

// The sector of the point that's so many jumps across and down from a star.
fn sector_beside(star: Star, across: Offset, down: Offset) -> Square? {
  here = star.position()
  Square.around(
    Point { x: here.x + across * jump_range, y: here.y + down * jump_range },
    sector_depth,
  )
}

// The number of the cell that's so many across and down from a star's own.
fn cell_beside(star: Star, across: Offset, down: Offset) -> Int {
  here = star.position()
  (here.y.floor_div(jump_range) + down) * 32_768 + here.x.floor_div(jump_range) + across
}

fn cell_of(star: Star) -> Int { cell_beside(star, 0, 0) }

proof fn neighbors_are_in_the_cells_around(from: Star, to: Star) {
  require can_jump(from, to)
  claim any (across, down) in around { cell_beside(from, across, down) == cell_of(to) }

  east = to.position().x.floor_div(jump_range) - from.position().x.floor_div(jump_range)
  south = to.position().y.floor_div(jump_range) - from.position().y.floor_div(jump_range)
  a_jump_is_short_both_ways(from, to)
  prove -1 <= east <= 1 and -1 <= south <= 1
}

proof fn neighbors_are_in_the_sectors_around(from: Star, to: Star) {
  require can_jump(from, to)
  claim any (across, down) in around { sector_beside(from, across, down) == to.address.sector() }

  // A sector is wider than a jump, so a step of one jump can't pass right over it.
  a_jump_is_short_both_ways(from, to)
}

proof fn a_jump_is_short_both_ways(from: Star, to: Star) {
  require can_jump(from, to)
  claim -jump_range <= to.position().x - from.position().x <= jump_range
  claim -jump_range <= to.position().y - from.position().y <= jump_range
}

proof fn listed_once(galaxy: Galaxy, sector: Square, star: Star) {
  require sector.is_sector()
  claim copies(stars_in(galaxy.region(sector)), star)
    == Int(star.is_in(galaxy) and star.address.sector().number() == sector.number())

  addresses_lead_to_their_stars(galaxy, sector)
}
