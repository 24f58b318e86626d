// Chooses which stars the map shows. They're the brightest few thousand in view, and all are real.
import ../rules/galaxy { Galaxy, Light, Region }
import ../rules/square { Point, Square, sector_depth }
import ../rules/star { Star, numbered, stars_in }
import ./camera { Camera, Pixel }

// The map shows about this many stars, or fewer if the screen is small.
const most_shown = 3_500.0
const least_pixels_per_star = 220.0

// `faintest` is the least rarity that shows. Below 1, every star does.
pub data Starfield { lights: List<Light>, faintest: F64 }

type Frame { first: Point, last: Point }

pub fn Starfield.new(galaxy: Galaxy, camera: Camera) -> Starfield {
  // A star that's just off the screen still shines onto it.
  frame = Frame {
    first: camera.point_at(Pixel { x: -30.0, y: -30.0 }),
    last: camera.point_at(Pixel { x: camera.width + 30.0, y: camera.height + 30.0 }),
  }

  shown = min(most_shown, camera.width * camera.height / least_pixels_per_star)
  faintest = max(frame.estimate(galaxy, galaxy.whole()), 40.0) / shown
  var field = Starfield { lights: [], faintest }
  field.collect(galaxy, galaxy.whole(), frame)
  field
}

pub fn Starfield.star_near(
  self,
  galaxy: Galaxy,
  camera: Camera,
  pixel: Pixel,
  reach: F64,
) -> Star? {
  light = try @lights.min_by(light => camera.pixel_of(light.position).distance_to(pixel))
  if camera.pixel_of(light.position).distance_to(pixel) > reach { return none }
  identify(galaxy, light)
}

fn identify(galaxy: Galaxy, light: Light) -> Star? {
  sector = try Square.around(light.position, sector_depth)
  stars_in(galaxy.region(sector)).first_where(star => star.light == light)
}

fn Starfield.collect(edit self, galaxy: Galaxy, region: Region, frame: Frame) {
  if region.star_count == 0 or frame.share_of(region.square) == 0.0 { return }
  if region.square.is_sector() {
    for number in 1..=region.star_count {
      light = numbered(region, number).light
      if light.rarity < @faintest { break }
      @add(light, frame)
    }
  } else if F64(region.star_count) >= @faintest {
    for quarter in galaxy.quarters(region) { @collect(galaxy, quarter, frame) }
  } else {
    @add(region.beacon, frame)
  }
}

fn Starfield.add(edit self, light: Light, frame: Frame) {
  if light.rarity >= @faintest and frame.has(light.position) { @lights.push(light) }
}

// About how many of a region's stars are in the frame.
fn Frame.estimate(self, galaxy: Galaxy, region: Region) -> F64 {
  share = @share_of(region.square)
  is_small = region.square.is_sector() or region.square.side() * 4 < @last.x - @first.x
  if is_small or share == 0.0 or share == 1.0 { return share * F64(region.star_count) }
  galaxy.quarters(region).sum(quarter => @estimate(galaxy, quarter))
}

fn Frame.has(self, point: Point) -> Bool {
  @first.x <= point.x < @last.x and @first.y <= point.y < @last.y
}

fn Frame.share_of(self, square: Square) -> F64 {
  (west, north, side) = (square.west(), square.north(), square.side())
  across = max(min(west + side, @last.x) - max(west, @first.x), 0)
  down = max(min(north + side, @last.y) - max(north, @first.y), 0)
  F64(across) / F64(side) * (F64(down) / F64(side))
}
