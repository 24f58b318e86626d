// A wish describes a world in the terms of its card.
import ./climate { WorldKind }
import ./planet { Planet }
import ./star { StarKind }

pub table Figure | label: Str    | unit: Str {
  size           | "Size"        | "× Earth"
  temperature    | "Temperature" | "°C"
  moons          | "Moons"       | ""
  ice            | "Ice"         | "%"
  sea            | "Sea"         | "%"
  cloud          | "Cloud"       | "%"
}

// The figure as a planet's card shows it, if it does.
fn Figure.of(self, planet: Planet) -> F64? {
  surface = planet.climate.surface
  match self {
    :size => planet.shown_size().to_float()
    :temperature => F64(planet.climate.celsius())
    :moons => F64(planet.moons)
    :ice => F64((try surface).ice)
    :sea => F64((try surface).sea)
    :cloud => if surface is none { none } else { F64(planet.climate.cloud) }
  }
}

pub type Condition =
  | star(StarKind)
  | world(WorldKind)
  | rings(Bool)
  | sunsets(Bool)
  | least(Figure, F64)
  | most(Figure, F64)

pub fn Condition.is_met_by(self, sun: StarKind, planet: Planet) -> Bool {
  // A giant's card has no ice, sea or cloud.
  claim if self is :least(figure, _) | :most(figure, _) and figure is :ice | :sea | :cloud {
    not result or planet.climate.surface is not none
  }

  match self {
    :star(kind) => sun == kind
    :world(kind) => planet.kind() == kind
    :rings(has_rings) => planet.has_rings == has_rings
    :sunsets(has_sunsets) => planet.is_locked != has_sunsets
    :least(figure, least) => figure.of(planet) is some(shown) and shown >= least
    :most(figure, most) => figure.of(planet) is some(shown) and shown <= most
  }
}

pub type Wish { pub readonly conditions: List<Condition> }
  claim @conditions.size > 0
  claim every figure: Figure { not is_backward(@conditions, figure) }

pub type Problem = empty | unreadable(Field) | backward(Figure)

// One of the things that a wish may have a condition on.
pub type Field = star | world | rings | sunsets | least(Figure) | most(Figure)

pub fn Wish.of(conditions: [Condition]) -> Wish fails Problem {
  claim if succeeds { identical(result.conditions[..], conditions) }
  claim fails == (conditions.is_empty() or any figure: Figure { is_backward(conditions, figure) })

  if conditions.is_empty() { fail Problem.empty }
  if Figure.all.first_where(figure => is_backward(conditions, figure)) is some(figure) {
    fail Problem.backward(figure)
  }

  Wish { conditions }
}

// Whether a least is above its most.
fn is_backward(conditions: [Condition], figure: Figure) -> Bool {
  conditions.any(low => {
    low is :least(a, least)
      and a == figure
      and conditions.any(high => high is :most(b, most) and b == figure and least > most)
  })
}

pub fn Wish.is_met_by(self, sun: StarKind, planet: Planet) -> Bool {
  claim result == every condition in @conditions { condition.is_met_by(sun, planet) }

  @conditions.all(condition => condition.is_met_by(sun, planet))
}
