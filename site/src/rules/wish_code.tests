import ./climate { WorldKind }
import ./star { StarKind }
import ./wish { Condition }

test "the names in a code stay as they are" {
  code = "star:yellow_sun,world:ocean,rings:yes,sunsets:no,least_size:0.5,most_temperature:-5"
  wish = Wish.of([
    :star(:yellow_sun), :world(:ocean), :rings(true), :sunsets(false), :least(:size, 0.5),
    :most(:temperature, -5.0),
  ])
  expect read_code(code) == wish and write_code(wish) == code
  expect Figure.all.map(figure => figure.name).join(" ") == "size temperature moons ice sea cloud"
  expect StarKind.all.map(kind => kind.name).join(" ")
    == "pulsar white_dwarf red_dwarf orange_dwarf yellow_sun white_star red_giant blue_giant"
  expect WorldKind.all.map(kind => kind.name).join(" ")
    == "lava rock greenhouse desert temperate ocean tundra frozen hot_giant gas_giant ice_giant"
}

test "any wish that the form can give reads back from its code, and from its form" (
  conditions: List<Condition>,
) {
  // A form has one condition in each field, and takes no NaN or infinity.
  var typed = Map<Text, Condition>()
  for condition in conditions {
    match condition {
      :star(_) => typed["star"] = condition
      :world(_) => typed["world"] = condition
      :rings(_) => typed["rings"] = condition
      :sunsets(_) => typed["sunsets"] = condition
      :least(figure, bound) => if bound.is_finite() { typed["≥ {figure.name}"] = condition }
      :most(figure, bound) => if bound.is_finite() { typed["≤ {figure.name}"] = condition }
    }
  }

  wish = Wish.of(typed.values()) catch _ { return }
  expect read_code(write_code(wish)) == wish and read_form(form_of(wish)) == wish
  expect write_code(wish).chars
    .all(char => char is 'a'..='z' | '0'..='9' | '_' | ':' | ',' | '.' | '-')
}

test "a code with any part that can't be read is no wish at all" {
  bad = each(
    "",
    "star",
    "star:",
    "star:green_sun",
    "world:Ocean",
    "sunsets:maybe",
    "ringz:yes",
    "rings:no",
    "least_mass:1",
    "least_moons:many",
    "least_moons: ",
    "most_size:1,200",
    "least_sea:2,most_sea:1",
  )
  expect read_code("rings:yes") is not none and read_code("rings:yes,{bad}") is none
  expect read_code("") is none
}
