test "a bound may have decimals or a minus sign, and may be written as a card writes it" {
  expect ["10", " 0.65\u{a0}", ".5", "-5", "−10.25", "1,200", "−1,200.5"].filter_map(read_number)
    == [10.0, 0.65, 0.5, -5.0, -10.25, 1_200.0, -1_200.5]
  for text in [
    "many", "-", ".", "--5", "1.2.3", "1 2", "1,5", "0,500", "1.2,5", "NaN", "Infinity",
  ] {
    expect read_number(text) is none
  }
}

fn form_with(fields: [(Field, Str)]) -> Form {
  Map.of(fields, ((field, text)) => (field, "{text}"))
}

test "each field that's filled in is a condition" {
  form = form_with([
    (:star, "yellow_sun"), (:world, "ocean"), (:rings, "yes"), (:sunsets, "no"),
    (:least(:size), "1"), (:most(:size), "1.0"), (:least(:sea), " "), (:most(:moons), "-1"),
  ])
  expect read_form(form).conditions == [
    :star(:yellow_sun), :world(:ocean), :rings(true), :sunsets(false), :least(:size, 1.0),
    :most(:size, 1.0), :most(:moons, -1.0),
  ]
}

test "an empty wish, a bound that's no number and a least above its most are refused" {
  expect read_form(Map()) fails Problem.empty
  expect read_form(form_with([(:star, ""), (:least(:ice), "\u{3000}")])) fails Problem.empty
  expect read_form(form_with([(:rings, "yes"), (:least(:moons), "many")])) fails Problem.unreadable(
    :least(:moons)
  )
  expect read_form(form_with([
    (:most(:temperature), "10"), (:least(:temperature), "25"),
  ])) fails Problem.backward(:temperature)
  expect read_form(form_with([(:most(:ice), "10"), (:least(:sea), "25")])) succeeds
}
