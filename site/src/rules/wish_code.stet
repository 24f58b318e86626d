// A wish in one line, such as "world:ocean,least_size:1.5", which a link holds with no escapes.
// People keep these, so the names in them mustn't change.
import ./wish { Field, Figure, Wish }
import ./wish_form { Form, form_of, is_blank, read_form }

pub fn write_code(wish: Wish) -> Text {
  form_of(wish).map((field, text) => "{name_of(field)}:{text}").join(",")
}

// It's none if any part is unknown, blank or repeated, since the rest would be another wish.
pub fn read_code(code: Str) -> Wish? {
  var form = Form()
  for part in code.split(',') {
    (name, some(text)) = part.cut(':') else return none
    field = try field_named(name)
    if form.has(field) or is_blank(text) { return none }
    form[field] = text
  }

  read_form(form) catch _ { return none }
}

fn name_of(field: Field) -> Text {
  match field {
    :star => "star"
    :world => "world"
    :rings => "rings"
    :sunsets => "sunsets"
    :least(figure) => "least_{figure.name}"
    :most(figure) => "most_{figure.name}"
  }
}

fn field_named(name: Str) -> Field? {
  var fields: List<Field> = [:star, :world, :rings, :sunsets]
  for figure in Figure.all { fields += [:least(figure), :most(figure)] }
  fields.first_where(field => name_of(field) == name)
}
