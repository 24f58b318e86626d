// A wish as it's typed, with some text for each field.
import unicode
import ./climate { WorldKind }
import ./star { StarKind }
import ./wish { Condition, Field, Figure, Problem, Wish }

pub type Form = Map<Field, Text>

// A field that's blank sets no condition.
pub fn read_form(form: Form) -> Wish fails Problem {
  // The wish has each condition that was typed, and no other.
  claim if succeeds {
    every field, text in form {
      is_blank(text) or any condition in result.conditions {
        identical(read_condition(field, text), some(condition))
      }
    }
  }

  claim if succeeds {
    every condition in result.conditions {
      any field, text in form { identical(read_condition(field, text), some(condition)) }
    }
  }

  var conditions = List<Condition>()
  for field, text in form {
    if is_blank(text) { continue }
    conditions.push(read_condition(field, text) else fail Problem.unreadable(field))
  }

  Wish.of(conditions)
}

pub fn is_blank(text: Str) -> Bool { unicode.trim(text) == "" }

fn read_condition(field: Field, text: Str) -> Condition? {
  match field {
    :star => :star(try StarKind.from_name(text))
    :world => :world(try WorldKind.from_name(text))
    :rings => :rings(try read_answer(text))
    :sunsets => :sunsets(try read_answer(text))
    :least(figure) => :least(figure, try read_number(text))
    :most(figure) => :most(figure, try read_number(text))
  }
}

table read_answer(text: Str) -> Bool? {
  "yes" => true
  "no"  => false
  else  => none
}

// A number may be written as a card writes it, with a true minus sign and commas between thousands.
fn read_number(typed: Str) -> F64? {
  text = unicode.trim(typed).replace("−", "-")
  (whole, decimals) = text.cut('.')
  digits = whole.replace(",", "")
  if digits != whole and digits.to_int()?.with_commas() != whole { return none }
  if decimals is some(rest) { "{digits}.{rest}".to_float() } else { digits.to_float() }
}

// The form that gives this wish.
pub fn form_of(wish: Wish) -> Form { Map.of(wish.conditions, write_condition) }

fn write_condition(condition: Condition) -> (Field, Text) {
  match condition {
    :star(kind) => (:star, kind.name)
    :world(kind) => (:world, kind.name)
    :rings(has_rings) => (:rings, if has_rings { "yes" } else { "no" })
    :sunsets(has_sunsets) => (:sunsets, if has_sunsets { "yes" } else { "no" })
    :least(figure, least) => (:least(figure), least.without_exponent())
    :most(figure, most) => (:most(figure), most.without_exponent())
  }
}
