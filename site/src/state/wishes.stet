// The wish that's in the form, and the search for it.
import worker
import ../rules/address { Address, Place }
import ../rules/galaxy { Galaxy }
import ../rules/offer { Findings, find_offers }
import ../rules/star { star_at }
import ../rules/wish { Field, Problem, Wish }
import ../rules/wish_code { read_code }
import ../rules/wish_form { Form, form_of, read_form }
import ./desk
import ./logbook
import ./ship
import ./target

pub var form = Form()

// What was wrong with the form when it was last used.
pub var problem: Problem? = none

// The form's wish, from when it's sought until it's edited.
pub var sought: Wish? = none

// All that the offers depend on.
data Question { wish: Wish, seed: Text, ship: Address, named: Set<Place> }

live question: Question? = if @sought is some(wish)
    and ship.flight is none
    and logbook.reading != :under_way {
  Question { wish, seed: target.seed, ship: ship.star.address, named: Set.of(logbook.named_places) }
} else {
  none
}

var answer: (Question, Findings)? = none

// An answer to any other question is never shown, not even for a frame.
pub live findings: Findings? = if @answer is some((asked, found)) and asked == @question {
  found
} else {
  none
}

// A search begins only while its page is open, but goes on if the desk turns to another.
task search {
  restart on @question

  claim never uses Storage

  @answer = none
  if desk.page == :wishes { desk.consider(none) }
  asked = @question else return
  await until desk.page == :wishes
  galaxy = target.galaxy
  found = await worker.run(() => asked.answer_in(galaxy)) else asked.answer_in(galaxy)
  @answer = (asked, found)
}

fn Question.answer_in(self, galaxy: Galaxy) -> Findings {
  start = star_at(galaxy, @ship) else panic("the ship is always at a star")
  find_offers(galaxy, start, @wish, @named)
}

task follow_link {
  restart on target.seed, target.wish_code

  claim never uses Storage

  code = target.wish_code else return
  load(read_code(code))
  desk.turn_to(:wishes)
}

pub live is_link_unreadable = target.wish_code is some(code) and read_code(code) is none

// Puts a wish in the form and seeks it, or else empties the form.
fn load(take wish: Wish?) {
  @form = wish.map(form_of) else Form()
  @sought = wish
  @problem = none
}

pub fn open(wish: Wish) {
  load(wish)
  target.drop_wish()
}

pub fn fill_in(field: Field, text: Str) {
  @form[field] = text
  @sought = none
  @problem = none
  target.drop_wish()
}

// The form's wish. If there's none, the form says why.
pub fn checked() -> Wish? {
  @problem = none
  read_form(@form) catch problem {
    @problem = problem
    return none
  }
}

pub fn seek() { @sought = checked() }
