// The wish that's in the form, and the search for it.
import worker
import ../rules/address { Place }
import ../rules/offer { Findings, find_offers }
import ../rules/star { Star }
import ../rules/wish { Field, Problem, Wish }
import ../rules/wish_form { Form, read_form }
import ./desk
import ./logbook
import ./ship
import ./target

pub var form = Form()

// What was wrong with the form when it was last used.
pub var problem: Problem? = none

// The form's wish, from when it's sought until it's edited.
pub var sought: Wish? = none

// All that the offers depend on.
data Question { wish: Wish, seed: Text, ship: Star, named: Set<Place> }

live question: Question? = if @sought is some(wish)
    and ship.flight is none
    and not logbook.is_loading {
  Question { wish, seed: target.seed, ship: ship.star, named: Set.of(desk.named) }
} else {
  none
}

var answer: (Question, Findings)? = none

// An answer to any other question is never shown, not even for a frame.
pub live findings: Findings? = if @answer is some((asked, found)) and asked == @question {
  found
} else {
  none
}

// A search begins only while its page is open, but goes on if the desk turns to another.
task search {
  restart on @question

  @answer = none
  if desk.page == :wishes { desk.consider(none) }
  asked = @question else return
  await until desk.page == :wishes
  galaxy = target.galaxy
  found = await worker.run(() => find_offers(galaxy, asked.ship, asked.wish, asked.named))
    else find_offers(galaxy, asked.ship, asked.wish, asked.named)
  @answer = (asked, found)
}

pub fn fill_in(field: Field, text: Str) {
  @form[field] = text
  @sought = none
  @problem = none
}

// The form's wish. If there's none, the form says why.
pub fn checked() -> Wish? {
  @problem = none
  read_form(@form) catch problem {
    @problem = problem
    return none
  }
}

pub fn seek() { @sought = checked() }
