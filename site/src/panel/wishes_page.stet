import icons { Icon }
import ../rules/climate { WorldKind }
import ../rules/star { StarKind }
import ../rules/wish { Field, Figure, Problem }
import ../state/saved_wishes
import ../state/ship
import ../state/wishes
import ./offers { OfferTile, Offers }
import ./sharing { copy_wish_link }
import ./wish_list { WishList }

pub view WishesPage() {
  // Wishing changes no logbook entry, and only Chase moves the ship.
  claim never uses Storage except [saved_wishes.save, saved_wishes.remove, ship.fly]
  claim never uses ship.fly except [OfferTile]

  <hgroup>
    <p class="eyebrow">"Sought from {ship.star.name()}"</p>
    <h2>"Wish for a world"</h2>
  </hgroup>
  if wishes.is_link_unreadable {
    <p class="alert warning" role="alert">"This page can't read the wish in that link."</p>
  }
  <form on.submit={wishes.seek()}>
    <div class="fields">
      <Choice label="Star" field={:star}>
        for kind in StarKind.all { <option value={kind.name}>{kind.label}</option> }
      </Choice>
      <Choice label="World" field={:world}>
        for kind in WorldKind.all { <option value={kind.name}>{kind.label}</option> }
      </Choice>
      <Choice label="Rings" field={:rings}>
        <option value="yes">"With rings"</option>
        <option value="no">"No rings"</option>
      </Choice>
      <Choice label="Sunsets" field={:sunsets}>
        <option value="yes">"With sunsets"</option>
        <option value="no">"No sunsets"</option>
      </Choice>
      for figure in Figure.all {
        <div class="bounds">
          <span>
            if figure.unit == "" { {figure.label} } else { "{figure.label}, {figure.unit}" }
          </span>
          <Bound field={:least(figure)} hint="least"/>
          <Bound field={:most(figure)} hint="most"/>
        </div>
      }
    </div>
    if wishes.problem is some(problem) {
      <p class="alert warning" role="alert">{explain(problem)}</p>
    }
    <div class="row">
      <button class="primary">"Seek"</button>
      <button
        type="button"
        on.click={if wishes.checked() is some(wish) { await copy_wish_link(wish) }}
      >
        <Icon name={icons.link}/>
        "Copy link"
      </button>
    </div>
  </form>
  if wishes.sought is not none { <Offers/> }
  <WishList/>
}

view Choice(label: Str, field: Field, children: view()) {
  <label>
    <span>{label}</span>
    <select aria-label={label} value={text_in(field)} on.change={wishes.fill_in(field, value)}>
      <option value="">"Any"</option>
      children()
    </select>
  </label>
}

// It isn't a number field, which would turn away "−" and hide what's wrong with other text.
view Bound(field: Field, hint: Str) {
  <input
    aria-label={label_of(field)}
    aria-invalid={if is_to_blame(field) { "true" }}
    placeholder={hint}
    autocomplete="off"
    value={text_in(field)}
    on.input={wishes.fill_in(field, value)}
  />
}

fn text_in(field: Field) -> Text { wishes.form.get(field) else "" }

fn is_to_blame(field: Field) -> Bool {
  match wishes.problem {
    some(:unreadable(wrong)) => field == wrong
    some(:backward(figure)) => field == :least(figure) or field == :most(figure)
    else => false
  }
}

fn label_of(field: Field) -> Text {
  match field {
    :least(figure) => "Least {figure.name}"
    :most(figure) => "Most {figure.name}"
    else => "That choice"
  }
}

fn explain(problem: Problem) -> Text {
  match problem {
    :empty => "A wish needs at least one condition."
    :unreadable(field) => "{label_of(field)} has to be a number, and “{text_in(field)}” isn't one."
    :backward(figure) => "For {figure.name}, the least is above the most."
  }
}
