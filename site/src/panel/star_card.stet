import icons { Icon }
import ../rules/address { Place }
import ../rules/planet { Planet }
import ../rules/rounding { rounded }
import ../rules/star { Star }
import ../state/choosing
import ../state/logbook
import ../state/telescope
import ./facts { Fact }
import ./helm { Helm }
import ./portrait { Portrait }
import ./sharing { ShareButton }
import ./wording { counted, temperature }

pub view StarCard(star: Star, planets: [Planet]) {
  live nature = star.nature()
  live place = Place { star: star.address }

  fn leave() {
    telescope.look_around(star)
    choosing.pick(none)
  }

  <div class="title">
    <hgroup>
      <p class="eyebrow">"{@nature.kind.label} · {counted(planets.size, "planet")}"</p>
      <h2>{star.name()}</h2>
    </hgroup>
    <ShareButton place={@place}/>
    <button
      class="ghost icon"
      aria-label="Back to the region"
      data-tip="Back to the region"
      on.click={leave()}
    >
      <Icon name={icons.x}/>
    </button>
  </div>
  <Helm star={star} goal={@place}/>
  <dl class="facts">
    <Fact label="Light" text="{rounded(@nature.luminosity)} × Sun"/>
    <Fact label="Mass" text="{rounded(@nature.mass)} × Sun"/>
    <Fact label="Surface" text="{rounded(@nature.kelvin)} K"/>
  </dl>
  if planets.is_empty() {
    <p class="muted">"Nothing circles this star. It's a very quiet one."</p>
  }
  <div class="tiles">
    for planet in planets key planet.key {
      <button class="plain tile" on.click={telescope.visit(planet.place)}>
        <Portrait planet={planet}/>
        <span class="lines">
          <strong>{logbook.name_of(planet.place) else planet.place.text()}</strong>
          <small>"{planet.kind().label} · {temperature(planet.climate.celsius())}"</small>
        </span>
      </button>
    }
  </div>
}
