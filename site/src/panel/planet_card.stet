import icons { Icon }
import ../rules/address { Place }
import ../rules/planet { Planet }
import ../rules/rounding { rounded }
import ../rules/star { Star }
import ../rules/wonder { wonders_of }
import ../state/logbook
import ../state/saved_wishes
import ../state/ship
import ../state/target
import ../state/telescope
import ./facts { Fact }
import ./helm { Helm }
import ./naming { Naming }
import ./sharing { ShareButton }
import ./wording { length_of_time, temperature }

pub view PlanetCard(star: Star, planet: Planet) {
  <div class="title">
    <hgroup>
      <p class="eyebrow">{planet.kind().label}</p>
      if logbook.entry_for(planet.place) is some(entry) {
        <h2>{entry.shown_name()}</h2>
        <p class="muted">{planet.place.text()}</p>
      } else {
        <h2>{planet.place.text()}</h2>
      }
      if target.senders_name is some(name) { <p class="muted">"The sender calls it “{name}”."</p> }
    </hgroup>
    <ShareButton place={planet.place}/>
    <button
      class="ghost icon"
      aria-label="Back to the system"
      data-tip="Back to the system"
      on.click={telescope.visit(Place { star: star.address })}
    >
      <Icon name={icons.x}/>
    </button>
  </div>
  for wonder in wonders_of(star.nature().kind, planet) {
    <p class="wonder"><strong>"{wonder.title}. "</strong>{wonder.hearsay}</p>
  }
  <Helm star={star} goal={planet.place}/>
  <Naming planet={planet} is_ship_here={ship.is_at(star)}/>
  <WishesMet star={star} planet={planet}/>
  <p>{explain(planet)}</p>
  if planet.climate.surface is some(ground) {
    <dl class="shares">
      <Share label="Ice" percent={ground.ice} color="#cfe6f5"/>
      <Share label="Sea" percent={ground.sea} color="#3f8fe0"/>
      <Share label="Land" percent={ground.land} color="#c09a62"/>
      <Share label="Cloud" percent={planet.climate.cloud} color="#9aa1bc"/>
    </dl>
  }
  <Figures planet={planet}/>
}

view WishesMet(star: Star, planet: Planet) {
  live met = saved_wishes.all.filter(saved => saved.wish.is_met_by(star.nature().kind, planet))

  if not @met.is_empty() {
    <div>
      <h3 class="eyebrow">"Your wishes that it meets"</h3>
      <ul class="granted">
        for saved in @met { <li>{saved.title}</li> }
      </ul>
    </div>
  }
}

view Share(label: Str, percent: Int, color: Literal) {
  <dt>{label}</dt>
  <dd>
    <span class="track"><span style.width="{percent}%" style.background-color={color}></span></span>
    "{percent}%"
  </dd>
}

view Figures(planet: Planet) {
  live starlight = F64(planet.climate.starlight) / 1_000.0
  live air = match planet.climate.surface?.pressure {
    none => "Bottomless"
    some(0) => "None"
    some(pressure) => "{rounded(F64(pressure) / 100.0)} × Earth"
  }

  <dl class="facts">
    <Fact
      label="Starlight"
      text={if @starlight == 0.0 { "A glimmer" } else { "{rounded(@starlight)} × Earth" }}
    />
    <Fact label="Distance" text="{rounded(F64(planet.distance) / 1_000.0)} AU"/>
    <Fact label="Size" text="{planet.shown_size()} × Earth"/>
    <Fact label="Temperature" text={temperature(planet.climate.celsius())}/>
    <Fact label="Air" text={@air}/>
    <Fact label="Year" text={length_of_time(planet.year_days)}/>
    <Fact label="Moons" text="{planet.moons}"/>
    <Fact label="Rings" text={if planet.has_rings { "Yes" } else { "No" }}/>
    <Fact label="Sunsets" text={if planet.is_locked { "Never" } else { "Daily" }}/>
  </dl>
}

// Says how the planet came to be as it is.
fn explain(planet: Planet) -> Str {
  degrees = planet.climate.celsius()
  has_scalding_sea = planet.ground().sea > 0 and degrees >= 100
  match planet.kind() {
    :lava => "It lies so close to its star that the rock itself has melted."
    :rock => "It's too small to hold any air in this light, so it has no seas and no weather."
    :greenhouse => "The starlight boiled its seas, and their steam has trapped the heat ever since."
    :desert if has_scalding_sea =>
      "It has hardly any open water. Only the weight of its air keeps the last seas from boiling."
    :desert => "It has kept some air, but hardly any open water."
    :temperate if has_scalding_sea =>
      "It's a hot world, but the weight of its thick air keeps the seas from boiling."
    :temperate if degrees > 50 => "It's a hot world, whose air traps the heat over steaming seas."
    :temperate => "It's large enough to keep its air, and gets just enough light to keep its seas."
    :ocean if has_scalding_sea => "Almost nothing rises above its water, and the weight of its thick air keeps the seas from boiling."
    :ocean => "A planet this large keeps so much water that almost nothing rises above it."
    :tundra => "The light is thin out here, and the ice has crept a long way."
    :frozen => "So little light reaches it that all of its water is ice."
    :hot_giant => "It's large enough to hold its gas, even while its star roasts it."
    :gas_giant => "It's so large that it kept its hydrogen. There are clouds all the way down."
    :ice_giant => "A small giant in dim light, where the haze is cold enough to turn it blue."
  }
}
