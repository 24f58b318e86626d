import locale
import ../rules/entry { Discovery }
import ../rules/wonder { Wonder }
import ../state/logbook
import ../state/target
import ../state/telescope
import ./backups { Backups }
import ./portrait { Portrait }
import ./sharing { ShareButton }
import ./unread { LogbookNotice }
import ./wording { counted }

pub view LogbookPage() {
  <hgroup>
    <p class="eyebrow">
      "Your logbook for the galaxy " <span class="seed">"“{target.seed}”"</span>
    </p>
    if logbook.reading == :done {
      <h2>"{counted(logbook.discoveries.size, "world")} named"</h2>
    }
  </hgroup>
  <LogbookNotice reading={logbook.reading} meanwhile="it can't be shown, copied or changed"/>
  <Backups/>
  if logbook.reading == :done { <Contents/> }
}

view Contents() {
  <h3 class="eyebrow">"{logbook.wonders_found.size} of {Wonder.all.size} wonders"</h3>
  <ul class="wonders">
    for wonder in Wonder.all {
      is_found = logbook.wonders_found.has(wonder)
      <li class.found={is_found}>
        <span role="img" aria-label={if is_found { "Found:" } else { "Not found:" }}>
          if is_found { "★" } else { "☆" }
        </span>
        <span>{wonder.title}</span>
      </li>
    }
  </ul>
  if not logbook.other_seeds.is_empty() {
    <h3 class="eyebrow">"You've named worlds in other galaxies"</h3>
    <div class="row">
      for seed in logbook.other_seeds { <a href={target.link_to(seed, none)}>{seed}</a> }
    </div>
  }
  <Gallery/>
}

// It comes last, since it may be very long. Only the rows that are nearly in view get painted.
view Gallery() {
  live rows = logbook.discoveries.chunks(2).list()

  if logbook.discoveries.is_empty() {
    <p class="muted">"Fly to any planet and give it a name, and its portrait will hang here."</p>
  } else {
    <div class="gallery">
      for index, row in @rows key index row_height 230 {
        <ul>
          for discovery in row key discovery.entry.world() { <Plate discovery={discovery}/> }
        </ul>
      }
    </div>
  }
}

view Plate(discovery: Discovery) {
  live entry = discovery.entry

  <li>
    <button class="plain tile" on.click={telescope.visit(@entry.place())}>
      <Portrait planet={discovery.planet}/>
      <strong>{@entry.shown_name()}</strong>
      <small>{discovery.wonders.first()?.title else discovery.planet.kind().label}</small>
      <small>{@entry.place().text()}</small>
      if locale.local_date(@entry.named_at) is some(day) { <small>{locale.date(day)}</small> }
    </button>
    <span class="corner"><ShareButton place={@entry.place()}/></span>
  </li>
}
