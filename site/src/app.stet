import site
import ./map/sky { Sky }

const config = site.Config { base: "./" }

view Page() {
  <main class="observatory dark"><Sky/></main>
}
