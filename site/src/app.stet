import site
import extra/zoomable/buttons { Buttons }
import ./map/camera { widest_span }
import ./map/sky { Sky }
import ./panel/eyepiece { Eyepiece }
import ./state/telescope

const config = site.Config { base: "./" }

view Page() {
  <main class="observatory dark">
    <div class="window">
      <Sky/>
      <Buttons
        can_zoom_in={true}
        can_zoom_out={telescope.settled.shot.span < widest_span}
        on.zoom={telescope.zoom(value)}
      />
    </div>
    <aside class="desk"><div class="page"><Eyepiece/></div></aside>
  </main>
}
