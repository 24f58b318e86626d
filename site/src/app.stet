import site
import widgets/dialog
import widgets/toasts
import widgets/tooltips
import ./map/hud { Hud }
import ./map/sky { Sky }
import ./panel/eyepiece { Eyepiece }
import ./state/telescope

const config = site.Config { base: "./" }

view Page() {
  <main class="observatory dark">
    <div class="window">
      <Sky/>
      <Hud/>
    </div>
    <aside class="desk"><div class="page"><Eyepiece/></div></aside>
    <dialog.ConfirmDialog/>
    <toasts.ToastList/>
    <tooltips.Tooltips/>
  </main>
}
