import site
import widgets/dialog
import widgets/toasts
import widgets/tooltips
import ./map/hud { Hud }
import ./map/sky { Sky }
import ./panel/desk { Desk }
import ./state/telescope

const config = site.Config { base: "./" }

view Page() {
  <main class="observatory dark">
    <div class="window">
      <Sky/>
      <Hud/>
    </div>
    <Desk/>
    <dialog.ConfirmDialog/>
    <toasts.ToastList/>
    <tooltips.Tooltips/>
  </main>
}
