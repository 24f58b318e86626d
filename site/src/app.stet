import icons { Icon }
import site
import widgets/dialog
import widgets/toasts
import widgets/tooltips
import ./map/hud { Hud }
import ./map/sky { Sky }
import ./panel/desk { Desk }
import ./panel/finder { Finder }
import ./panel/sharing { BrowserCopier, Copier }
import ./rules/voyage { Fleet }
import ./state/ship

const config = site.Config { base: "./", keep_visitors_drafts: true }

with Copier = BrowserCopier {}

// Only a new voyage moves the ship without a jump, and nothing begins one without asking.
claim before ship.begin_voyage(_) { dialog.confirm returned true }
claim never uses Fleet.begin_voyage except [ship.begin_voyage]

view Page() {
  var is_finding = false

  <main class="observatory dark">
    <div class="window">
      <Sky/>
      <Hud/>
    </div>
    <Desk>
      <button
        class="ghost icon"
        aria-label="Find a place"
        data-tip="Find a place"
        on.click={@is_finding = true}
      >
        <Icon name={icons.search}/>
      </button>
    </Desk>
    if @is_finding { <Finder on.close={@is_finding = false}/> }
    <dialog.ConfirmDialog/>
    <toasts.ToastList/>
    <tooltips.Tooltips/>
  </main>
}
