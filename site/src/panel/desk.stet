import widgets/tabs
import ../state/desk { DeskPage }
import ../state/target
import ./eyepiece { Eyepiece }
import ./logbook_page { LogbookPage }
import ./rumors { Rumors }
import ./wishes_page { WishesPage }

// The children are buttons, which go beside the tabs.
pub view Desk(children: view()) {
  // Only Telescope is about what's chosen.
  live subject = if desk.page == :telescope {
    (target.star?.address, target.planet?.orbit)
  } else {
    (none, none)
  }

  <aside class="desk">
    <header>
      <tabs.Tabs
        id="desk"
        aria-label="Desk"
        items={DeskPage.all}
        selected={desk.page}
        on.select={desk.turn_to(value)}
      >
        view label(page) { {page.label} }
      </tabs.Tabs>
      children()
    </header>
    // The key scrolls each new subject back to its top.
    <tabs.Panel id="desk" class="page" key={(desk.page, @subject)}>
      match desk.page {
        :telescope => <Eyepiece/>
        :rumors => <Rumors/>
        :wishes => <WishesPage/>
        :logbook => <LogbookPage/>
      }
    </tabs.Panel>
  </aside>
}
