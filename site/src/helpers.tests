import test_tabs { BrowserTab, css, open_blank_tab, wait }

pub fn sky() -> Text { css("#sky") }

// The map is 600 by 500 pixels, and the view moves at once where it would have glided.
pub fn open_still(address: Str = "/", browser: Str = "tab") -> BrowserTab {
  tab = open_blank_tab(browser)
  tab.resize(984, 500)
  tab.set_reduced_motion(true)
  tab.visit(address)
  wait(100ms)  // This lets the workers paint.
  tab
}

pub fn click_sky(tab: BrowserTab, x: F64, y: F64) {
  tab.point_at(sky(), x, y)
  tab.pointer_down()
  tab.pointer_up()
  wait(100ms)
}

pub fn heading(tab: BrowserTab) -> Text { tab.texts(css(".page h2")).join("") }

// The number that's made of all the digits in some text.
pub fn number_in(text: Str) -> Int {
  text.bytes.filter(byte => byte.is_digit()).parse_digits(10) else panic("there's no number")
}

pub fn ship_status(tab: BrowserTab) -> List<Text> { tab.texts(css(".ship .lines > *")) }

// The status of quiet's ship, before it has flown anywhere.
pub const at_home: List<Text> = ["At Nede Lexe 73", "0 jumps, 0 light years"]

// Begins one at the chosen star, from its card.
pub fn begin_new_voyage(tab: BrowserTab) {
  for button in ["Begin a new voyage here", "Begin"] { tab.click(button) }
}

// Goes there by the finder. An empty address leads to the whole galaxy.
pub fn go_by_finder(tab: BrowserTab, seed: Str, address: Str = "") {
  tab.click("Find a place")
  tab.type("Address or name", address)
  tab.type("Seed", seed)
  tab.click("Look there")
}

pub fn name_world(tab: BrowserTab, name: Str) {
  tab.type("Name", name)
  tab.click("Save to logbook")
  wait(100ms)
}

// Stores an entry for Nede Lexe 73 f as the page did when a name could be one zero-width space.
pub fn store_unseen_name(tab: BrowserTab) {
  record = `{"seed":"quiet","star":{"column":1623,"row":2665,"number":73},"orbit":4,`
    + `"name":"\u200b","note":"","named_at":"2027-01-01T09:00:01.000252Z"}`
  tab.store_file("logbook/nede-lexe-73-f in quiet", record.bytes)
  wait(100ms)
}

// Restores a file, from the logbook's page.
pub fn restore(tab: BrowserTab, file: [u8]) {
  tab.add_file("copy.json", "application/json", file)
  tab.type(css("input[type=file]"), "copy.json")
  wait(100ms)
}

// Fills in those fields of the Wishes page, by their labels.
pub fn wish_for(tab: BrowserTab, fields: [(Str, Str)]) {
  tab.click("Wishes")
  for (label, text) in fields { tab.type(label, text) }
}

pub fn seek(tab: BrowserTab, fields: [(Str, Str)]) {
  wish_for(tab, fields)
  tab.click("Seek")
  wait(100ms)
}

pub const ringed_ocean: [(Str, Str); 2] = [("World", "Ocean world"), ("Rings", "With rings")]

pub const like_home: [(Str, Str); 6] = [
  ("World", "World of land and sea"), ("Star", "Yellow sun"), ("Rings", "With rings"),
  ("Least temperature", "10"), ("Most temperature", "25"), ("Least moons", "1"),
]

// Each offer's address and jumps, as in "Nede Lexe 123 e (4)".
pub fn offers(tab: BrowserTab) -> List<Text> {
  (addresses, trips) =
    (tab.texts(css(".offers strong")), tab.texts(css(".offers small:last-child")))
  List.filled_by(addresses.size, row => "{addresses[row]} ({trips[row].cut(' ').0})")
}

pub fn search_report(tab: BrowserTab) -> Text { tab.texts(css(".offers [role=status]")).join("") }
