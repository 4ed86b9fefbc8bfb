// Opening, filling in and reading the page in a scene.
import test_tabs { BrowserTab, css }
import server/scenarios { TestClient, wait }

pub fn table_tab(player: TestClient, circle_id: Str) -> BrowserTab {
  player.open_tab("/circles/{circle_id}")
}

// Gives the other tabs time to hear of a change, and to take clicks again.
pub fn settle() { wait(3s) }

// One row of the grid, as its guess, its cells and its points.
pub fn grid_row(tab: BrowserTab, number: Int) -> List<Text> {
  row = ".guess-grid tbody tr:nth-child({number})"
  tab.texts(css("{row} .guess-text, {row} .cell, {row} .points"))
}

pub fn seal_guess(tab: BrowserTab, text: Str) {
  tab.type("Your guess", text)
  tab.click("Seal it")
}

// `choice` is "That fits too", or the number of the line at which the guess fails.
pub fn choose(tab: BrowserTab, guess: Str, choice: Str) {
  tab.click(css("[aria-label=\"{guess}\"] button", text: choice))
}

pub fn join_by_form(tab: BrowserTab, name: Str) {
  tab.type("Name", name)
  tab.type("Email", "{name}@example.com")
  tab.type("Password", "a-password")
  tab.click("Join")
}

pub fn sign_in_by_form(tab: BrowserTab, name: Str, password: Str) {
  tab.type("Email", "{name}@example.com")
  tab.type("Password", password)
  tab.click("Sign in")
}
