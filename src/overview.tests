import test_tabs { open_tab }
import server/scenarios
import ./account { join_by_form }
import ./main { play }

test "someone who joins has no ships, and a sign-out clears every tab" with scenarios, test_tabs {
  play(() => {
    tab = open_tab("/")
    join_by_form(tab, "ann")
    expect tab.screen().contains("When the terminal names you as a ship's agent")
    other = open_tab("/")
    other.click("Your account")
    other.click("Sign out")
    expect tab.is_visible("Sign in")
  })
}
