import test_tabs { css, open_tab }
import server/scenarios
import ./account { join_by_form }
import ./main { play }
import ./quay { aurora, march }
import ./scenes { after_a_bad_day }
import ./ships { Details }

test "someone who joins has no ships, and a sign-out clears every tab" with scenarios, test_tabs {
  play(() => {
    tab = open_tab("/")
    join_by_form(tab, "ann")
    expect tab.screen().contains("When the terminal names you as a ship's agent")
    other = open_tab("/")
    other.click("Your account")
    other.click("Sign out")
    expect tab.is_visible("Sign in")
  })
}

test "the list has each ship's figures, in its own currency, newest first"
    with scenarios, test_tabs {
  play(() => {
    quay = after_a_bad_day()
    quay.record(:weather, "16:00", "")
    iona = Details { ..aurora(none), name: "Iona", berth: "", day: march(2), currency: :eur }
    _ = quay.beside(it => { it = iona })

    auroras: List<Text> = [
      "Aurora Berth 2",
      "Mar 1, 2027",
      "ann",
      "Stopped now 1 disputed 1 to answer",
      "$250.00",
      "$150.00",
      "$200.00",
    ]
    expect quay.agent.open_tab("/").texts(css("tbody tr > *")) == auroras
    cells = quay.foreman.open_tab("/").texts(css("tbody tr > *"))
    expect cells[..7] == ["Iona", "Mar 2, 2027", "", "Nothing open", "€0.00", "€0.00", "€0.00"]
    expect cells[7..] == auroras
  })
}
