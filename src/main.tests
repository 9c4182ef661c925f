import test_tabs { css, open_tab }
import server/scenarios
import ./helpers/households { family_with_visits }  // so that stet eval has it
import ./helpers/playing { play }

// stet eval only looks in this file for the scene to run its lines in.
fn with_server(scene: fn()) { play(scene) }

test "the server starts with no settings, and the page says what's missing"
    with scenarios, test_tabs {
  scenarios.run(main, () => {
    expect open_tab("/").has_text(css(".alert"), "There's no sewer yet.")
  })
}

test "once there's a sewer, the page only asks people to sign in" with scenarios, test_tabs {
  with_server(() => {
    tab = open_tab("/")
    expect tab.is_visible("Sign in") and tab.count(css(".alert")) == 0
  })
}
