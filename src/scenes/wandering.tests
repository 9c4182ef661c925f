import test_tabs
import server/scenarios
import ../helpers/households { family_with_visits }
import ../helpers/playing { play }

test "no screen breaks while someone presses things at random" with scenarios, test_tabs {
  set_time_limit(5m)
  play(() => {
    home = family_with_visits()
    client = if each(true, false) { home.rosa } else { home.maya.client }
    client.open_tab(each("/", "/schedule", "/visits", "/garments/{home.sundress}"))
      .run_random_steps(20)
  })
}
