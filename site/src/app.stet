// The page. Each screen is a view with an address, in one of the files that's imported here.
import calls { CallError }
import router
import site
import ../../src/account
import ./account_screen
import ./garment_forms
import ./garment_screen
import ./garments_screen
import ./layout { Doorway, Layout, Shell }
import ./people_screen
import ./plan_screen
import ./reset_screens
import ./schedule_screen
import ./sign_in { SignInForm }
import ./visits_screen
import ./wardrobe_screen

const config = site.Config {}

// The sewer and the wearers each start on a screen of their own.
view Home() at "/" in Shell {
  live me = await Server.account.me()

  task go_on {
    router.replace(if @me.role is :sewer { "/plan" } else { "/wardrobe" })
  }
}

// This takes a screen's place if there's no such address, or if a query that the screen awaits is
// refused.
view ErrorPage(error: CallError) at else in Layout {
  <Doorway>
    // If a session has just ended, the layout is already offering a sign-in.
    if error.kind is :signed_out and not Server.session_ended {
      <SignInForm/>
    } else {
      <div class="card stack">
        <h1>
          if error.kind is :forbidden { "That's only for the sewer." } else { {error.message} }
        </h1>
        <a href="/">"Back to the start"</a>
      </div>
    }
  </Doorway>
}
