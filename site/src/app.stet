// The page. Each screen is a view with an address. To add one, write it in a file of its own and
// import that file here.
import calls { CallError }
import router
import site
import ../../src/account
import ./layout { Layout, Shell }
import ./account_screen
import ./case_screen
import ./my_cases_screen
import ./people_screen
import ./queue_screen
import ./report_screens
import ./reset_screens
import ./simulator_screen
import ./welcome { Welcome }

const config = site.Config {}

// Sends each person to where their work is.
view Home() at "/" in Shell {
  live role = await Server.account.my_role()

  task go_on {
    router.replace(if @role is :customer { "/cases" } else { "/desk" })
  }
}

// This takes a screen's place if there's no such address, or if a query that the screen awaits is
// refused.
view ErrorPage(error: CallError) at else in Layout {
  // If a session has just ended, the layout is already offering a sign-in.
  if error.kind is :signed_out and not Server.session_ended {
    <Welcome/>
  } else {
    <main class="flow narrow">
      <h1>{error.message}</h1>
      <a href="/">"Back to Booklet Desk"</a>
    </main>
  }
}
