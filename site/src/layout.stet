// What the screens share.
import drafts
import icons { Icon }
import router
import widgets/toasts
import ../../src/account
import ./sign_in { SignInAgain }

// Goes around every screen, including the sign-in form.
pub view Layout(children: view()) {
  <title>"Booklet Desk"</title>
  if Server.session_ended { <SignInAgain/> }

  // An invisible screen keeps its typing and its scroll position.
  <div class.signed-out={Server.session_ended}>children()</div>

  // The last title wins, and the screen's may be private.
  if Server.session_ended { <title>"Sign in again"</title> }
}

// Goes around the screens that a visitor can see.
pub view Lobby(children: view()) in Layout { <main class="flow narrow">children()</main> }

// Goes around the screens that need an account.
pub view Shell(children: view()) in Layout {
  live name = await Server.account.my_name()
  live role = await Server.account.my_role()

  task live { await Server.follow_changes() }

  <div class="shell">
    <header>
      <a class="brand" href="/"><Icon name={icons.book_open}/>"Booklet Desk"</a>
      <nav>
        if @role is not :customer {
          <a href="/desk" aria-current={current_if("desk")}><Icon name={icons.inbox}/>"Desk"</a>
          <a href="/simulator" aria-current={current_if("simulator")}>
            <Icon name={icons.printer}/>"Simulator"
          </a>
        }
        <a href="/cases" aria-current={current_if("cases")}><Icon name={icons.files}/>"My cases"</a>
        if @role is :customer {
          <a href="/report" aria-current={current_if("report")}>
            <Icon name={icons.file_plus}/>"New report"
          </a>
        }
        if @role is :admin {
          <a href="/people" aria-current={current_if("people")}>
            <Icon name={icons.users}/>"People"
          </a>
        }
      </nav>
      <div class="row">
        <a class="account-link" href="/account">{@name}</a>
        <button class="ghost small" on.click={Server.sign_out("/")}>"Sign out"</button>
      </div>
    </header>
    <main class="flow"><drafts.UnsavedDrafts/> children()</main>
  </div>
  <toasts.ToastList/>
}

fn current_if(segment: Str) -> Str? {
  if router.segments() == [segment] { "page" } else { none }
}

// An input and its label. If what's typed is refused, Stet puts the reason after the label, inside
// the div.
pub view Field(label: Str, ...input) {<div><label>{label} <input .../></label></div>}
