// What the screens share.
import avatar { Avatar }
import icons { Icon }
import router
import widgets/dialog
import widgets/menus
import widgets/toasts
import ../../src/account
import ../../src/docket
import ./sign_in { SignInAgain }

// Goes around every screen.
pub view Layout(children: view()) {
  <title>"Courses Like This One"</title>
  if Server.session_ended { <SignInAgain/> }

  // An invisible screen keeps its typing and its scroll position.
  <div class.signed-out={Server.session_ended}>children()</div>

  // The last title wins, and the screen's may be private.
  if Server.session_ended { <title>"Sign in again"</title> }
}

// Goes around the screens that a visitor can use.
pub view VisitorLayout(children: view()) in Layout { <main class="flow narrow">children()</main> }

// Goes around the screens that need an account.
pub view Shell(children: view()) in Layout {
  live name = await Server.account.my_name()
  live is_staff = await Server.account.is_staff()

  task live { await Server.follow_changes() }

  <div class="shell" class.office={@is_staff}>
    <header>
      <a class="brand" href="/" aria-label="Courses Like This One">
        <Icon name={icons.chart_scatter}/><span>"Courses Like This One"</span>
      </a>
      <nav>
        <a href="/" aria-current={if router.segments().is_empty() { "page" }}>
          <Icon name={icons.book_open}/>"My courses"
        </a>
        if @is_staff { <OfficeLinks/> }
      </nav>
      <div class="row">
        <menus.Menu class="ghost" aria-label="Account menu">
          view label() {
            <Avatar name={@name}/>
            <span class="wide-only own-name">{@name}</span>
          }
          <menus.MenuLink href="/account">"Change password"</menus.MenuLink>
          <menus.MenuItem on.click={Server.sign_out("/")}>"Sign out"</menus.MenuItem>
        </menus.Menu>
      </div>
    </header>
    <main class="flow">children()</main>
  </div>
  <dialog.ConfirmDialog/>
  <toasts.ToastList/>
}

view OfficeLinks() {
  live section = router.segments().first() else ""
  live waiting = Server.docket.waiting_count()

  <a href="/courses" aria-current={if @section == "courses" { "page" }}>
    <Icon name={icons.library}/>"All courses"
  </a>
  <a href="/terms" aria-current={if @section == "terms" { "page" }}>
    <Icon name={icons.calendar_check}/>"Terms"
  </a>
  <a href="/challenges" aria-current={if @section == "challenges" { "page" }}>
    <Icon name={icons.scale}/>
    "Challenges"
    if @waiting is some(count) and count > 0 { <span class="badge primary">"{count}"</span> }
  </a>
  <a href="/people" aria-current={if @section == "people" { "page" }}>
    <Icon name={icons.users}/>"People"
  </a>
}

// An input and its label. If what's typed is refused, Stet puts the reason after the label, inside
// the div.
pub view Field(label: Str, ...input) {<div><label>{label} <input .../></label></div>}
