// The frame around every screen.
import avatar { Avatar }
import icons { Icon }
import router
import widgets/dialog
import widgets/menus
import widgets/toasts
import ../../src/account { Viewer }
import ./sign_in { SignInAgain, SignInDialog }

view Layout(children: view()) {
  <title>"Verdicts"</title>
  if Server.session_ended { <SignInAgain/> }

  // An invisible screen keeps its typing and its scroll position.
  <div class.signed-out={Server.session_ended}>children()</div>
  <dialog.ConfirmDialog/>
  <toasts.ToastList/>

  // The last title wins, and the screen's may be private.
  if Server.session_ended { <title>"Sign in again"</title> }
}

pub view Shell(children: view()) in Layout {
  live viewer = await Server.account.viewer()
  live section = router.segments().first() else ""
  var is_signing_in = false

  // Shows other people's reports and verdicts as they come.
  task live { await Server.follow_changes() }

  <div class="shell">
    <header class="dark">
      <a class="brand" href="/"><Icon name={icons.gamepad_2}/>"Verdicts"</a>
      <nav aria-label="Main">
        <NavLink href="/" is_current={@section == "" or @section == "editions"}>
          <Icon name={icons.list_checks}/>"Games"
        </NavLink>
        <NavLink href="/regressions" is_current={@section == "regressions"}>
          <Icon name={icons.trending_down}/>"Regressions"
        </NavLink>
        <NavLink href="/builds" is_current={@section == "builds"}>
          <Icon name={icons.git_commit_horizontal}/>"Builds"
        </NavLink>
        if @viewer.reports_to_review is some(count) {
          <NavLink href="/review" is_current={@section == "review"}>
            <Icon name={icons.clipboard_check}/>"Review"
            if count > 0 { <span class="badge">"{count}"</span> }
          </NavLink>
        }
        if @viewer.name is not none {
          <NavLink href="/my-reports" is_current={@section == "my-reports"}>
            <Icon name={icons.message_square_text}/>"Your reports"
          </NavLink>
        }
      </nav>
      <div class="row"><AccountMenu viewer={@viewer} on.sign_in={@is_signing_in = true}/></div>
    </header>
    <main class="flow">children()</main>
  </div>
  if @is_signing_in { <SignInDialog on.close={@is_signing_in = false}/> }
}

view NavLink(is_current: Bool, children: view(), ...a) {
  <a aria-current={if is_current { "page" }} ...>
    children()
  </a>
}

view AccountMenu(viewer: Viewer, on.sign_in) {
  if viewer.name is some(name) {
    <menus.Menu class="ghost" aria-label="Menu for {name}">
      view label() {
        <Avatar name={name}/>
        <span class="wide-only own-name">{name}</span>
        if viewer.role != :player { <span class="badge primary">{viewer.role.name}</span> }
      }
      <menus.MenuLink href="/account">"Your account"</menus.MenuLink>
      if viewer.may_curate { <menus.MenuLink href="/people">"People"</menus.MenuLink> }
      <menus.MenuItem on.click={Server.sign_out("/")}>"Sign out"</menus.MenuItem>
    </menus.Menu>
  } else {
    <button on.click={on.sign_in()}>"Sign in or join"</button>
  }
}

// An input and its label. If what's typed is refused, Stet puts the reason after the label, inside
// the div.
pub view Field(label: Str, hint: Str = "", ...input) {
  <div>
    <label>
      {label}
      <input aria-label={label} .../>
      if not hint.is_empty() { <small>{hint}</small> }
    </label>
  </div>
}
