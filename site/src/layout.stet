// What the screens share.
import avatar { Avatar }
import icons { Icon }
import router
import widgets/dialog
import widgets/menus
import widgets/toasts
import ../../src/account { Me }
import ../../src/review
import ./sign_in { SignInAgain }

// Goes around every screen, and the error page.
pub view Layout(children: view()) {
  <title>"Questions for the Next Village"</title>
  if Server.session_ended { <SignInAgain/> }

  // An invisible screen keeps its typing and its scroll position.
  <div id="top" class.signed-out={Server.session_ended}>children()</div>
  <dialog.ConfirmDialog/>
  <toasts.ToastList/>

  // The last title wins, and the screen's may be private.
  if Server.session_ended { <title>"Sign in again"</title> }
}

// Goes around the screens that are for guides and curators.
pub view CrewLayout(children: view()) in Layout {
  live me = await Server.account.me()
  live waiting = await Server.review.waiting_count()

  task live { await Server.follow_changes() }

  <div class="shell">
    <header>
      <a class="brand" href="/"><Icon name={icons.bus}/>"The Next Village"</a>
      <nav>
        <NavLink to="/crew"><Icon name={icons.route}/>"Stops"</NavLink>
        if @me.is_curator {
          <NavLink to="/crew/review">
            <Icon name={icons.stamp}/>
            <span>
              "Review"
              if @waiting > 0 { <span class="badge primary count">"{@waiting}"</span> }
            </span>
          </NavLink>
        }
        <NavLink to="/crew/line"><Icon name={icons.list_ordered}/>"Up next"</NavLink>
        <NavLink to="/crew/villages"><Icon name={icons.map_pin}/>"Villages"</NavLink>
        if @me.is_curator {
          <NavLink to="/crew/people"><Icon name={icons.users}/>"People"</NavLink>
        }
      </nav>
      <div class="row"><AccountMenu me={@me}/></div>
    </header>
    <main class="flow">children()</main>
  </div>
}

view AccountMenu(me: Me) {
  <menus.Menu aria-label="Account" class="ghost">
    view label() {
      <Avatar name={me.name}/>
      <span class="wide-only">{me.name}</span>
    }
    <menus.MenuLink href="/crew/account">"Your password"</menus.MenuLink>
    <menus.MenuItem on.click={Server.sign_out("/crew")}>"Sign out"</menus.MenuItem>
  </menus.Menu>
}

pub view NavLink(to: Href, children: view()) {
  <a href={to} aria-current={if "{to}" == "/{router.segments().join("/")}" { "page" }}>
    children()
  </a>
}

// An input and its label. If what's typed is refused, Stet puts the reason after the label, inside
// the div.
pub view Field(label: Str, ...input) {<div><label>{label} <input .../></label></div>}
