// What the screens share.
import avatar { Avatar }
import icons { Icon }
import router
import extra/data_table/pagination { Pagination }
import widgets/dialog
import widgets/menus
import widgets/toasts
import widgets/tooltips
import ../../src/account { Me }
import ../../src/estimates
import ../../src/holds
import ./sign_in { SignInAgain }

// Goes around every screen.
pub view Layout(children: view()) {
  <title>"Top Request"</title>
  if Server.session_ended { <SignInAgain/> }

  // An invisible screen keeps its typing and its scroll position.
  <div class.signed-out={Server.session_ended}>children()</div>
  <dialog.ConfirmDialog/>
  <toasts.ToastList/>
  <tooltips.Tooltips/>

  // The last title wins, and the screen's may be private.
  if Server.session_ended { <title>"Sign in again"</title> }
}

// Goes around the screens that need no account.
pub view Doorway(children: view()) in Layout { <main class="flow narrow">children()</main> }

// Goes around the screens that need one.
pub view Shell(children: view()) in Layout {
  live me = await Server.account.me()

  task live { await Server.follow_changes() }

  <div class="shell">
    <header>
      <a class="brand" href="/"><Logo/>"Top Request"</a>
      <Navigation me={@me}/>
      <AccountMenu name={@me.name}/>
    </header>
    <main class="flow">children()</main>
  </div>
}

view Navigation(me: Me) {
  <nav>
    <a href="/" aria-current={current_if("")}><Icon name={icons.layers}/>"Queue"</a>
    if me.department_id is some(id) { <ListLink department_id={id}/> }
    if me.role is not :lead { <WorkLink/> }
    <a href="/requests" aria-current={current_if("requests")}>
      <Icon name={icons.search}/>"Requests"
    </a>
    <a href="/shares" aria-current={current_if("shares")}><Icon name={icons.scale}/>"Shares"</a>
    if me.role is :manager {
      <a href="/people" aria-current={current_if("people")}><Icon name={icons.users}/>"People"</a>
    }
  </nav>
}

view ListLink(department_id: Int) {
  live held = Server.holds.count_in(department_id)

  <a href="/departments/{department_id}" aria-current={current_if("departments")}>
    <Icon name={icons.list_ordered}/>
    "Our list"
    if @held is some(count) and count > 0 {
      <span class="badge warning" data-tip="{count} on hold">"{count}"</span>
    }
  </a>
}

view WorkLink() {
  live unsized = Server.estimates.count_needed()

  <a href="/work" aria-current={current_if("work")}>
    <Icon name={icons.briefcase}/>
    "My work"
    if @unsized is some(count) and count > 0 {
      <span class="badge warning" data-tip="{count} to estimate">"{count}"</span>
    }
  </a>
}

fn current_if(section: Str) -> Literal? {
  if (router.segments().first() else "") == section { "page" } else { none }
}

view AccountMenu(name: Str) {
  <div class="row">
    <menus.Menu class="ghost" aria-label="Your account">
      view label() {
        <Avatar name={name}/><span class="wide-only">{name}</span>
      }
      <menus.MenuLink href="/account">"Name and password"</menus.MenuLink>
      <menus.MenuItem on.click={Server.sign_out("/")}>"Sign out"</menus.MenuItem>
    </menus.Menu>
  </div>
}

pub view Logo() {
  <svg class="logo" viewBox="0 0 24 24" aria-hidden="true">
    <rect x="2" y="3" width="20" height="5" rx="2.5" fill="#4f6bed"/>
    <rect x="2" y="9.5" width="13" height="5" rx="2.5" fill="#dd7425"/>
    <rect x="2" y="16" width="17" height="5" rx="2.5" fill="#1a9e8f"/>
  </svg>
}

// An input and its label. If what's typed is refused, Stet puts the reason after the label, inside
// the div.
pub view Field(label: Str, hint: Str = "", ...input) {
  <div class="field">
    <label>{label} <input .../></label>
    if not hint.is_empty() { <small class="muted">{hint}</small> }
  </div>
}

// The buttons for a list that the server sends in pages, if it has more than one.
pub view Pager(label: Str, page: Size, page_count: Size, on.change: Int) {
  if page_count > 1 {
    <Pagination label={label} page={page} page_count={page_count} on.change={on.change(value)}/>
  }
}

// A dialog with a heading, for one form.
pub view FormDialog(title: Str, on.close, children: view()) {
  <dialog.Dialog aria-label={title} on.close={on.close()}>
    <h2>{title}</h2>
    children()
  </dialog.Dialog>
}

pub view FormButtons(submit: Str, on.cancel) {
  <footer>
    <button type="button" on.click={on.cancel()}>"Cancel"</button>
    <button class="primary">{submit}</button>
  </footer>
}
