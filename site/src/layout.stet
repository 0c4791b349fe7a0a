// What the screens share.
import avatar { Avatar }
import icons { Icon }
import router
import widgets/dialog
import widgets/toasts
import ../../share/direction { isolated }
import ../../src/account
import ../../src/to_do
import ./sign_in { SignInAgain }

// Goes around every screen.
pub view Layout(children: view()) {
  <title>"Steel Offcut Exchange"</title>
  if Server.session_ended { <SignInAgain/> }

  // An invisible screen keeps its typing and its scroll position.
  <div class.signed-out={Server.session_ended}>children()</div>

  // The last title wins, and the screen's may be private.
  if Server.session_ended { <title>"Sign in again"</title> }
}

// Goes around the screens that need an account.
pub view Shell(children: view()) in Layout {
  live name = await Server.account.my_name()
  live is_staff = await Server.account.is_staff()
  live waiting = await Server.to_do.counts()

  task live { await Server.follow_changes() }

  <div class="shell side">
    <header>
      <a class="brand" href="/"><Icon name={icons.cylinder}/>"Offcut Exchange"</a>
      <nav>
        <NavLink section=""><Icon name={icons.search}/>"Find steel"</NavLink>
        <NavLink section="needs"><Icon name={icons.clipboard_list}/>"Needs"</NavLink>
        <NavLink section="requests" waiting={@waiting.requests}>
          <Icon name={icons.inbox}/>"Requests"
        </NavLink>
        <NavLink section="bars"><Icon name={icons.rows_3}/>"Board"</NavLink>
        <NavLink section="rack"><Icon name={icons.warehouse}/>"Our rack"</NavLink>
        <NavLink section="shop" waiting={@waiting.applicants}>
          <Icon name={icons.factory}/>"Shop"
        </NavLink>
        if @is_staff {
          <NavLink section="people"><Icon name={icons.users}/>"People"</NavLink>
        }
      </nav>
      <div class="row account">
        <a href="/account" aria-label="Your account">
          <Avatar name={@name}/>
          <span class="wide-only">{isolated(@name)}</span>
        </a>
        <button
          class="ghost icon"
          aria-label="Sign out"
          title="Sign out"
          on.click={Server.sign_out("/")}
        >
          <Icon name={icons.log_out}/>
        </button>
      </div>
    </header>
    children()
    <dialog.ConfirmDialog/>
    <toasts.ToastList/>
  </div>
}

view NavLink(section: Str, waiting: Int = 0, children: view()) {
  live is_current = (router.segments().first() else "") == section

  <a href="/{section}" aria-current={if @is_current { "page" }}>
    children()
    if waiting > 0 {
      <span class="count">"{waiting}"<span class="sr-only">" waiting"</span></span>
    }
  </a>
}

// An input and its label. If what's typed is refused, Stet puts the reason after the label, inside
// the div.
pub view Field(label: Str, ...input) {<div><label>{label} <input .../></label></div>}

pub view SizeField(label: Str, hint: Str = "", ...input) {
  <div>
    <label>
      {label}
      <span class="input">
        <input aria-label={label} inputmode="decimal" autocomplete="off" required .../>
        <span class="unit">"mm"</span>
      </span>
      if not hint.is_empty() { <small>{hint}</small> }
    </label>
  </div>
}
