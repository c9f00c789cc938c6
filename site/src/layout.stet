// What the screens share.
import avatar { Avatar }
import icons { Icon }
import router
import widgets/dialog
import widgets/toasts
import widgets/tooltips
import ../../src/account
import ./sign_in { SignInAgain }

// Goes around every screen.
pub view Layout(children: view()) {
  <title>"Crop Clock"</title>
  if Server.session_ended { <SignInAgain/> }

  // An invisible screen keeps its typing and its scroll position.
  <div class.signed-out={Server.session_ended}>children()</div>
  <dialog.ConfirmDialog/>
  <toasts.ToastList/>
  <tooltips.Tooltips/>

  // The last title wins, and the screen's may be private.
  if Server.session_ended { <title>"Sign in again"</title> }
}

// Goes around the screens that a visitor may use.
pub view Porch(children: view()) in Layout { <main class="flow narrow">children()</main> }

// Goes around the screens that need an account.
pub view Shell(children: view()) in Layout {
  live me = await Server.account.me()

  task live { await Server.follow_changes() }

  // Nothing is saved at midnight, but the day changes, and with it what's missing.
  task follow_the_date {
    loop {
      await sleep(10m)
      Server.refresh()
    }
  }

  <div class="shell side">
    <header>
      <a class="brand" href="/"><Icon name={icons.sprout}/>"Crop Clock"</a>
      <nav aria-label="Main">
        <a href="/" aria-current={current("")}><Icon name={icons.list_checks}/>"Today"</a>
        <a href="/fields" aria-current={current("fields")}><Icon name={icons.fence}/>"Fields"</a>
        <a href="/weather" aria-current={current("weather")}>
          <Icon name={icons.thermometer_sun}/>"Weather"
        </a>
        <a href="/crops" aria-current={current("crops")}><Icon name={icons.wheat}/>"Crops"</a>
        if @me.is_adviser {
          <a href="/tips" aria-current={current("tips")}><Icon name={icons.lightbulb}/>"Tips"</a>
          <a href="/people" aria-current={current("people")}><Icon name={icons.users}/>"People"</a>
        }
        if @me.is_admin {
          <a href="/settings" aria-current={current("settings")}>
            <Icon name={icons.settings}/>"Settings"
          </a>
        }
      </nav>
      <div class="row account">
        <a href="/account" aria-label="Your account">
          <Avatar name={@me.name}/>
          <span class="wide-only">{@me.name} <small>{@me.role.name}</small></span>
        </a>
        <button
          class="ghost icon"
          aria-label="Sign out"
          data-tip="Sign out"
          on.click={Server.sign_out("/")}
        >
          <Icon name={icons.log_out}/>
        </button>
      </div>
    </header>
    <main class="flow">children()</main>
  </div>
}

// Goes around the screens that are only for advisers.
pub view AdviserShell(children: view()) in Shell {
  live _is_adviser = await Server.account.check_is_adviser()

  children()
}

// The `aria-current` of the link to a section, which is the first part of an address.
fn current(section: Str) -> Literal? {
  if (router.segments().first() else "") == section { "page" } else { none }
}

// An input and its label. If what's typed is refused, Stet puts the reason after the label, inside
// the div.
pub view Field(label: Str, ...input) {<div><label>{label} <input .../></label></div>}
