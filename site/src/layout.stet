// The frames that go around the screens.
import icons { Icon }
import router
import widgets/dialog
import widgets/toasts
import ./sign_in { SignInAgain }
import ../../src/account
import ../../src/patios

// Goes around every screen.
pub view Layout(children: view()) {
  <title>"Patio Care Within Reach"</title>
  if Server.session_ended { <SignInAgain/> }

  // An invisible screen keeps its typing and its scroll position.
  <div class.signed-out={Server.session_ended}>children()</div>
  <dialog.ConfirmDialog/>
  <toasts.ToastList/>

  // The last title wins, and the screen's may be private.
  if Server.session_ended { <title>"Sign in again"</title> }
}

// For a short form that a visitor can use.
pub view NarrowLayout(children: view()) in Layout { <main class="flow narrow">children()</main> }

// For the screens that need an account, but aren't about one patio.
pub view UserLayout(children: view()) in Layout {
  live name = await Server.account.my_name()

  <div class="shell">
    <header>
      <a class="brand" href="/"><Icon name={icons.sprout}/>"Patio Care"</a>
      <nav aria-label="Main">
        <NavLink to="/patios"><Icon name={icons.fence}/>"Your patios"</NavLink>
        <NavLink to="/account"><Icon name={icons.circle_user}/>"Account"</NavLink>
      </nav>
      <div class="row">
        <span class="muted wide-only">{@name}</span>
        <button class="ghost" on.click={Server.sign_out("/")}>"Sign out"</button>
      </div>
    </header>
    <main class="flow narrow">children()</main>
  </div>
}

// For the screens of one patio.
pub view PatioLayout(patio_id: Text, children: view()) at "/patios/{patio_id}" in Layout {
  live patio = await Server.patios.overview(patio_id)

  // Shows the other person's ticks as they're made, and the new round at midnight.
  task live { await Server.follow_changes() }

  <div class="shell">
    <header>
      <a class="brand" href="/patios">
        <Icon name={icons.sprout}/>
        <span>"{@patio.gardener}'s patio"</span>
      </a>
      <nav aria-label="Main">
        <NavLink to="/patios/{patio_id}"><Icon name={icons.droplets}/>"Round"</NavLink>
        <NavLink to="/patios/{patio_id}/helper"><Icon name={icons.hand_helping}/>"Helper"</NavLink>
        <NavLink to="/patios/{patio_id}/pots"><Icon name={icons.flower_2}/>"Pots"</NavLink>
        <NavLink to="/patios/{patio_id}/calendar">
          <Icon name={icons.calendar_days}/>"Calendar"
        </NavLink>
        <NavLink to="/patios/{patio_id}/diary"><Icon name={icons.notebook_text}/>"Diary"</NavLink>
      </nav>
      <div class="row">
        <NavLink to="/patios/{patio_id}/settings" class="button ghost">
          <Icon name={icons.settings}/>
          "Settings"
        </NavLink>
      </div>
    </header>
    <main class="flow">children()</main>
  </div>
}

view NavLink(to: Href, children: view(), ...a) {
  live is_current = "/{router.segments().join("/")}" == "{to}"

  <a href={to} aria-current={if @is_current { "page" }} ...>
    children()
  </a>
}

// An input and its label. If what's typed is refused, Stet puts the reason after the label, inside
// the div.
pub view Field(label: Str, hint: Str? = none, ...input) {
  <div class="field">
    <label>{label} <input aria-description={hint} .../></label>
    if hint is some(words) { <small class="muted" aria-hidden="true">{words}</small> }
  </div>
}
