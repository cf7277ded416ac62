// The frames that go around the screens.
import avatar { Avatar }
import icons { Icon }
import router
import widgets/dialog
import widgets/menus
import widgets/toasts
import ../../src/account
import ../../src/households
import ../../src/own_swaps
import ./sign_in { SignInAgain }

// Goes around every screen.
pub view Layout(children: view()) {
  <title>"School's Closed Again"</title>
  if Server.session_ended { <SignInAgain/> }

  // An invisible screen keeps its typing and its scroll position.
  <div class.signed-out={Server.session_ended}>children()</div>
  <dialog.ConfirmDialog/>
  <toasts.ToastList/>

  // The last title wins, and the screen's may be private.
  if Server.session_ended { <title>"Sign in again"</title> }
}

// Goes around the screens that need no account.
pub view Plain(children: view()) in Layout { <main class="flow narrow">children()</main> }

// Goes around the screens that need an account.
pub view Shell(children: view()) in Layout {
  live name = await Server.account.my_name()
  live is_organizer = await Server.account.is_organizer()
  live household = await Server.households.mine()
  live to_answer = await Server.own_swaps.to_answer()
  live section = router.segments().first() else ""

  // Shows what the other parents have done meanwhile.
  task live { await Server.follow_changes() }

  <div class="shell">
    <header>
      <a class="brand" href="/"><Icon name={icons.backpack}/>"School's Closed Again"</a>
      <nav aria-label="Main">
        <a href="/" aria-current={if @section == "" { "page" }}>
          <Icon name={icons.layout_dashboard}/>"Home"
        </a>
        if @household is not none {
          <a href="/days" aria-current={if @section == "days" { "page" }}>
            <Icon name={icons.calendar_check}/>"Your days"
          </a>
        }
        if @household?.standing == :admitted {
          <a href="/matches" aria-current={if @section == "matches" { "page" }}>
            <Icon name={icons.search}/>"Find a swap"
          </a>
          <a href="/swaps" aria-current={if @section == "swaps" { "page" }}>
            <Icon name={icons.arrow_left_right}/>
            "Swaps"
            if @to_answer > 0 {
              <span class="count" title="Waiting for your answer">"{@to_answer}"</span>
            }
          </a>
        }
        if @is_organizer {
          <a href="/organize" aria-current={if @section == "organize" { "page" }}>
            <Icon name={icons.school}/>
            "Organize"
          </a>
        }
      </nav>
      <div class="row"><UserMenu name={@name}/></div>
    </header>
    <main class="flow">children()</main>
  </div>
}

view UserMenu(name: Str) {
  <menus.Menu aria-label="Your menu" class="ghost">
    view label() {
      <Avatar name={name}/>
      <span class="wide-only">{name}</span>
    }
    <menus.MenuLink href="/household">"Your household"</menus.MenuLink>
    <menus.MenuLink href="/account">"Your account"</menus.MenuLink>
    <menus.MenuItem on.click={Server.sign_out("/")}>"Sign out"</menus.MenuItem>
  </menus.Menu>
}

// An input and its label. If what's typed is refused, Stet puts the reason after the label, inside
// the div.
pub view Field(label: Str, ...input) {<div><label>{label} <input .../></label></div>}
