// The frames that go around the screens.
import avatar { Avatar }
import icons { Icon }
import router
import widgets/dialog
import widgets/menus
import widgets/toasts
import ../../src/navigation { Bar }
import ./sign_in { SignInAgain }

// Goes around every screen.
pub view Layout(children: view()) {
  <title>"School's Closed Again"</title>
  if Server.session_ended { <SignInAgain/> }

  // An invisible screen keeps its typing and its scroll position.
  <div class.signed-out={Server.session_ended}>children()</div>
  <dialog.ConfirmDialog/>
  <toasts.ToastList/>

  // The last title wins, and the screen's may be private.
  if Server.session_ended { <title>"Sign in again"</title> }
}

// Goes around the screens that need no account.
pub view Plain(children: view()) in Layout { <main class="flow narrow">children()</main> }

// Goes around the screens that need an account.
pub view Shell(children: view()) in Layout {
  live bar = await Server.navigation.bar()

  // Shows what the other parents have done meanwhile.
  task live { await Server.follow_changes() }

  <div class="shell">
    <header>
      <a class="brand" href="/"><Icon name={icons.backpack}/>"School's Closed Again"</a>
      <MainLinks bar={@bar}/>
      <div class="row"><UserMenu name={@bar.name}/></div>
    </header>
    <main class="flow">children()</main>
  </div>
}

view MainLinks(bar: Bar) {
  <nav aria-label="Main">
    <MainLink to="/" label="Home"><Icon name={icons.layout_dashboard}/></MainLink>
    if bar.standing is not none {
      <MainLink to="/days" label="Your days"><Icon name={icons.calendar_check}/></MainLink>
    }
    if bar.standing == :admitted {
      <MainLink to="/matches" label="Find a swap"><Icon name={icons.search}/></MainLink>
      <MainLink to="/swaps" label="Swaps" waiting={bar.proposals}>
        <Icon name={icons.arrow_left_right}/>
      </MainLink>
    }
    if bar.applicants is some(applicants) {
      <MainLink to="/organize" label="Organize" waiting={applicants}>
        <Icon name={icons.school}/>
      </MainLink>
    }
  </nav>
}

view MainLink(to: Href, label: Str, waiting: Int = 0, children: view()) {
  live is_current = "/{router.segments().first() else ""}" == to.text()

  <a href={to} aria-current={if @is_current { "page" }}>
    children()
    {label}
    <WaitingCount count={waiting}/>
  </a>
}

pub view WaitingCount(count: Int) {
  if count > 0 {
    <span class="count" title="Waiting for your answer">"{count}"</span>
  }
}

view UserMenu(name: Str) {
  <menus.Menu aria-label="Your menu" class="ghost">
    view label() {
      <Avatar name={name}/>
      <span class="wide-only">{name}</span>
    }
    <menus.MenuLink href="/household">"Your household"</menus.MenuLink>
    <menus.MenuLink href="/account">"Your account"</menus.MenuLink>
    <menus.MenuItem on.click={Server.sign_out("/")}>"Sign out"</menus.MenuItem>
  </menus.Menu>
}

// An input and its label. If what's typed is refused, Stet puts the reason after the label, inside
// the div.
pub view Field(label: Str, ...input) {<div><label>{label} <input .../></label></div>}
