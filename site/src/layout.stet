// What the screens share.
import avatar { Avatar }
import icons { Icon }
import router
import widgets/dialog
import widgets/toasts
import ../../share/direction
import ../../share/names { Name }
import ../../src/account
import ./sign_in { SignInAgain }

// Goes around every screen.
pub view Layout(children: view()) {
  <title>"One Person, One Office"</title>
  if Server.session_ended { <SignInAgain/> }

  // An invisible screen keeps its typing and its scroll position.
  <div class.signed-out={Server.session_ended}>children()</div>
  <dialog.ConfirmDialog/>
  <toasts.ToastList/>

  // The last title wins, and the screen's may be private.
  if Server.session_ended { <title>"Sign in again"</title> }
}

// Goes around the screens that a visitor may use.
pub view Lobby(children: view()) in Layout {
  <main class="flow narrow">children()</main>
}

// Goes around the screens that need an account.
pub view Shell(children: view()) in Layout {
  live name = await Server.account.my_name()
  live is_officer = await Server.account.is_officer()
  live section = Text(router.segments().first() else "elections")

  task live { await Server.follow_changes() }

  <div class="shell">
    <header>
      <a class="brand" href="/"><Icon name={icons.vote}/>"One Person, One Office"</a>
      <nav>
        <a href="/" aria-current={if @section == "elections" { "page" }}>
          <Icon name={icons.list_ordered}/>"Elections"
        </a>
        if @is_officer {
          <a href="/people" aria-current={if @section == "people" { "page" }}>
            <Icon name={icons.users}/>"People"
          </a>
        }
        <a href="/account" aria-current={if @section == "account" { "page" }}>
          <Icon name={icons.circle_user}/>"Account"
        </a>
      </nav>
      <div class="row">
        <span class="wide-only"><Named name={Name.unnumbered(@name)}/></span>
        <button class="ghost" on.click={Server.sign_out("/")}>"Sign out"</button>
      </div>
    </header>
    <main class="flow">children()</main>
  </div>
}

// An input and its label. If what's typed is refused, Stet puts the reason after the label, inside
// the div.
pub view Field(label: Str, ...input) {<div><label>{label} <input .../></label></div>}

// Draws a name or a title, which may be written from right to left. An alert would give this a
// column of its own, so use `direction.isolated` there.
pub view Isolated(text: Str) { <bdi>{direction.confined(text)}</bdi> }

// A name with its circle.
pub view Named(name: Name) {
  <span class="person">
    <Avatar name={name.plain}/><span class="name"><Isolated text={name.shown}/></span>
  </span>
}

// The first row of an office's card, which `children` ends. `place` counts from 1, for the most
// senior office. A card that `is_nested` is part of a section, and has a heading of a lower level.
pub view OfficeHeading(
  title: Str,
  seats: Int,
  place: Int? = none,
  is_nested: Bool = false,
  children: view(),
) {
  <div class="row">
    if place is some(number) { <span class="place">{number}</span> }
    if is_nested {
      <h3 class="office"><Isolated text={title}/></h3>
    } else {
      <h2 class="office"><Isolated text={title}/></h2>
    }
    <SeatsBadge seats={seats}/>
    children()
  </div>
}

// Goes beside an office's title.
pub view SeatsBadge(seats: Int) {
  if seats > 1 { <span class="badge seats">"{seats} seats"</span> }
}
