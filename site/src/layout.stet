// What the screens share.
import avatar { Avatar }
import icons { Icon }
import router
import widgets/dialog
import widgets/toasts
import ../../src/account
import ../../src/diner
import ./connection
import ./sign_in { SignInAgain }

// Goes around every screen.
pub view Layout(children: view()) {
  <title>"Supper for Uncertain Arrivals"</title>
  if Server.session_ended { <SignInAgain/> }

  // An invisible screen keeps its typing and its scroll position.
  <div class.signed-out={Server.session_ended}>children()</div>

  // The last title wins, and the screen's may be private.
  if Server.session_ended { <title>"Sign in again"</title> }
}

// Goes around the screens that need an account.
pub view Shell(children: view()) in Layout {
  live name = await Server.account.my_name()
  live details = await Server.diner.details()
  live is_cook = await Server.account.is_cook()
  live clock = await Server.diner.clock()

  task live { await Server.follow_changes() }

  // This is here and not in each screen, since Back redraws a screen from its old results.
  task watch_connection {
    restart on @clock.now

    connection.hear(@clock)
  }

  <div class="shell">
    <header>
      <a class="brand" href="/" aria-label={@details.name}>
        <Icon name={icons.soup}/><span>{@details.name}</span>
      </a>
      <nav>
        if @is_cook {
          <NavLink screen="kitchen" icon={icons.chef_hat} label="Kitchen"/>
          <NavLink screen="menu" icon={icons.book_open} label="Menu"/>
          <NavLink screen="history" icon={icons.receipt} label="History"/>
          <NavLink screen="people" icon={icons.users} label="People"/>
          <NavLink screen="diner" icon={icons.store} label="Diner"/>
        } else {
          <NavLink screen="order" icon={icons.utensils} label="Order"/>
          <NavLink screen="orders" icon={icons.truck} label="My orders"/>
        }
      </nav>
      <a class="row account-link" href="/account" aria-label="Your account">
        <Avatar name={@name}/>
        <span class="wide-only">{@name}</span>
      </a>
    </header>
    children()
  </div>
  <dialog.ConfirmDialog/>
  <toasts.ToastList/>
}

view NavLink(screen: Str, icon: icons.Drawing, label: Str) {
  <a href="/{screen}" aria-current={if router.segments().first() == screen { "page" }}>
    <Icon name={icon}/>
    {label}
  </a>
}

// An input and its label. If what's typed is refused, Stet puts the reason after the label, inside
// the div.
pub view Field(label: Str, ...input) {<div><label>{label} <input .../></label></div>}
