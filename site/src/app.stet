// The page. Each screen is a view with an address. They're in the files that are imported here.
import calls { CallError }
import router
import site
import widgets/dialog
import ../../src/account
import ../../src/arrivals
import ../../src/orders
import ./layout { Layout, Shell }
import ./account_screen
import ./diner_screen
import ./history_screen
import ./kitchen_screen
import ./menu_screen
import ./my_orders_screen
import ./order_screen
import ./people_screen
import ./reset_screens
import ./welcome { Welcome }

const config = site.Config {}

// No screen sends a window that ends over twelve hours later without asking. The server only takes
// it if `was` is the saved one.
claim before Server.arrivals.revise(was, window, _) {
  window.latest - was.latest <= 12h or dialog.confirm("Move it that far?") returned true
}

// Sends each person to the screen that they most likely came for.
view Home() at "/" in Shell {
  live is_cook = await Server.account.is_cook()
  live open = await Server.orders.open()

  task redirect {
    router.replace(
      if @is_cook { "/kitchen" } else if @open.is_empty() { "/order" } else { "/orders" }
    )
  }
}

// This takes a screen's place if there's no such address, or if a query that the screen awaits is
// refused.
view ErrorPage(error: CallError) at else in Layout {
  // If a session has just ended, the layout is already offering a sign-in.
  if error.kind is :signed_out and not Server.session_ended {
    <Welcome/>
  } else {
    <main class="flow narrow">
      <h1>{error.message}</h1>
      <a href="/">"Back to the diner"</a>
    </main>
  }
}
