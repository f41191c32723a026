// The dialog in which a cook cancels an order, and says why.
import calls
import widgets/dialog
import ../../src/kitchen
import ../../src/tickets { Ticket }
import ./kitchen_ticket { name_of }
import ./layout { Field }

// This is drawn even while it's closed, so as to notice a change from just before it opened.
pub view CancelDialog(ticket: Ticket, is_open: Bool, on.close) {
  live decision = calls.deciding_on(ticket)

  if is_open {
    <dialog.Dialog aria-label="Cancel an order" on.close={on.close()}>
      <form on.submit={await Server.kitchen.cancel(@decision.seen, form)}>
        <h2>"Cancel {name_of(ticket)}?"</h2>
        <Field label="Tell the driver why" name="reason" required autofocus/>
        <footer>
          <button type="button" on.click={on.close()}>"Keep it"</button>
          <button class="danger">"Cancel it"</button>
        </footer>
      </form>
    </dialog.Dialog>
  }
}
