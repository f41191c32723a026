// What cooks and admins do to other people's accounts. Each can change those of a lower rank, and
// admins can also demote or disable each other. Nobody can change their own, so an admin is always
// left.
//
// Nothing here sets a password or an address, since whoever can do that can sign in as anyone, and
// read what's private to them. People choose their own passwords, by a link that's mailed to them.
import calls
import fields
import server/backend { After, Staff, Tx, User }
import server/members
import server/password_reset
import ./access
import ./account
import ./account { UserName }
import ./account_mail
import ./progress
import ./roles
import ./roles { Role }
import ./state { database, State }

// If the role went to whoever joined first, a stranger could take over a new server. If no admin
// can sign in, a new ADMIN_EMAIL adds another, who can then disable the old ones.
pub fn add_first_admin() {
  members.add_admin_from_env_with(
    "ADMIN_EMAIL",
    "ADMIN_PASSWORD",
    database,
    Role.admin.rank(),
    (draft, admin) => { draft.state.names.insert(admin.id, "Admin") },
  )
}

pub data Person {
  key id: Text,
  name: Text,
  email: Text,
  role: Role,
  is_invited: Bool,
  is_disabled: Bool,
  may_change: Bool,
}

pub Person is fields.Fields

export query list(staff: Staff) -> List<Person> {
  database.members().list().items.map(member => Person {
    id: member.id,
    name: account.name_of(database.state(), member.id),
    email: member.name,
    role: roles.with_rank(member.role),
    is_invited: member.invited,
    is_disabled: member.disabled,
    may_change: member.role < staff.role
      or (member.role == staff.role and staff.role >= Role.admin.rank() and member.id != staff.id),
  })
}

// Adds a member, and mails them a link. Until they've used it, inviting them again sends a new one.
// Checking the mail settings needs a port, which a transaction can't use. So this returns `After`,
// and Invitation's `save` is the transaction.
export mutation invite(_: Staff, name: UserName, email: Text, role: Role) -> After<Invitation, ()> {
  account_mail.check_can_send()
  After(Invitation { name, email, role })
}

data Invitation { name: UserName, email: Text, role: Role }

Invitation is backend.Change {
  fn save(self, staff: Staff, edit db: State, edit tx: Tx) {
    if @role is not :driver { roles.check_at_least(staff.role, :admin) }
    member = password_reset.invite(edit tx, @email, members.as_staff(staff), database)
    members.set_role(edit tx, member.id, @role.rank(), members.as_staff(staff), database)
    db.names.put(member.id, @name)
  }
}

// Removes someone who hasn't accepted, which ends their link and frees their address.
export mutation withdraw(staff: Staff, edit db: State, edit tx: Tx, id: Text) {
  members.withdraw_invitation(edit tx, id, members.as_staff(staff), database)
  db.names.remove(id)
}

export mutation set_role(staff: Staff, edit _db: State, edit tx: Tx, id: Text, role: Role) {
  roles.check_at_least(staff.role, :admin)
  members.set_role(edit tx, id, role.rank(), members.as_staff(staff), database)
}

// How many orders would be canceled by disabling this person.
export query waiting_orders(staff: Staff, db: State, id: Text) -> Int {
  waiting_ids(db, User.of_staff(staff), id).size
}

// For someone who has left. They're signed out and can't sign in, and their orders that haven't
// been started are canceled. `expected_orders` is how many of those the cook was told of. Its
// default skips that check. That's for enabling, which cancels nothing, and for a tab that's been
// open since before cooks were asked.
export mutation set_disabled(
  staff: Staff,
  edit db: State,
  edit tx: Tx,
  id: Text,
  is_disabled: Bool,
  expected_orders: Int? = none,
) {
  claim if succeeds and is_disabled {
    every order_id: Text { not db.is_waiting_for(id, order_id) }
  }

  // Every other order is untouched, as they all are when someone is enabled.
  claim if succeeds {
    every order_id: Text {
      if is_disabled and (old db).is_waiting_for(id, order_id) {
        state.is_canceled_for_disabling(old db, db, order_id, (old tx).now)
      } else {
        identical(db.orders.row(order_id), (old db).orders.row(order_id))
      }
    }
  }

  if is_disabled {
    members.disable(edit tx, id, members.as_staff(staff), database)
    ids = waiting_ids(db, User.of_staff(staff), id)
    if expected_orders is some(count) and count != ids.size {
      fail calls.invalid("Their orders have just changed, so they weren't disabled. Try again.")
    }

    cancel_for_disabling(edit db, User.of_staff(staff), ids, tx.now)
  } else {
    members.enable(edit tx, id, members.as_staff(staff), database)
  }
}

fn waiting_ids(db: State, cook: User, driver_id: Str) -> List<Text> {
  claim if succeeds {
    every id: Text { result.has(id) == db.is_waiting_for(driver_id, id) }
  }

  open = db.open_ids(driver_id)
  var waiting = List<Text>()
  for done, id in open {
    invariant every other: Text {
      waiting.has(other) == (open[..done].has(other) and db.order(other)?.meal.ready_at is none)
    }

    (_, saved) = access.open_order(db, cook, id)
    if not saved.meal.is_started() { waiting.push(id) }
  }

  waiting
}

fn cancel_for_disabling(edit db: State, cook: User, ids: [Text], now: Moment) {
  claim if succeeds { state.only_cancels_for_disabling(old db, db, ids, now) }

  for done, id in ids {
    invariant state.only_cancels_for_disabling(old db, db, ids[..done], now)

    (driver_id, saved) = access.open_order(db, cook, id)
    progress.end(edit db, id, driver_id, saved, :canceled_by_cook("Account disabled"), now)
  }
}
