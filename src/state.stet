// What the server saves, and the rules that it follows. Rows are held in memory, and each change is
// synced to a log on disk before the reply is sent.
import server/members
import server/saved_state
import server/store
import ../share/dish { Dish }
import ./roles { Role }

// A form shows the message that follows each `where`.
pub type UserName = Text
  where not it.is_blank() and it.char_count() <= 100, "Enter a name of up to 100 characters."

pub type DinerName = Text
  where not it.is_blank() and it.char_count() <= 40, "Enter a name of up to 40 characters."

pub data Diner {
  name: DinerName = "The Supper Stop",
  zone: Text? = none,
  is_taking_orders: Bool = true,
}

pub data Listing { dish: Dish, is_sold_out: Bool = false }

pub type State {
  // By user id. Show these to others, and not email addresses.
  pub names: store.Table<Text, UserName> = store.Table(),
  pub diner: Diner = Diner {},
  pub menu: store.Table<Text, Listing> = store.Table(),  // by id
}

pub State is store.Tables

pub const database = saved_state.Database<State>.new()

// Users sign in with an email address that they've shown is theirs. Their session is in a cookie.
pub const store_options: saved_state.Options = saved_state.Options {
  members: members.Options {
    token_transport: :cookie,
    names: :confirmed_emails,
    // So that an admin who leaves can be removed by another. Any admin can then demote or disable
    // the rest, so say that in your README.
    top_role: Role.admin.rank(),
  },
}

pub State is saved_state.Stored {
  keeps_members = true
  keeps_jobs = true
  staff_role = Role.cook.rank()  // The lowest rank for an export that takes `Staff`.

  // This runs after every change, whichever mutation, job or sign-up made it. If a rule is broken,
  // nothing is saved.
  fn rules(before: State, after: State, edit tx: saved_state.Tx) {
    State { names, diner, menu } = after
    is_cook = tx.role >= Role.cook.rank()

    only_own_name = names.all_changes(before.names, (member_id, _, _) => member_id == tx.user_id)
    tx.guard_rule("only a cook can set someone else's name", only_own_name or is_cook)

    is_same_menu = menu.all_changes(before.menu, (_, _, _) => false)
    kept_menu = tx.keeps_rule("only a cook can change the menu", is_cook or is_same_menu)
    proved require kept_menu

    kept_diner = tx.keeps_rule("only a cook can change the diner", is_cook or diner == before.diner)
    proved require kept_diner
  }
}
