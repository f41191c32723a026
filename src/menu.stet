// The menu, which everyone reads and the cooks keep.
import calls { Edit, Seen }
import fields
import unicode
import server/backend { Staff, Tx, User }
import ../share/dish { Dish }
import ./sample_menu
import ./state { Listing, State }

pub data MenuItem { key id: Text, dish: Dish, is_sold_out: Bool }

pub MenuItem is fields.Fields

fn MenuItem.new(id: Str, listing: Listing) -> MenuItem {
  MenuItem { id, dish: listing.dish, is_sold_out: listing.is_sold_out }
}

pub spec fn is_listed(db: State, item: MenuItem) -> Bool {
  db.menu.row(item.id) == Listing { dish: item.dish, is_sold_out: item.is_sold_out }
}

// What keeps longest comes first, so that narrowing a window adds dishes at the end.
export query list(_user: User, db: State) -> List<MenuItem> {
  claim succeeds and every item in result { is_listed(db, item) }

  items = db.menu.all().map(row => MenuItem(row.key(), row.value()))
  items.sorted_by(item => -item.dish.keep_minutes)
}

export mutation add(_cook: Staff, edit db: State, edit tx: Tx, dish: Dish) {
  id = tx.new_id()
  check_name_is_free(db, id, dish.name)
  db.menu.insert(id, Listing { dish })
}

export mutation add_samples(_cook: Staff, edit db: State, edit tx: Tx) {
  if db.menu.size() > 0 { fail calls.invalid("The menu already has dishes on it.") }
  for sample in sample_menu.dishes { db.menu.insert(tx.new_id(), Listing { dish: sample }) }
}

// Each order has its own copy of its dish, so neither this nor `remove` changes an order.
export mutation update(_cook: Staff, edit db: State, id: Text, change: Edit<Dish>) -> Dish {
  var listing = find(db, id)
  listing.dish = change.over(listing.dish)
  check_name_is_free(db, id, listing.dish.name)
  db.menu.put(id, listing)
  listing.dish
}

export mutation set_sold_out(_cook: Staff, edit db: State, id: Text, is_sold_out: Bool) {
  db.menu.put(id, Listing { ..find(db, id), is_sold_out })
}

export mutation remove(_cook: Staff, edit db: State, seen: Seen<MenuItem>) {
  id = seen.value.id
  seen.check_unchanged(MenuItem(id, find(db, id)))
  db.menu.remove(id)
}

fn find(db: State, id: Str) -> Listing {
  db.menu.get(id) else fail calls.not_found("That dish has been taken off the menu.")
}

// The kitchen goes by a dish's name, so no two may share one.
fn check_name_is_free(db: State, id: Str, name: Str) {
  for row in db.menu.all() {
    if row.key() != id and unicode.name_key(row.value().dish.name) == unicode.name_key(name) {
      fail calls.invalid("Another dish already has that name.", field: "name")
    }
  }
}
