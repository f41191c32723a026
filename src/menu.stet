// The menu, which everyone reads and the cooks keep.
import server/backend { User }
import ../share/dish { Dish }
import ./state { Listing, State }

pub data MenuItem { key id: Text, dish: Dish, is_sold_out: Bool }

fn MenuItem.new(id: Str, listing: Listing) -> MenuItem {
  MenuItem { id, dish: listing.dish, is_sold_out: listing.is_sold_out }
}

// What keeps longest comes first, so that narrowing a window adds dishes at the end.
export query list(_user: User, db: State) -> List<MenuItem> {
  items = db.menu.all().map(row => MenuItem(row.key(), row.value()))
  items.sorted_by(item => -item.dish.keep_minutes)
}
