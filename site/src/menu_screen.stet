// The menu, with how long each dish cooks and keeps. A cook can change it here.
import calls
import icons { Icon }
import extra/data_table
import widgets/dialog
import widgets/menus
import ../../share/direction { isolated }
import ../../src/account
import ../../src/menu { MenuItem }
import ./dish_forms { DishEditor, NewDishForm }
import ./dish_parts { DishTitle }
import ./flips
import ./layout { Shell }
import ./words

view MenuScreen() at "/menu" in Shell {
  live items = await Server.menu.list()
  live is_cook = await Server.account.is_cook()
  var is_adding = false

  <title>"Menu"</title>
  <main class="flow">
    <header>
      <hgroup>
        <h1>"Menu"</h1>
        <p>"The longer a dish keeps, the wider the windows that it's offered for."</p>
      </hgroup>
      if @is_cook {
        <button class="primary" on.click={@is_adding = true}>
          <Icon name={icons.plus}/>"Add a dish"
        </button>
      }
    </header>
    if @items.is_empty() {
      <div class="empty">
        <p>"There's nothing on the menu yet."</p>
        if @is_cook {
          <button on.click={await Server.menu.add_samples()}>"Start with a sample menu"</button>
        }
      </div>
    } else {
      <MenuTable items={@items} is_cook={@is_cook}/>
    }
    if @is_adding { <NewDishForm on.close={@is_adding = false}/> }
  </main>
}

view MenuTable(items: List<MenuItem>, is_cook: Bool) {
  live columns = [
    data_table.column("dish.name", "Dish"),
    data_table.column("dish.cook_minutes", "Cooks in", width: 130, numeric: true),
    data_table.column("dish.keep_minutes", "Keeps for", width: 130, numeric: true),
    data_table.column("dish.price", "Price", width: 130, numeric: true),
    data_table.column("is_sold_out", "Sold out", width: 150),
    data_table.actions_column("Changes"),
  ]
  live table = data_table.table(items, item => item.id, @columns, is_paged: false)
  var edited_id: Text? = none

  <data_table.Table table={@table} label="Dishes">
    view cell(item, field) {
      match field {
        "dish.name" => <DishTitle dish={item.dish} detail={item.dish.description}/>
        "dish.cook_minutes" => "{words.length(item.dish.cook_time())}"
        "dish.keep_minutes" => "{words.length(item.dish.keep_time())}"
        "dish.price" => "{words.price(item.dish.price)}"
        "is_sold_out" => <SoldOutSwitch item={item} is_cook={is_cook}/>
        else => if is_cook {
          <DishActions item={item} on.choose={@edited_id = item.id}/>
        }
      }
    }
  </data_table.Table>
  if items.first_where(item => item.id == @edited_id) is some(edited) {
    <DishEditor item={edited} key={edited.id} on.close={@edited_id = none}/>
  }
}

view SoldOutSwitch(item: MenuItem, is_cook: Bool) {
  live is_on = Server.menu.set_sold_out.pending_for(item.id)?.is_sold_out else item.is_sold_out
  live flip = flips.guard(@is_on)

  <input
    type="checkbox"
    role="switch"
    aria-label="{item.dish.name} is sold out"
    checked={@is_on}
    disabled={not is_cook}
    on.change={
      @flip.check()
      Server.menu.set_sold_out(item.id, checked)
      @flip.allow(checked)
    }
  />
}

view DishActions(item: MenuItem, on.choose) {
  live decision = calls.deciding_on(item)

  fn remove() {
    detail = "Orders that have been placed for it will stand."
    if await dialog.confirm(
      "Take {isolated(item.dish.name)} off the menu?",
      detail,
      accept: "Remove",
      is_destructive: true,
    ) {
      await Server.menu.remove(@decision.seen)
    }
  }

  <menus.Menu class="ghost icon" aria-label="Change {item.dish.name}">
    view label() { <Icon name={icons.ellipsis}/> }
    <menus.MenuItem on.click={on.choose()}>"Edit"</menus.MenuItem>
    <menus.MenuItem on.click={await remove()}>"Take off the menu"</menus.MenuItem>
  </menus.Menu>
}
