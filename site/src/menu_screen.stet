// The menu, with how long each dish cooks and keeps.
import ../../src/menu
import ./layout { Shell }

view MenuScreen() at "/menu" in Shell {
  live items = await Server.menu.list()

  <title>"Menu"</title>
  <main class="flow">
    <h1>"Menu"</h1>
    if @items.is_empty() { <p class="empty">"There's nothing on the menu yet."</p> }
    <ul class="list">
      for item in @items { <li>{item.dish.name}</li> }
    </ul>
  </main>
}
