// The dialogs in which a cook adds a dish or edits one.
import editing { Draft }
import widgets/dialog
import ../../share/dish { Dish, Picture }
import ../../src/menu { MenuItem }
import ./layout { Field }

pub view NewDishForm(on.close) {
  var draft = Draft<Dish>.blank()

  <dialog.Dialog aria-label="New dish" on.close={on.close()}>
    <form
      edits={edit @draft}
      key="new-dish"
      on.submit={
        await Server.menu.add(form)
        on.close()
      }
    >
      <h2>"New dish"</h2>
      <DishFields draft={edit @draft}/>
      <footer>
        <button type="button" on.click={on.close()}>"Cancel"</button>
        <button class="primary">"Add to the menu"</button>
      </footer>
    </form>
  </dialog.Dialog>
}

pub view DishEditor(item: MenuItem, on.close) {
  var draft = Draft.of(item.dish)

  <dialog.Dialog aria-label="Edit a dish" on.close={on.close()}>
    <form
      edits={edit @draft}
      key={item.id}
      on.submit={
        await Server.menu.update(item.id, form)
        on.close()
      }
    >
      <h2>"Edit a dish"</h2>
      <DishFields draft={edit @draft}/>
      <p class="muted">"Orders that have been placed keep their old price and times."</p>
      <footer>
        <button type="button" on.click={on.close()}>"Cancel"</button>
        <button class="primary">"Save"</button>
      </footer>
    </form>
  </dialog.Dialog>
}

view DishFields(edit draft: Draft<Dish>) {
  <Field label="Name" value={edit @draft.name} required autofocus/>
  <Field label="Description" value={edit @draft.description}/>
  <div class="pairs">
    <Field label="Minutes to cook" inputmode="numeric" value={edit @draft.cook_minutes} required/>
    <Field label="Minutes it keeps" inputmode="numeric" value={edit @draft.keep_minutes} required/>
    <Field label="Price in dollars" inputmode="decimal" value={edit @draft.price} required/>
    <label>
      "Picture"
      <select value={edit @draft.picture}>
        for picture in Picture.all {
          <option value={picture.name}>"{picture.emoji} {picture.name}"</option>
        }
      </select>
    </label>
  </div>
}
