// How a dish is drawn, wherever it appears.
import ../../share/dish { Dish }

// A dish's picture and its name, with a line of small print.
pub view DishTitle(dish: Dish, detail: Str) {
  <span class="dish">
    <span class="plate" aria-hidden="true">{dish.picture.emoji}</span>
    <span>
      <strong class="dish-name">{dish.name}</strong>
      if not detail.is_empty() { <small class="muted">{detail}</small> }
    </span>
  </span>
}
