// A dish, as the menu lists it and as an order remembers it. A form shows the message that follows
// each `where`.

pub type DishName = Text
  where not it.is_blank() and it.char_count() <= 60, "Enter a name of up to 60 characters."

pub type Description = Text where it.char_count() <= 160, "Keep this to 160 characters."
pub type Minutes = Int where 1 <= it <= 720, "Enter from 1 to 720 minutes."

pub type Dollars = Decimal(2)
pub type Price = Dollars where 0.00 <= it <= 999.99, "Enter a price from 0 to 999.99."

pub table Picture | emoji: Str {
  plate           | "🍽️"
  stew            | "🍲"
  chili           | "🌶️"
  pie             | "🥧"
  roast           | "🍖"
  chicken         | "🍗"
  steak           | "🥩"
  burger          | "🍔"
  sandwich        | "🥪"
  pasta           | "🍝"
  salad           | "🥗"
  pancakes        | "🥞"
  eggs            | "🍳"
  fries           | "🍟"
  coffee          | "☕"
}

pub data Dish {
  name: DishName,
  description: Description = "",
  picture: Picture = :plate,
  price: Price,
  cook_minutes: Minutes,
  keep_minutes: Minutes,  // how long it stays good once it's made
}

pub fn Dish.cook_time(self) -> Duration { 1m * @cook_minutes }
pub fn Dish.keep_time(self) -> Duration { 1m * @keep_minutes }
