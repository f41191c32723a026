// Dishes that a cook can start from. Their times are examples, and not advice on food safety.
import ../share/dish { Dish }

pub const dishes: List<Dish> = [
  Dish {
    name: "Beef stew",
    description: "Chuck, carrots and potatoes, with a slab of bread.",
    picture: :stew,
    price: 11.50,
    cook_minutes: 40,
    keep_minutes: 180,
  },
  Dish {
    name: "Three-bean chili",
    description: "Smoky and meatless, with cornbread.",
    picture: :chili,
    price: 9.75,
    cook_minutes: 25,
    keep_minutes: 150,
  },
  Dish {
    name: "Chicken pot pie",
    description: "Baked to order, under a butter crust.",
    picture: :pie,
    price: 12.00,
    cook_minutes: 35,
    keep_minutes: 60,
  },
  Dish {
    name: "Meatloaf and mash",
    description: "Two thick slices, with onion gravy.",
    picture: :roast,
    price: 12.50,
    cook_minutes: 25,
    keep_minutes: 45,
  },
  Dish {
    name: "Cheeseburger",
    description: "A third of a pound, with pickles and onion.",
    picture: :burger,
    price: 9.50,
    cook_minutes: 12,
    keep_minutes: 30,
  },
  Dish {
    name: "Eggs and toast",
    description: "Three eggs, any way you like them.",
    picture: :eggs,
    price: 7.25,
    cook_minutes: 8,
    keep_minutes: 15,
  },
  Dish {
    name: "Fries",
    description: "Cut by hand, and fried twice.",
    picture: :fries,
    price: 4.00,
    cook_minutes: 6,
    keep_minutes: 10,
  },
]
