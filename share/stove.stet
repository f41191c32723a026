// How much room the stove has, and which start each dish is booked for. The page and the server both
// ask this file.

pub type StoveLimit = Int where 1 <= it <= 50, "Enter a whole number from 1 to 50."
