// The colors that packets get, in turn. Neighbors are far apart, so that this week's can't be taken
// for last week's. site/style.css has each one's shade.

pub table Color | label: Str {
  tangerine     | "Tangerine"
  bluebird      | "Bluebird"
  lemonade      | "Lemonade"
  bubblegum     | "Bubblegum"
  spearmint     | "Spearmint"
  lilac         | "Lilac"
  watermelon    | "Watermelon"
  lagoon        | "Lagoon"
  butterscotch  | "Butterscotch"
  key_lime      | "Key Lime"
}

// The color and the name of the packet that follows this many others. Once the colors have all been
// used, they come round again with a number.
pub fn after(issued: Size) -> (Color, Text) {
  (color, round) = (Color.all[issued % Color.all.size], issued / Color.all.size + 1)
  (color, if round == 1 { Text(color.label) } else { "{color.label} {round}" })
}

expect after(0) == (:tangerine, "Tangerine") and after(9) == (:key_lime, "Key Lime")
expect after(10) == (:tangerine, "Tangerine 2") and after(21) == (:bluebird, "Bluebird 3")
expect Set.of(List.filled_by(100, issued => after(issued).1)).size == 100
