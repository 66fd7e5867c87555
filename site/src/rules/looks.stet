// The choices that change how a child or a coat is drawn, and nothing else.
import json { Json }

pub table Color | label: Str | paint: Literal {
  red           | "Red"      | "#c8402f"
  orange        | "Orange"   | "#e0772c"
  yellow        | "Yellow"   | "#e3ae24"
  moss          | "Moss"     | "#7f9a3a"
  green         | "Green"    | "#2f7d55"
  teal          | "Teal"     | "#22949b"
  sky           | "Sky"      | "#5fa3dd"
  navy          | "Navy"     | "#3c569c"
  plum          | "Plum"     | "#8a4d9e"
  pink          | "Pink"     | "#dd7a9c"
  brown         | "Brown"    | "#96653f"
  gray          | "Gray"     | "#767d87"
}

pub table Cut | label: Str {
  duffle      | "Duffle"
  puffer      | "Puffer"
  parka       | "Parka"
  peacoat     | "Peacoat"
}

pub table Hair | label: Str {
  short        | "Short"
  curls        | "Curls"
  bob          | "Bob"
  braids       | "Braids"
  bunches      | "Bunches"
}

pub table HairColor | label: Str | paint: Literal {
  black             | "Black"    | "#2b2321"
  brown             | "Brown"    | "#694228"
  ginger            | "Ginger"   | "#bd5a25"
  blond             | "Blond"    | "#d9ae58"
}

pub table Skin | label: Str | paint: Literal {
  fair         | "Fair"     | "#f3cbae"
  golden       | "Golden"   | "#e3b083"
  tan          | "Tan"      | "#c68b5e"
  deep         | "Deep"     | "#8f5b3a"
}

// A child's `color` is that of their shirt, their marks and their line on the chart.
pub data Look {
  color: Color = :red,
  hair: Hair = :short,
  hair_color: HairColor = :brown,
  skin: Skin = :golden,
}

pub Look is Json
pub Cut is Json

// Returns the color that's been used least, so that a newcomer stands out.
pub fn fresh_color(used: [Color]) -> Color {
  Color.all.min_by(color => used.count(other => other == color)) else :red
}

expect fresh_color([:red, :yellow]) == :orange
