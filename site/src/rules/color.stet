// The colors that a chart can give a light. They're listed from the one that carries farthest to
// the one that carries least, since a colored filter passes only part of a lamp's light.
pub table Color | letters: Str | title: Str | paint: Literal {
  white         | "W"          | "White"    | "#fff1c2"
  yellow        | "Y"          | "Yellow"   | "#ffdd3c"
  amber         | "Am"         | "Amber"    | "#ffb830"
  orange        | "Or"         | "Orange"   | "#ff9440"
  red           | "R"          | "Red"      | "#ff5a5f"
  green         | "G"          | "Green"    | "#35e08d"
  blue          | "Bu"         | "Blue"     | "#5aa7ff"
  violet        | "Vi"         | "Violet"   | "#c08bff"
}
