// How a sample's color is described.

pub type DeltaE = Decimal(2)

// How far the instrument says that a sample's color is from its target.
pub type Reading = DeltaE where 0 <= it <= 99.99, "Enter a reading from 0.00 to 99.99."

// The family that a target shade is in. Its swatch helps people to find the cloth, and says nothing
// of how well that was dyed.
pub table Hue | label: Str | swatch: Literal {
  red         | "Red"      | "#b5363c"
  orange      | "Orange"   | "#d4702c"
  yellow      | "Yellow"   | "#dcb43c"
  green       | "Green"    | "#55804f"
  teal        | "Teal"     | "#2c7f84"
  blue        | "Blue"     | "#34508f"
  purple      | "Purple"   | "#6f4a88"
  pink        | "Pink"     | "#d98fa2"
  brown       | "Brown"    | "#80593c"
  white       | "White"    | "#eee8da"
  gray        | "Gray"     | "#8a8d91"
  black       | "Black"    | "#26272b"
}

// What a report or a tolerance covers: one family, or all colors if it's none.
pub type Family = Hue?

pub fn family_label(family: Family) -> Text { Text(family?.label else "All colors") }
