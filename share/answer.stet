// What a check says to do with a production lot.

pub table Answer | label: Str {
  ship           | "Ship"
  hold           | "Hold"
}
