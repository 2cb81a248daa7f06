// What an inspector says of a piece of cloth.

pub table Mark | label: Str {
  passed       | "Pass"
  failed       | "Fail"
}
