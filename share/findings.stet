// What an explanation says of a table's data.
pub table Finding  | label: Str {
  correct          | "The data is correct"
  needs_correcting | "The data needs correcting"
}
