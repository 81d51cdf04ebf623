// Reads the numbers in a sheet's cells, which are written the US way.

// Turns "$1,200.50" into "1200.50". It's none if a comma doesn't set off thousands, since "1,5" may
// mean one and a half, or if a point might, as in "1.200".
pub fn plain_number(cell: Str) -> Text? {
  bare = cell.strip_prefix("$") else cell
  (whole, fraction) = bare.cut('.')
  groups = whole.split(',').list()
  could_be_thousands = groups[0].to_int() is some(1..=999)
  if groups.size > 1 and not could_be_thousands { return none }
  if groups.size == 1 and could_be_thousands and fraction?.size == 3 { return none }
  if groups[1..].any(group => group.size != 3) or (fraction else "").has(',') { return none }
  bare.replace(",", "")
}

expect plain_number("$1,200.50") == "1200.50"
expect plain_number("1,5") is none
expect plain_number("1.200,5") is none
expect plain_number("1,234,567") == "1234567"
expect plain_number("1234,500") is none
expect plain_number("1.200") is none
expect plain_number("0.500") == "0.500"
