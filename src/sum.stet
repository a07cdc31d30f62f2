// Adds up decimal figures exactly, however many digits they have.
//
// The digits are kept in columns on each side of the point, and nothing is carried until the sum is
// written. So adding a figure takes time for its own digits, even if the sum has millions.

const column_digits = 18
const column_base = 1_000_000_000_000_000_000

pub type Sum { whole: Columns, fraction: Columns, decimals: Size }

// The columns on one side of the point, going away from it. Nearly every figure needs only the
// first, so that one isn't in the list. A cell has fewer than 2^63 parts, so a column fits in an
// i128.
type Columns { first: i128 = 0, rest: List<i128> = [] }

pub fn Sum.zero() -> Sum { Sum { whole: Columns {}, fraction: Columns {}, decimals: 0 } }

// Reads a number that `Cell.parse` has accepted, such as `-12.50`.
pub fn Sum.of(figure: [u8]) -> Sum {
  sign = if figure.first() == '-' { -1 } else { 1 }
  unsigned = if figure.first() is some('-' | '+') { figure[1..] } else { figure }
  (whole, after_point) = unsigned.cut('.')
  fraction = after_point else []
  Sum {
    whole: Columns.of(whole.size, start => {
      end = whole.size - start
      sign * number_in(whole[max(end - column_digits, 0)..end])
    }),
    fraction: Columns.of(fraction.size, start => {
      digits = fraction[start..].first_items(column_digits)
      sign * number_in(digits) * 10.pow(column_digits - digits.size)
    }),
    decimals: fraction.size,
  }
}

// `column` is given the number of digits between the point and a column.
fn Columns.of(digit_count: Size, column: fn(Int) -> Int) -> Columns {
  var columns = Columns { first: if digit_count > 0 { column(0) } else { 0 } }
  for start in column_digits..digit_count by column_digits { columns.rest.push(column(start)) }
  columns
}

fn number_in(digits: [u8]) -> Int {
  digits.parse_digits(10) else panic("a figure isn't a number")
}

// Adds `other` a number of times.
pub fn Sum.add(edit self, other: Sum, times: Int) {
  @whole.add(other.whole, times)
  @fraction.add(other.fraction, times)
  @decimals = max(@decimals, other.decimals)
}

fn Columns.add(edit self, other: Columns, times: Int) {
  @first += other.first * times
  for at, column in other.rest {
    if at == @rest.size { @rest.push(0) }
    @rest[at] += column * times
  }
}

// Writes the sum with no plus sign or needless leading zero, and zero with no minus sign.
pub fn Sum.figure(self) -> Text {
  if @carried(1) is some(columns) { return @spelled(columns) }
  "-" + @spelled(@carried(-1) else panic("a sum is below zero and above it"))
}

// Returns the columns of the sum times `sign`, lowest first, with each one below the base. Returns
// none if that number is negative.
fn Sum.carried(self, sign: Int) -> List<Int>? {
  var columns = List<Int>(), carry: i128 = 0
  for column in reverse @fraction.rest { carry = push_column(edit columns, carry + column * sign) }
  carry = push_column(edit columns, carry + @fraction.first * sign)
  carry = push_column(edit columns, carry + @whole.first * sign)
  for column in @whole.rest { carry = push_column(edit columns, carry + column * sign) }
  if carry < 0 { return none }
  while carry > 0 { carry = push_column(edit columns, carry) }
  columns
}

// Returns what is carried to the next column.
fn push_column(edit columns: List<Int>, amount: i128) -> i128 {
  columns.push(Int(amount.floor_mod(column_base)))
  amount.floor_div(column_base)
}

fn Sum.spelled(self, columns: [Int]) -> Text {
  point = 1 + @fraction.rest.size
  (fraction, whole) = (columns[..point], columns[point..])
  var text = ""
  if whole.find_last_where(column => column != 0) is some(top) {
    text.add_int(whole[top])
    for column in reverse whole[..top] { text.add(column.zero_pad(column_digits)) }
  } else {
    text.push('0')
  }

  if @decimals > 0 {
    text.push('.')
    end = text.size + @decimals
    for column in reverse fraction { text.add(column.zero_pad(column_digits)) }
    text.truncate(end)
  }

  text
}
