// Reading an encore's number from the page's address, or from the box for one.
import ./encores { Encore }

pub const no_such_encore = "Encores go from 1 to {encores.last}."

// What the part of an address after its # asks for.
pub type Request = nothing | encore(Encore) | no_such_encore

pub fn read(fragment: Str) -> Request {
  if not fragment.starts_with("encore") { return :nothing }
  digits = fragment.strip_prefix("encore-") else return :no_such_encore
  :encore(read_number(digits) else return :no_such_encore)
}

pub fn read_number(digits: Str) -> Encore? { Encore.of(try digits.parse_digits(10)) }

// The address that's shown during an encore opens that same one.
pub proof fn reads_back(encore: Encore) { claim read("encore-{encore}") == :encore(encore) }

test read_number {
  "1"                         => 1
  "007"                       => 7
  "999"                       => 999
  "0000000000000000000000037" => 37
}

test "anything but a whole number from 1 to 999 is no encore" {
  text = each("0", "1000", "2.5", "-3", "+3", "1e2", "3 7", "warmth", "", "18446744073709551617")
  expect read_number(text) is none and read("encore-{text}") == :no_such_encore
}

test read {
  "encore-37" => :encore(37)
  "encore37"  => :no_such_encore
  ""          => :nothing
  "map"       => :nothing
}
