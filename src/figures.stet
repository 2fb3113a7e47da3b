// How numbers are written on the screen.
import ./background { Tenths }

pub fn rounded(number: F64) -> Int { number.round().to_int() else panic("an estimate is finite") }

// A stake's name, from its position.
pub fn letter(index: Int) -> Text { "{Char(u8('A' + index))}" }

pub fn signed(number: Int) -> Text { "{if number > 0 { "+" } else { "" }}{number.with_commas()}" }

pub fn sigmas(tenths: Tenths) -> Text {
  "{if tenths < 0 { "-" } else { "" }}{tenths.abs() / 10}.{tenths.abs() % 10}σ"
}

test signed {
  1200 => "+1,200"
  0    => "0"
  -3   => "-3"
}

test sigmas {
  30  => "3.0σ"
  0   => "0.0σ"
  -4  => "-0.4σ"
  -21 => "-2.1σ"
}
