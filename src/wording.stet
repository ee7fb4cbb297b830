// How numbers and sentences are printed.
import unicode/wrapping
import ./road { Miles }

const page_width = 80.0

pub fn rounded(number: F64) -> Text { number.to_fixed(0) }

pub fn short<D: Decimal>(number: D) -> Text { number.text().without_trailing_zeros() }

pub fn mile(miles: Miles) -> Text { "mile {short(miles)}" }

pub fn heading(title: Str) -> Text { "{title}\n{"=".repeat(title.char_count())}\n" }

pub fn paragraph(text: Str) -> Text {
  wrapping.at_spaces(text, page_width, word => F64(word.char_count())).join("\n") + "\n"
}
