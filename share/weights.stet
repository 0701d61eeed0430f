// Weights are kept in whole grams, so that sums are exact. People read and type them in kilograms.

// Nothing that's carried weighs over 100 kg, so a larger number is grams typed as kilograms.
pub type Grams = Int where 0 <= it <= 100_000

// A weight in a form's field.
pub data Weight { grams: Grams }

pub Weight is Shown {
  fn text(self) -> Text { in_kilograms(@grams) }
}

pub Weight is FromText {
  misfit = "must be a weight of up to 100 kg, such as 1.2 or 450 g"

  fn read(text: Str) -> Weight? { Weight { grams: try Grams.of(try read_grams(text)) } }
}

// Gives a weight as it's shown, such as "1.25 kg".
pub fn kg(grams: Int) -> Text { "{in_kilograms(grams)} kg" }

fn in_kilograms(grams: Int) -> Text {
  (whole, rest) = (grams / 1000, grams % 1000)
  if rest == 0 { return "{whole}" }
  if rest % 100 == 0 { return "{whole}.{rest / 100}" }
  if rest % 10 == 0 { "{whole}.{(rest / 10).zero_pad(2)}" } else { "{whole}.{rest.zero_pad(3)}" }
}

type Kilograms = Decimal(3)

// Swedes write a decimal comma, and their phones' keypads have no point.
fn read_grams(typed: Str) -> Int? {
  text = typed.trim().lower_ascii().replace(",", ".")
  if not text.ends_with("kg") and text.strip_suffix("g") is some(grams) {
    return grams.trim().to_int()
  }

  number = text.strip_suffix("kg") else text
  (try Kilograms.read(number.trim())).units
}
