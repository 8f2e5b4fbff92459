// Lengths of books are exact to a hundredth of a foot, so no total is ever off by a rounding.
pub type Feet = Decimal(2)

// The heights of books, and of the openings that they stand in.
pub type Inches = Decimal(1)
pub type Height = Inches where 1 <= it <= 60, "Enter a height from 1 to 60 inches."

pub fn show_feet(length: Feet) -> Text {
  "{length.text().without_trailing_zeros().with_commas()} ft"
}

pub fn show_inches(height: Inches) -> Text { "{height.text().without_trailing_zeros()} in" }

pub fn show_opening(height: Inches) -> Text {
  "{height.text().without_trailing_zeros()}-inch opening"
}

expect show_feet(1200) == "1,200 ft" and show_feet(2.50) == "2.5 ft" and show_feet(0) == "0 ft"
expect show_inches(10) == "10 in" and show_inches(11.5) == "11.5 in"
