// What the line's form and the billing form have in common.
import ../rules/price { Amount, Money, Percent, Rate }

// Why a form can't be saved, in words for the studio.
pub data Refusal { message: Text }

// A price, a cost or a discount is typed as a figure, and this says what the figure means. A
// discount may be larger than any price, so each form puts the result in a type of its own.
pub table Pricing | title: Str {
  fixed           | "Fixed"
  percent         | "Percent"
}

// The field holds Money either way, so 12.5% is typed just as $12.50 is.
pub fn figure_of(rate: Percent) -> Amount { Money.units(rate.units) }

pub fn percent_of(figure: Money) -> Percent {
  Percent.of(Rate.units(figure.units))
    else fail Refusal { message: "A percentage can't be over 100." }
}
