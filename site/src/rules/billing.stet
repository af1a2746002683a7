// What the studio sets to get from a quote's subtotal to what the client pays. It's kept beside the
// quote and not in it, so it has no say in the client's level or extras.
import json { Json }
import ./line { Level }
import ./price { Money, Percent }
import ./schedule { Schedule }

// A level that has no discount has 0.
pub data LevelDiscounts { basic: Percent = 0, standard: Percent = 0, full: Percent = 0 }
pub LevelDiscounts is Json

pub fn LevelDiscounts.at(self, level: Level) -> Percent {
  claim result == [@basic, @standard, @full][Int(level)]

  match level {
    :basic => @basic
    :standard => @standard
    :full => @full
  }
}

pub type MoneyOff = Money where it >= 0, "A discount can't be below 0."

// A percentage is taken of what's left after the level's discount.
pub type Reduction = fixed(MoneyOff) | percent(Percent)
pub Reduction is Json

pub data AgreedDiscount { label: Text = "", reduction: Reduction = :fixed(0) }
pub AgreedDiscount is Json

pub fn AgreedDiscount.is_set(self) -> Bool { @reduction != :fixed(0) and @reduction != :percent(0) }

pub type FineRate = Decimal(3)
pub type TaxRate = FineRate where 0 <= it <= 100, "Enter a percentage from 0 to 100."

pub data Tax { name: Text, rate: TaxRate }
pub Tax is Json

pub data Billing {
  level_discounts: LevelDiscounts = LevelDiscounts {},
  agreed: AgreedDiscount = AgreedDiscount {},
  tax: Tax? = none,
  schedule: Schedule = Schedule.empty(),
}

pub Billing is Json
