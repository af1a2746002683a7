// A search that tried every mix of these offers' upgrades would never end within a test's time.
import ./bill { Bill }
import ./choosing { Wish, grant }
import ./helpers { quote_of, services }
import ./price { Price }

fn after(quote: Quote, wish: Wish) -> Quote { grant(quote, wish) else panic("it can be granted") }

test "a move soon finds the one add-on that can't stay, among many whose services have upgrades" {
  (count, upgrades, standard, basic) = if each(true, false) {
    (13, 2, 2050, 1800)
  } else {
    (19, 1, 2950, 2700)
  }

  prices: List<Price> = [:fixed(200), :fixed(300)]
  var quote = quote_of(services(count, prices[..upgrades]), level: :standard)
  quote = after(quote, :add(count * 10 + 9))
  for number in 1..count { quote = after(quote, :add(number * 10 + 9)) }
  expect Bill.of(quote).subtotal.units == standard * 100
  expect Bill.of(after(quote, :move_to(:basic))).subtotal.units == basic * 100
}
