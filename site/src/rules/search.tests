// A search that tried every mix of these offers' upgrades would never end within a test's time.
import random
import ./bill { Bill }
import ./choosing { grant }
import ./fixtures { after, ids, make_line, quote_of, services }
import ./line { Roles }
import ./model
import ./price { Price }

test "a move soon finds the one add-on that can't stay, among many whose services have upgrades" {
  (count, upgrades, standard, basic) = if each(true, false) {
    (13, 2, 2050, 1800)
  } else {
    (19, 1, 2950, 2700)
  }

  prices: List<Price> = [:fixed(200), :fixed(300)]
  var quote = quote_of(services(count, prices[..upgrades]), level: :standard)
  quote = after(quote, [:add(count * 10 + 9)])
  for number in 1..count { quote = after(quote, [:add(number * 10 + 9)]) }
  expect Bill.of(quote).subtotal.units == standard * 100
  expect Bill.of(after(quote, [:move_to(:basic)])).subtotal.units == basic * 100
}

// Why the last service can't be had in Basic, or can't be had there with the first.
type Obstacle = not_offered | end_of_chain | excludes_included | excludes_pick | clashes_with_first

const service_count = 24
const last = service_count * 10

fn line_at(lines: [Line], id: LineId) -> Int {
  lines.find_where(line => line.id == id) else panic("the line should be on offer")
}

// Basic has no Hosting, but may have a stand-in for it, which is where the trouble then lies.
fn obstructed(obstacle: Obstacle, upgrade_prices: [Price]) -> List<Line> {
  var lines = services(service_count, upgrade_prices)
  only_basic = Roles { standard: :absent, full: :absent }
  stand_in = Line { ..make_line(1, replaces: [0]), roles: only_basic }
  match obstacle {
    :not_offered => {}
    :end_of_chain => for id in last / 2..last by 10 {
      lines[line_at(lines, id)].requires = [id + 10]
    }
    :excludes_included =>
      lines += [Line { ..stand_in, excludes: [2] }, make_line(2, role: :included)]
    :excludes_pick => lines.push(Line { ..stand_in, excludes: [19] })
    :clashes_with_first => {
      lines.push(Line { ..lines[0], id: 2 })
      lines += [stand_in, Line { ..stand_in, id: 3, replaces: [2], excludes: [1] }]
      lines[line_at(lines, 10)].requires = [2]
    }
  }

  lines
}

test "whatever is in the way, and in any order of lines and ticks, a move soon drops just that" (
  seed: u32,
) {
  var rng = random.new(seed)
  obstacle = Obstacle.all[each(0..Obstacle.all.size)]
  var lines =
    obstructed(obstacle, List.filled_by(1 + rng.below(3), _ => model.drawn_price(edit rng)))
  var add_ons = List.filled_by(service_count, at => at * 10 + 19)
  rng.shuffle(edit lines)
  rng.shuffle(edit add_ons)

  // Of two that conflict, the newer pick comes first, and stays.
  lost = match obstacle {
    :not_offered | :excludes_included => add_ons.filter(id => id > last)
    :end_of_chain => add_ons.filter(id => id > last / 2)
    :excludes_pick | :clashes_with_first => add_ons.filter(id => id == 19 or id > last)[1..]
  }

  moved = after(quote_of(lines, picked: add_ons, level: :standard), [:move_to(:basic)])
  kept = add_ons.filter(id => not lost.has(id))
  expect ids(moved.extras()).filter(id => id >= 10).sorted()
    == kept.flat_map(id => [id - 9, id]).sorted()
}

test "whatever is in the way, an extra that requires every service is soon refused" (seed: u32) {
  var rng = random.new(seed)
  obstacle = Obstacle.all[each(0..Obstacle.all.size)]
  var lines = obstructed(obstacle, [:fixed(200), :fixed(300)])
  var required = List.filled_by(service_count, at => at * 10 + 10) + [19]
  rng.shuffle(edit required)
  lines.push(make_line(4, requires: required))
  rng.shuffle(edit lines)
  expect grant(quote_of(lines), :add(4)) is none
}
