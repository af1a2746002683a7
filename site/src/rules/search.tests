// But for the first, these tests have offers where a search that tried every mix of upgrades would
// never end within a test's time.
import random
import ./bill { Bill }
import ./choosing { grant }
import ./fixtures { add_on_id, after, hosting_id, ids, make_line, quote_of, service_id, services }
import ./line { Roles }
import ./model
import ./price { Price }

test "the search learns just the two impasses of the example at the top of search.stet" {
  (launch, photos, hosting, domain) = (1, 2, 3, 4)
  offer = Offer([
    make_line(launch, requires: [photos, hosting], excludes: [domain]),
    make_line(photos),
    make_line(hosting, requires: [domain]),
    make_line(domain),
    make_line(5, replaces: [photos]),
    make_line(6, replaces: [hosting]),
  ])
  search = Search(offer, Choice { level: :basic }, ids(offer.lines))
  wanted = offer.lines[..1]
  var known = List<Impasse>()
  expect search.fill(wanted, companions(search.pool, wanted), edit known) is :stuck(_)
  expect known.map(it => it.needs) == [[domain], [hosting]]
  expect known.all(it => ids(it.barred) == [domain])
}

test "a move soon finds the one add-on that can't stay, among many whose services have upgrades" {
  (count, upgrades, standard, basic) = if each(true, false) {
    (13, 2, 2050, 1800)
  } else {
    (19, 1, 2950, 2700)
  }

  prices: List<Price> = [:fixed(200), :fixed(300)]
  var quote = quote_of(services(count, prices[..upgrades]), level: :standard)
  quote = after(quote, [:add(add_on_id(count))])
  for number in 1..count { quote = after(quote, [:add(add_on_id(number))]) }
  expect Bill.of(quote).subtotal.units == standard * 100
  expect Bill.of(after(quote, [:move_to(:basic)])).subtotal.units == basic * 100
}

// Why the last service can't be had in Basic, or can't be had there with the first.
type Snag = not_offered | end_of_chain | excludes_included | excludes_pick | clashes_with_first

const last_service = 24
const middle_service = 12

// The ids of the lines that some of the snags add, and of an extra that requires every service.
const stand_in_id = 1
const blocker_id = 2
const blocker_stand_in_id = 3
const bundle_id = 4

fn every_service() -> List<Int> { List.filled_by(last_service, at => at + 1) }

fn line_at(lines: [Line], id: LineId) -> Int {
  lines.find_where(line => line.id == id) else panic("the line should be on offer")
}

// Basic has no Hosting, but may have a stand-in for it, which is where the trouble then lies.
fn snagged(snag: Snag, upgrade_prices: [Price]) -> List<Line> {
  var lines = services(last_service, upgrade_prices)
  only_basic = Roles { standard: :absent, full: :absent }
  stand_in = Line { ..make_line(stand_in_id, replaces: [hosting_id]), roles: only_basic }
  match snag {
    :not_offered => {}
    :end_of_chain => for number in middle_service..last_service {
      lines[line_at(lines, service_id(number))].requires = [service_id(number + 1)]
    }
    :excludes_included =>
      lines += [Line { ..stand_in, excludes: [blocker_id] }, make_line(blocker_id, role: :included)]
    :excludes_pick => lines.push(Line { ..stand_in, excludes: [add_on_id(1)] })
    :clashes_with_first => {
      // The first service needs a line like Hosting too, and their stand-ins exclude each other.
      lines.push(Line { ..lines[line_at(lines, hosting_id)], id: blocker_id })
      lines += [
        stand_in,
        Line {
          ..stand_in,
          id: blocker_stand_in_id,
          replaces: [blocker_id],
          excludes: [stand_in_id],
        },
      ]
      lines[line_at(lines, service_id(1))].requires = [blocker_id]
    }
  }

  lines
}

test "whatever is in the way, and in any order of lines and ticks, a move soon drops just that" (
  seed: u32,
) {
  var rng = random.new(seed)
  snag = Snag.all[each(0..Snag.all.size)]
  var lines = snagged(snag, List.filled_by(1 + rng.below(3), _ => model.drawn_price(edit rng)))

  // These are the numbers of the services whose add-ons are ticked, newest first.
  var numbers = every_service()
  rng.shuffle(edit lines)
  rng.shuffle(edit numbers)

  // Of two that conflict, the newer pick stays.
  lost = match snag {
    :not_offered | :excludes_included => numbers.filter(it => it == last_service)
    :end_of_chain => numbers.filter(it => it >= middle_service)
    :excludes_pick | :clashes_with_first => numbers.filter(it => it == 1 or it == last_service)[1..]
  }

  quote = quote_of(lines, picked: numbers.map(add_on_id), level: :standard)
  kept = numbers.filter(it => not lost.has(it))
  expect ids(after(quote, [:move_to(:basic)]).extras()).filter(id => id >= service_id(1)).sorted()
    == (kept.map(service_id) + kept.map(add_on_id)).sorted()
}

test "whatever is in the way, an extra that requires every service is soon refused" (seed: u32) {
  var rng = random.new(seed)
  var lines = snagged(Snag.all[each(0..Snag.all.size)], [:fixed(200), :fixed(300)])
  var required = every_service().map(service_id) + [add_on_id(1)]
  rng.shuffle(edit required)
  lines.push(make_line(bundle_id, requires: required))
  rng.shuffle(edit lines)
  expect grant(quote_of(lines), :add(bundle_id)) is none
}
