// The project that a first visit opens, which shows each kind of rule at work.
import ../rules/heading { Heading }
import ../rules/line { Line, LineId, Role, Roles }
import ../rules/offer { Offer }
import ../rules/price { Price }
import ../rules/quote { Quote }
import ./project { Project }

table Work      | title: Str           | price: Price | cost: Price {
  discovery     | "Discovery workshop" | :fixed(1200) | :fixed(650)
  logo          | "Logo"               | :fixed(2400) | :fixed(1300)
  identity      | "Identity system"    | :fixed(5200) | :fixed(2900)
  one_page      | "One-page site"      | :fixed(1800) | :fixed(1050)
  website       | "Multi-page site"    | :fixed(4600) | :fixed(2750)
  shop          | "Online shop"        | :fixed(3800) | :fixed(2300)
  subscriptions | "Subscriptions"      | :fixed(1500) | :fixed(820)
  stock         | "Stock images"       | :fixed(450)  | :fixed(380)
  photos        | "Photography"        | :fixed(1600) | :fixed(1150)
  guidelines    | "Brand guidelines"   | :fixed(1400) | :fixed(560)
  packaging     | "Packaging"          | :fixed(2200) | :fixed(1240)
  film          | "Launch film"        | :fixed(2900) | :fixed(1980)
  rush          | "Rush delivery"      | :percent(15) | :percent(9)
  management    | "Project management" | :percent(10) | :percent(6)
}

table detail(work: Work) -> Str {
  :discovery     => "A day together on your story, audience and goals."
  :logo          => "A wordmark and a symbol, with two rounds of changes."
  :identity      => "Logo, type, color and illustration, as one family."
  :one_page      => "Who you are and where to find you, in one scroll."
  :website       => "Up to eight pages and a journal that you edit yourself."
  :shop          => "Beans and brewing gear, with payments and shipping."
  :subscriptions => "Recurring coffee orders that customers manage."
  :stock         => "Thirty licensed pictures, graded to match."
  :photos        => "A day's shoot at the roastery, forty finished pictures."
  :guidelines    => "A handbook for your team and your printers."
  :packaging     => "Bags and labels for four roasts, ready to print."
  :film          => "Sixty seconds from farm to cup, with short cuts for social."
  :rush          => "Finished in five weeks in place of ten."
  :management    => "One contact, a shared plan and a weekly check-in."
}

// A line's role in Basic, Standard and Full.
table roles(work: Work) -> (Role, Role, Role) {
  :discovery or :management         => (:included, :included, :included)
  :logo                             => (:included, :absent, :absent)
  :one_page                         => (:included, :included, :absent)
  :identity or :guidelines          => (:extra, :included, :included)
  :website or :photos or :packaging => (:extra, :extra, :included)
  :subscriptions or :film           => (:absent, :extra, :extra)
  :shop or :stock or :rush          => (:extra, :extra, :extra)
}

table required(work: Work) -> List<Work> {
  :shop          => [:website, :photos]
  :subscriptions => [:shop]
  :guidelines    => [:identity]
  :packaging     => [:logo]
  else           => []
}

table replaced(work: Work) -> List<Work> {
  :identity => [:logo]
  :website  => [:one_page]
  else      => []
}

table excluded(work: Work) -> List<Work> {
  :stock => [:photos]
  :rush  => [:shop, :film]
  else   => []
}

fn Work.id(self) -> LineId { Int(self) }

fn Work.line(self) -> Line {
  (basic, standard, full) = roles(self)
  Line {
    id: @id(),
    name: @title,
    detail: detail(self),
    price: @price,
    roles: Roles { basic, standard, full },
    requires: required(self).map(work => work.id()),
    replaces: replaced(self).map(work => work.id()),
    excludes: excluded(self).map(work => work.id()),
  }
}

pub fn sample_project() -> Project {
  offer = Offer(Work.all.map(work => work.line())) catch flaw { panic("{flaw.message()}") }
  Project {
    heading: Heading {
      studio: "Marlow Studio",
      client: "Ostra Coffee Roasters",
      project: "A new brand and website",
      terms: "Valid for 30 days. Half is due at the start and half on delivery. Prices exclude tax.",
    },
    quote: Quote.plain(offer, :standard),
    costs: Map.of(Work.all, work => (work.id(), work.cost)),
  }
}
