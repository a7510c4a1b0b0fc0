// A plain model of the daemon, which daemon.tests compares with the real one. It shares no code
// with the program. It counts in cents, and in hours since Monday began in UTC.

pub type Dish = pie | sandwich | soup | tea

// The dishes that head office lists in each category.
pub table Lineup       | lunch: List<Dish>        | drinks: List<Dish> {
  usual                | [:sandwich, :soup]       | [:tea]
  soup_dropped         | [:sandwich]              | [:tea]
  pie_added            | [:pie, :sandwich, :soup] | [:tea]
  soup_and_tea_swapped | [:sandwich, :tea]        | [:soup]
  no_lunch             | []                       | [:soup, :tea]
}

pub fn Lineup.dishes(self) -> List<Dish> {
  Dish.all.filter(dish => @lunch.has(dish) or @drinks.has(dish))
}

pub table Target | option: Str {
  everything     | "--all"
  lunch          | "--category lunch"
  soup           | "--item soup"
}

pub fn Lineup.dishes_in(self, target: Target) -> List<Dish> {
  @dishes().filter(dish => match target {
    :everything => true
    :lunch => @lunch.has(dish)
    :soup => dish is :soup
  })
}

// How many whole hours the branch's clocks are ahead of UTC, before and from 14:00 UTC on Monday.
// Where they change, they skip lunch's last hour or repeat it.
pub table Place | zone: Str             | ahead: Int | ahead_later: Int | minutes: Str {
  utc           | "UTC"                 | 0          | 0                | "00"
  east          | "EAST-13"             | 13         | 13               | "00"
  west          | "WEST3:30"            | -4         | -4               | "30"
  spring        | "STD1DST,J60/13,J300" | -1         | 0                | "00"
  autumn        | "STD1DST,J300,J60/14" | 0          | -1               | "00"
}

fn Place.clock_hour(self, hour: Int) -> Int {
  hour + if hour < 14 { @ahead } else { @ahead_later }
}

pub fn Place.time_text(self, hour: Int) -> Text {
  // A local time can't name an hour's second showing.
  if @clock_hour(hour) == @clock_hour(hour - 1) { return "{hour_text(hour)}:00:00Z" }
  "{hour_text(@clock_hour(hour))}:{@minutes}"
}

pub table Offer | command: Str   | is_price: Bool {
  a_third_off   | "discount 33%" | true
  a_dollar_off  | "discount 1"   | true
  six_dollars   | "price 6"      | true
  sold_out      | "sold-out"     | false
  available     | "available"    | false
}

// What head office says of every dish, after a markup of a cent for each one before it.
pub table Edition | price: Int | min: Int | max: Int | has_soup: Bool {
  usual           | 650        | 400      | 800      | true
  dear            | 800        | 700      | 900      | true
  cheap           | 500        | 450      | 550      | false
}

pub fn Edition.offers(self, dish: Dish) -> Bool { dish is not :soup or @has_soup }

pub type Few = Int where 0 <= it <= 3
pub type Timing = once(delay: Few, length: Few) | lunches | nights

pub data Entry { id: Int, offer: Offer, target: Target, timing: Timing, made: Int }

pub data Planned { id: Int, edition: Edition, lineup: Lineup, file: Int }

pub data Model {
  place: Place,
  edition: Edition = :usual,
  lineup: Lineup = :usual,
  planned: Map<Int, Planned> = Map(),  // by the hour at which each takes over
  last_file: Int = 0,  // files are numbered in the order that they were accepted
  withdrawn_after: Map<Dish, Int> = Map(),  // the last file before each withdrawal that still lasts
  entries: List<Entry> = [],
  last_id: Int = 0,
  hour: Int = 9,
}

pub fn dollars(cents: Int) -> Text { "{cents / 100}.{(cents % 100).zero_pad(2)}" }

fn hour_text(hour: Int) -> Text {
  "2027-03-{(hour / 24 + 1).zero_pad(2)}T{(hour % 24).zero_pad(2)}"
}

fn Entry.applies(self, hour: Int, place: Place) -> Bool {
  clock = place.clock_hour(hour)
  match @timing {
    :once(delay, length) => @made + delay <= hour <= @made + delay + length
    :lunches => clock / 24 % 7 < 5 and clock % 24 is 11 | 12 | 13
    :nights => clock % 24 >= 15 or clock % 24 < 10
  }
}

pub fn Entry.is_over(self, hour: Int) -> Bool {
  @timing is :once(delay, length) and hour > @made + delay + length
}

// A withdrawal ends when a file takes over that offers the dish, and that came after it.
pub fn Model.take_over(edit self, edition: Edition, lineup: Lineup, file: Int) {
  (@edition, @lineup) = (edition, lineup)
  @withdrawn_after.retain(
    (dish, stale) => not (file > stale and lineup.dishes().has(dish) and edition.offers(dish))
  )
}

// Lets the hours pass one by one, with each planned menu taking over at its own.
pub fn Model.as_of(self, hour: Int) -> Model {
  var later = copy self
  while later.hour < hour {
    later.hour += 1
    if later.planned.swap_remove(later.hour) is some(due) {
      later.take_over(due.edition, due.lineup, due.file)
    }
  }

  later
}

// Returns the menus that are planned for these hours, including both, in order of time.
pub fn Model.planned_for(self, first: Int, last: Int = Int.max_value()) -> List<Planned> {
  @planned.keys().sorted().filter(hour => first <= hour <= last).map(hour => @planned[hour])
}

fn Model.offers(self, dish: Dish) -> Bool {
  @edition.offers(dish) and not @withdrawn_after.has(dish)
}

// A dish's values, with the price before the bounds, and the changes that were painted on it.
data Painted { asked: Int, price: Text, status: Text, coats: List<Entry> }

// Paints the changes over head office's values, from the widest and oldest to the narrowest.
fn Model.paint(self, dish: Dish, hour: Int) -> Painted {
  usual = @edition.price + Int(dish)
  var cents = usual, is_available = true, coats = List<Entry>()
  for target in Target.all {
    if not @lineup.dishes_in(target).has(dish) { continue }
    for entry in @entries {
      if entry.target != target or not entry.applies(hour, @place) { continue }
      coats.push(entry)
      match entry.offer {
        :a_third_off => cents = usual * 67 / 100
        :a_dollar_off => cents = usual - 100
        :six_dollars => cents = 600
        :sold_out => is_available = false
        :available => is_available = true
      }
    }
  }

  price = dollars(cents.clamp(@edition.min, @edition.max))
  status = if is_available and @offers(dish) { "available" } else { "unavailable" }
  Painted { asked: cents, price, status, coats }
}

pub fn Model.menu_at(self, hour: Int) -> List<Text> {
  @lineup.dishes().map(dish => {
    painted = @paint(dish, hour)
    "{dish.name} {painted.price} {painted.status}"
  })
}

pub fn Model.explanation(self, dish: Dish, hour: Int) -> List<Text> {
  painted = @paint(dish, hour)
  bounds = "{dollars(@edition.min)} to {dollars(@edition.max)}"
  var gives = "gives {dollars(painted.asked)}"
  if painted.asked < @edition.min { gives += ", which is raised to the minimum" }
  if painted.asked > @edition.max { gives += ", which is lowered to the maximum" }
  (stance, outcome) = if @offers(dish) {
    ("offers it", "applies")
  } else {
    ("has withdrawn it", "loses to head office")
  }

  var lines: List<Text> = ["{dish.name} costs {painted.price}"]
  lines.push("head office asks {dollars(@edition.price + Int(dish))}, and allows {bounds}")
  lines.extend(@verdicts(dish, hour, true, gives))
  lines.push("{dish.name} is {painted.status}")
  lines.push("head office {stance}")
  lines + @verdicts(dish, hour, false, outcome)
}

fn Model.verdicts(self, dish: Dish, hour: Int, is_price: Bool, of_winner: Str) -> List<Text> {
  rivals = @entries.filter(
    entry => entry.offer.is_price == is_price and @lineup.dishes_in(entry.target).has(dish)
  )
  coats = @paint(dish, hour).coats
  var lines = List<Text>()
  if coats.last_where(coat => rivals.has(coat)) is some(top) {
    lines.push("#{top.id} {of_winner}")
    for entry in rivals.filter(rival => rival != top and coats.has(rival)) {
      why = if entry.target == top.target { "newer" } else { "narrower" }
      lines.push("#{entry.id} loses to #{top.id}, which is {why}")
    }
  }

  waiting = rivals.filter(entry => not coats.has(entry) and not entry.is_over(hour))
  lines + waiting.map(entry => "#{entry.id} outside its hours")
}

pub fn held_lines(offer: Offer, target: Target, edition: Edition, lineup: Lineup) -> List<Text> {
  lineup.dishes_in(target).filter_map(dish => {
    entry = Entry { id: 1, offer, target, timing: :once(0, 0), made: 0 }
    alone = Model { place: :utc, edition, lineup, entries: [entry] }.paint(dish, 0)
    if dollars(alone.asked) == alone.price { return none }
    bound = if alone.price == dollars(edition.min) { "minimum" } else { "maximum" }
    "  {dish.name} is held at head office's {bound} of {alone.price}"
  })
}

// Returns the ids of the changes that a new one would be painted over, on any dish of `lineup`.
pub fn Model.painted_over(self, offer: Offer, target: Target, lineup: Lineup) -> List<Int> {
  dishes = lineup.dishes_in(target)
  @entries
    .filter(entry => not entry.is_over(@hour) and entry.offer.is_price == offer.is_price)
    .filter(entry => Int(entry.target) <= Int(target))
    .filter(entry => lineup.dishes_in(entry.target).any(dish => dishes.has(dish)))
    .map(entry => entry.id)
}
