// Compares the whole daemon with a plain model.
import server/scenarios { move_clock, run_command, wait, write_file }
import ./branch { FakeTills, Tills, ask, on_machine, previewed, registers_show, start_daemon }

with scenarios, Tills = FakeTills.new()

// Leaves out the heading, and the wording of each change after its number.
fn explained(options: Str) -> List<Text> {
  ask("explain {options}").lines()[1..].map(line => {
    (change, verdict) = line.trim().cut_text(", by ann: ")
    if verdict is some(text) { "{change.cut(' ').0} {text}" } else { Text(change) }
  })
}

fn without_menu_wording(line: Str) -> Text { line.cut_text(" menu of ").0 }

fn overridden_in(reply: Str) -> List<Int> {
  reply.lines().filter_map(line => {
    change = try line.strip_prefix("  during its own hours, it overrides: #")
    change.cut(' ').0.to_int()
  })
}

// The model shares no code with the program. It counts in cents, and in hours since Monday began
// in UTC.
type Dish = pie | sandwich | soup | tea

// The dishes that head office lists in each category.
table Lineup           | lunch: List<Dish>        | drinks: List<Dish> {
  usual                | [:sandwich, :soup]       | [:tea]
  soup_dropped         | [:sandwich]              | [:tea]
  pie_added            | [:pie, :sandwich, :soup] | [:tea]
  soup_and_tea_swapped | [:sandwich, :tea]        | [:soup]
  no_lunch             | []                       | [:soup, :tea]
}

fn Lineup.dishes(self) -> List<Dish> {
  Dish.all.filter(dish => @lunch.has(dish) or @drinks.has(dish))
}

table Target | option: Str {
  everything | "--all"
  lunch      | "--category lunch"
  soup       | "--item soup"
}

fn Lineup.dishes_in(self, target: Target) -> List<Dish> {
  @dishes().filter(dish => match target {
    :everything => true
    :lunch => @lunch.has(dish)
    :soup => dish is :soup
  })
}

// How many whole hours the branch's clocks are ahead of UTC, before and from 14:00 UTC on Monday.
// Where they change, they skip lunch's last hour or repeat it.
table Place | zone: Str             | ahead: Int | ahead_later: Int | minutes: Str {
  utc       | "UTC"                 | 0          | 0                | "00"
  east      | "EAST-13"             | 13         | 13               | "00"
  west      | "WEST3:30"            | -4         | -4               | "30"
  spring    | "STD1DST,J60/13,J300" | -1         | 0                | "00"
  autumn    | "STD1DST,J300,J60/14" | 0          | -1               | "00"
}

fn Place.clock_hour(self, hour: Int) -> Int {
  hour + if hour < 14 { @ahead } else { @ahead_later }
}

fn Place.time_text(self, hour: Int) -> Text {
  // A local time can't name an hour's second showing.
  if @clock_hour(hour) == @clock_hour(hour - 1) { return "{hour_text(hour)}:00:00Z" }
  "{hour_text(@clock_hour(hour))}:{@minutes}"
}

table Offer    | command: Str   | is_price: Bool {
  a_third_off  | "discount 33%" | true
  a_dollar_off | "discount 1"   | true
  six_dollars  | "price 6"      | true
  sold_out     | "sold-out"     | false
  available    | "available"    | false
}

// What head office says of every dish, after a markup of a cent for each one before it.
table Edition | price: Int | min: Int | max: Int | has_soup: Bool {
  usual       | 650        | 400      | 800      | true
  dear        | 800        | 700      | 900      | true
  cheap       | 500        | 450      | 550      | false
}

fn Edition.offers(self, dish: Dish) -> Bool { dish is not :soup or @has_soup }

type Few = Int where 0 <= it <= 3
type Timing = once(delay: Few, length: Few) | lunches | nights

type Step =
  | add(Offer, Target, Timing)
  | cancel(Few)
  | publish(Edition, Lineup)
  | schedule(Edition, Lineup, Few)
  | withdraw(Dish)
  | pass(Few)
  | next_day
  | restart
  | outage

type Steps = List<Step> where it.size <= 14

data Entry { id: Int, offer: Offer, target: Target, timing: Timing, made: Int }

data Planned { id: Int, edition: Edition, lineup: Lineup, file: Int }

data Model {
  place: Place,
  edition: Edition = :usual,
  lineup: Lineup = :usual,
  planned: Map<Int, Planned> = Map(),  // by the hour at which each takes over
  last_file: Int = 0,  // files are numbered in the order that they were accepted
  withdrawn_after: Map<Dish, Int> = Map(),  // the last file before each withdrawal that still lasts
  entries: List<Entry> = [],
  last_id: Int = 0,
  hour: Int = 9,
}

fn dollars(cents: Int) -> Text { "{cents / 100}.{(cents % 100).zero_pad(2)}" }

fn hour_text(hour: Int) -> Text {
  "2027-03-{(hour / 24 + 1).zero_pad(2)}T{(hour % 24).zero_pad(2)}"
}

fn Entry.applies(self, hour: Int, place: Place) -> Bool {
  clock = place.clock_hour(hour)
  match @timing {
    :once(delay, length) => @made + delay <= hour <= @made + delay + length
    :lunches => clock / 24 % 7 < 5 and clock % 24 is 11 | 12 | 13
    :nights => clock % 24 >= 15 or clock % 24 < 10
  }
}

fn Entry.is_over(self, hour: Int) -> Bool {
  @timing is :once(delay, length) and hour > @made + delay + length
}

// A withdrawal ends when a file takes over that offers the dish, and that came after it.
fn Model.take_over(edit self, edition: Edition, lineup: Lineup, file: Int) {
  (@edition, @lineup) = (edition, lineup)
  @withdrawn_after.retain(
    (dish, stale) => not (file > stale and lineup.dishes().has(dish) and edition.offers(dish))
  )
}

// Lets the hours pass one by one, with each planned menu taking over at its own.
fn Model.as_of(self, hour: Int) -> Model {
  var later = copy self
  while later.hour < hour {
    later.hour += 1
    if later.planned.swap_remove(later.hour) is some(due) {
      later.take_over(due.edition, due.lineup, due.file)
    }
  }

  later
}

// Returns the menus that are planned for these hours, including both, in order of time.
fn Model.planned_for(self, first: Int, last: Int = Int.max_value()) -> List<Planned> {
  @planned.keys().sorted().filter(hour => first <= hour <= last).map(hour => @planned[hour])
}

fn Model.offers(self, dish: Dish) -> Bool {
  @edition.offers(dish) and not @withdrawn_after.has(dish)
}

// A dish's values, with the price before the bounds, and the changes that were painted on it.
data Painted { asked: Int, price: Text, status: Text, coats: List<Entry> }

// Paints the changes over head office's values, from the widest and oldest to the narrowest.
fn Model.paint(self, dish: Dish, hour: Int) -> Painted {
  usual = @edition.price + Int(dish)
  var cents = usual, is_available = true, coats = List<Entry>()
  for target in Target.all {
    if not @lineup.dishes_in(target).has(dish) { continue }
    for entry in @entries {
      if entry.target != target or not entry.applies(hour, @place) { continue }
      coats.push(entry)
      match entry.offer {
        :a_third_off => cents = usual * 67 / 100
        :a_dollar_off => cents = usual - 100
        :six_dollars => cents = 600
        :sold_out => is_available = false
        :available => is_available = true
      }
    }
  }

  price = dollars(cents.clamp(@edition.min, @edition.max))
  status = if is_available and @offers(dish) { "available" } else { "unavailable" }
  Painted { asked: cents, price, status, coats }
}

fn Model.menu_at(self, hour: Int) -> List<Text> {
  @lineup.dishes().map(dish => {
    painted = @paint(dish, hour)
    "{dish.name} {painted.price} {painted.status}"
  })
}

fn Model.explanation(self, dish: Dish, hour: Int) -> List<Text> {
  painted = @paint(dish, hour)
  bounds = "{dollars(@edition.min)} to {dollars(@edition.max)}"
  var gives = "gives {dollars(painted.asked)}"
  if painted.asked < @edition.min { gives += ", which is raised to the minimum" }
  if painted.asked > @edition.max { gives += ", which is lowered to the maximum" }
  (stance, outcome) = if @offers(dish) {
    ("offers it", "applies")
  } else {
    ("has withdrawn it", "loses to head office")
  }

  var lines: List<Text> = ["{dish.name} costs {painted.price}"]
  lines.push("head office asks {dollars(@edition.price + Int(dish))}, and allows {bounds}")
  lines.extend(@verdicts(dish, hour, true, gives))
  lines.push("{dish.name} is {painted.status}")
  lines.push("head office {stance}")
  lines + @verdicts(dish, hour, false, outcome)
}

fn Model.verdicts(self, dish: Dish, hour: Int, is_price: Bool, of_winner: Str) -> List<Text> {
  rivals = @entries.filter(
    entry => entry.offer.is_price == is_price and @lineup.dishes_in(entry.target).has(dish)
  )
  coats = @paint(dish, hour).coats
  var lines = List<Text>()
  if coats.last_where(coat => rivals.has(coat)) is some(top) {
    lines.push("#{top.id} {of_winner}")
    for entry in rivals.filter(rival => rival != top and coats.has(rival)) {
      why = if entry.target == top.target { "newer" } else { "narrower" }
      lines.push("#{entry.id} loses to #{top.id}, which is {why}")
    }
  }

  waiting = rivals.filter(entry => not coats.has(entry) and not entry.is_over(hour))
  lines + waiting.map(entry => "#{entry.id} outside its hours")
}

fn Model.publish(edit self, edition: Edition, lineup: Lineup, delay: Int = 0) {
  due = @hour + delay
  dropped = @as_of(due).lineup.dishes().filter(dish => not lineup.dishes().has(dish))
  again = lineup.dishes().filter(dish => edition.offers(dish) and @withdrawn_after.has(dish))
  rows = lineup.dishes().map(dish => {
    category = if lineup.lunch.has(dish) { "lunch" } else { "drinks" }
    prices = [edition.price + Int(dish), edition.min, edition.max].map(dollars).join(",")
    "{dish.name},{category},{prices},{edition.offers(dish)}\n"
  })

  write_file("menu.csv", "item,category,price,min,max,available\n{rows.join("")}")
  from = if delay > 0 { "--from {@place.time_text(due)}" } else { "" }
  command = "publish menu.csv {from} --by hq"
  if @planned.get(due) is some(first) {
    branch.expect_refusal(command, "menu #{first.id} is already scheduled for that time")
    return
  }

  expect ask(command).lines()[1..].map(without_menu_wording)
    == dropped.map(dish => "  dropped: {dish.name}")
      + again.map(dish => "  offered again: {dish.name}")
      + @planned_for(due + 1).map(later => "  still to come: #{later.id}")
  @last_file += 1
  if delay > 0 {
    @last_id += 1
    @planned[due] = Planned { id: @last_id, edition, lineup, file: @last_file }
  } else {
    @take_over(edition, lineup, @last_file)
  }
}

fn Model.withdraw(edit self, dish: Dish) {
  command = "withdraw {dish.name} --by hq"
  lineups = @planned_for(@hour).map(later => later.lineup) + [@lineup]
  if lineups.any(lineup => lineup.dishes().has(dish)) {
    expect ask(command) == "hq withdrew {dish.name}"
    @withdrawn_after[dish] = @last_file
  } else {
    branch.expect_refusal(command, "the menu has no item named {dish.name}")
  }
}

fn held_lines(offer: Offer, target: Target, edition: Edition, lineup: Lineup) -> List<Text> {
  lineup.dishes_in(target).filter_map(dish => {
    entry = Entry { id: 1, offer, target, timing: :once(0, 0), made: 0 }
    alone = Model { place: :utc, edition, lineup, entries: [entry] }.paint(dish, 0)
    if dollars(alone.asked) == alone.price { return none }
    bound = if alone.price == dollars(edition.min) { "minimum" } else { "maximum" }
    "  {dish.name} is held at head office's {bound} of {alone.price}"
  })
}

// Returns the ids of the changes that a new one would be painted over, on any dish of `lineup`.
fn Model.painted_over(self, offer: Offer, target: Target, lineup: Lineup) -> List<Int> {
  dishes = lineup.dishes_in(target)
  @entries
    .filter(entry => not entry.is_over(@hour) and entry.offer.is_price == offer.is_price)
    .filter(entry => Int(entry.target) <= Int(target))
    .filter(entry => lineup.dishes_in(entry.target).any(dish => dishes.has(dish)))
    .map(entry => entry.id)
}

fn Model.add(edit self, offer: Offer, target: Target, timing: Timing) {
  when: Text = match timing {
    :once(delay, length) => "--from {@place.time_text(@hour + delay)} --until {length + 1}h"
    :lunches => "--hours 11:00-14:00 --days mon-fri"
    :nights => "--hours 15:00-10:00"
  }

  // No menu is planned as much as a day ahead.
  (first, last) = match timing {
    :once(delay, length) => (@hour + delay, @hour + delay + length)
    :lunches | :nights => (@hour, @hour + 24)
  }

  var then = @as_of(first)
  while then.lineup.dishes_in(target).is_empty() and then.hour < last {
    then = then.as_of(then.hour + 1)
  }

  is_allowed = not then.lineup.dishes_in(target).is_empty()
    and (offer is not :six_dollars or then.edition.min <= 600 <= then.edition.max)
  result = run_command("{offer.command} {target.option} {when} --by ann")
  expect result.exit_code == if is_allowed { 0 } else { 1 }
  if is_allowed {
    expect overridden_in(result.stdout) == @painted_over(offer, target, then.lineup)
    warnings = @planned_for(then.hour + 1, last).flat_map(
      later => held_lines(offer, target, later.edition, later.lineup)
        .map(line => "{line}, under menu #{later.id}")
    )
    expect result.stdout.lines().filter(line => line.contains(" is held ")).map(line => Text(line))
      == held_lines(offer, target, then.edition, then.lineup) + warnings
    @last_id += 1
    @entries.push(Entry { id: @last_id, offer, target, timing, made: @hour })
  }
}

fn Model.cancel(edit self, id: Int) {
  exists = @entries.any(entry => entry.id == id and not entry.is_over(@hour))
    or @planned.any((_, menu) => menu.id == id)
  expect run_command("cancel {id} --by ann").exit_code == if exists { 0 } else { 1 }
  @entries.retain(entry => entry.id != id)
  @planned.retain((_, menu) => menu.id != id)
}

fn Model.pass(edit self, hours: Int) {
  self = @as_of(@hour + hours)
  move_clock(1h * hours)
  wait(6s)
}

fn Model.check(self) {
  expect registers_show() == @menu_at(@hour)
  if @lineup.dishes().has(:soup) {
    expect explained("soup") == @explanation(:soup, @hour)
  } else {
    branch.expect_refusal("explain soup", "the menu has no item named soup")
  }

  // The second of these reaches the weekend.
  for later in [@hour + 2, @hour + 2 + 5 * 24] {
    at = "--at {@place.time_text(later)}"
    then = @as_of(later)
    going_by = @planned_for(@hour, later).last_items(1).map(menu => "going by #{menu.id}")
    expect previewed(at) == then.menu_at(later)
    expect explained(at).map(without_menu_wording)
      == going_by + then.lineup.dishes().flat_map(dish => then.explanation(dish, later))
  }
}

fn compare_with_model(place: Place, steps: [Step]) {
  on_machine(place.zone, () => {
    var process = start_daemon(), model = Model { place }
    model.publish(:usual, :usual)
    for step in steps {
      match step {
        :add(offer, target, timing) => model.add(offer, target, timing)
        :cancel(index) => model.cancel(index + 1)
        :publish(edition, lineup) => model.publish(edition, lineup)
        :schedule(edition, lineup, delay) => model.publish(edition, lineup, delay + 1)
        :withdraw(dish) => model.withdraw(dish)
        :pass(hours) => model.pass(hours + 1)
        :next_day => model.pass(24)
        :restart => {
          process.signal(:kill)
          model.pass(2)
          process = start_daemon()
        }
        :outage => {
          Tills.set_trouble(:fails_late)
          model.pass(2)
          model.pass(2)
          Tills.set_trouble(none)
          wait(1m)
        }
      }

      wait(1s)
      model.check()
    }
  })
}

test "the registers, previews and explanations agree with a plain model" (steps: Steps) {
  compare_with_model(each(Place.all), steps)
}

test "a change is named as overridden even if it will be over before the new one begins" {
  compare_with_model(:utc, [
    :add(:a_dollar_off, :everything, :once(0, 0)),
    :add(:a_dollar_off, :everything, :once(1, 0)),
  ])
}

// Generated steps seldom have this many changes in force while head office rearranges the menu.
test "a busy day agrees with the model, in each place and with each lineup" {
  compare_with_model(each(Place.all), [
    :add(:a_third_off, :lunch, :lunches),
    :add(:six_dollars, :soup, :once(2, 3)),
    :add(:a_dollar_off, :everything, :once(1, 3)),
    :add(:sold_out, :lunch, :nights),
    :add(:available, :lunch, :once(3, 3)),
    :pass(1),
    :publish(:cheap, each(Lineup.all)),
    :pass(1),
    :pass(0),
    :pass(0),
    :outage,
    :restart,
    :publish(:dear, :usual),
    :pass(0),
  ])
}

// Nor do they often add changes while several menus are waiting.
test "a day of scheduled menus agrees with the model, in each place and with each lineup" {
  compare_with_model(each(Place.all), [
    :publish(:usual, :no_lunch),
    :pass(1),
    :schedule(:dear, :pie_added, 3),
    :schedule(:usual, each(Lineup.all), 0),
    :schedule(:cheap, :soup_and_tea_swapped, 2),
    :schedule(:dear, :soup_dropped, 1),
    :schedule(:usual, :usual, 1),
    :add(:a_third_off, :lunch, :nights),
    :add(:six_dollars, :lunch, :once(0, 3)),
    :add(:a_dollar_off, :soup, :once(2, 2)),
    :pass(0),
    :cancel(1),
    :cancel(3),
    :publish(:cheap, :usual),
    :restart,
    :schedule(:usual, :usual, 1),
    :outage,
  ])
}

test "a day of withdrawals agrees with the model, for each dish and with each lineup" {
  dish = each(Dish.all)
  compare_with_model(:utc, [
    :add(:a_third_off, :lunch, :lunches),
    :schedule(:dear, each(Lineup.all), 0),
    :schedule(:usual, :pie_added, 2),
    :withdraw(dish),
    :add(:available, :everything, :once(0, 3)),
    :schedule(:cheap, :pie_added, 1),
    :pass(0),
    :pass(0),
    :withdraw(:pie),
    :restart,
    :publish(:usual, :usual),
    :withdraw(dish),
    :outage,
  ])
}

// Steps of every kind seldom follow a recall to its end, so these are just head office's.
type SoupRow = offered | refused | left_out

type RecallStep =
  | withdraw
  | publish(SoupRow)
  | schedule(SoupRow, Few)
  | cancel(Few)
  | pass
  | restart

type RecallSteps = List<RecallStep> where it.size <= 12

fn SoupRow.edition(self) -> Edition {
  if self is :refused { :cheap } else { :usual }
}

fn SoupRow.lineup(self) -> Lineup {
  if self is :left_out { :soup_dropped } else { :usual }
}

fn RecallStep.step(self) -> Step {
  match self {
    :withdraw => :withdraw(:soup)
    :publish(row) => :publish(row.edition(), row.lineup())
    :schedule(row, delay) => :schedule(row.edition(), row.lineup(), delay)
    :cancel(index) => :cancel(index)
    :pass => :pass(0)
    :restart => :restart
  }
}

test "whatever follows a recall, it lasts just as long as the model's" (steps: RecallSteps) {
  opening: List<Step> = [:schedule(:dear, :usual, 3), :withdraw(:soup)]
  compare_with_model(:utc, opening + steps.map(step => step.step()))
}
