// Takes the same steps in the whole daemon and in the model of model.tests, and compares the two.
import server/scenarios { move_clock, run_command, wait, write_file }
import ./branch { FakeTills, Tills, ask, on_machine, previewed, registers_show, start_daemon }
import ./model {
  Dish, Edition, Entry, Few, Lineup, Model, Offer, Place, Planned, Target, Timing, dollars,
  held_lines,
}

with scenarios, Tills = FakeTills.new()

// Leaves out the heading, and the wording of each change after its number.
fn explained(options: Str) -> List<Text> {
  ask("explain {options}").lines()[1..].map(line => {
    (change, verdict) = line.trim().cut_text(", by ann: ")
    if verdict is some(text) { "{change.cut(' ').0} {text}" } else { Text(change) }
  })
}

fn without_menu_wording(line: Str) -> Text { line.cut_text(" menu of ").0 }

fn overridden_in(reply: Str) -> List<Int> {
  reply.lines().filter_map(line => {
    change = try line.strip_prefix("  during its own hours, it overrides: #")
    change.cut(' ').0.to_int()
  })
}

// Each step below is taken in the daemon as well as in the model, and checks the reply.
fn Model.publish(edit self, edition: Edition, lineup: Lineup, delay: Int = 0) {
  due = @hour + delay
  dropped = @as_of(due).lineup.dishes().filter(dish => not lineup.dishes().has(dish))
  again = lineup.dishes().filter(dish => edition.offers(dish) and @withdrawn_after.has(dish))
  rows = lineup.dishes().map(dish => {
    category = if lineup.lunch.has(dish) { "lunch" } else { "drinks" }
    prices = [edition.price + Int(dish), edition.min, edition.max].map(dollars).join(",")
    "{dish.name},{category},{prices},{edition.offers(dish)}\n"
  })

  write_file("menu.csv", "item,category,price,min,max,available\n{rows.join("")}")
  from = if delay > 0 { "--from {@place.time_text(due)}" } else { "" }
  command = "publish menu.csv {from} --by hq"
  if @planned.get(due) is some(first) {
    branch.expect_refusal(command, "menu #{first.id} is already scheduled for that time")
    return
  }

  expect ask(command).lines()[1..].map(without_menu_wording)
    == dropped.map(dish => "  dropped: {dish.name}")
      + again.map(dish => "  offered again: {dish.name}")
      + @planned_for(due + 1).map(later => "  still to come: #{later.id}")
  @last_file += 1
  if delay > 0 {
    @last_id += 1
    @planned[due] = Planned { id: @last_id, edition, lineup, file: @last_file }
  } else {
    @take_over(edition, lineup, @last_file)
  }
}

fn Model.withdraw(edit self, dish: Dish) {
  command = "withdraw {dish.name} --by hq"
  lineups = @planned_for(@hour).map(later => later.lineup) + [@lineup]
  if lineups.any(lineup => lineup.dishes().has(dish)) {
    expect ask(command) == "hq withdrew {dish.name}"
    @withdrawn_after[dish] = @last_file
  } else {
    branch.expect_refusal(command, "the menu has no item named {dish.name}")
  }
}

fn Model.add(edit self, offer: Offer, target: Target, timing: Timing) {
  when: Text = match timing {
    :once(delay, length) => "--from {@place.time_text(@hour + delay)} --until {length + 1}h"
    :lunches => "--hours 11:00-14:00 --days mon-fri"
    :nights => "--hours 15:00-10:00"
  }

  // No menu is planned as much as a day ahead.
  (first, last) = match timing {
    :once(delay, length) => (@hour + delay, @hour + delay + length)
    :lunches | :nights => (@hour, @hour + 24)
  }

  var then = @as_of(first)
  while then.lineup.dishes_in(target).is_empty() and then.hour < last {
    then = then.as_of(then.hour + 1)
  }

  is_allowed = not then.lineup.dishes_in(target).is_empty()
    and (offer is not :six_dollars or then.edition.min <= 600 <= then.edition.max)
  result = run_command("{offer.command} {target.option} {when} --by ann")
  expect result.exit_code == if is_allowed { 0 } else { 1 }
  if is_allowed {
    expect overridden_in(result.stdout) == @painted_over(offer, target, then.lineup)
    warnings = @planned_for(then.hour + 1, last).flat_map(
      later => held_lines(offer, target, later.edition, later.lineup)
        .map(line => "{line}, under menu #{later.id}")
    )
    expect result.stdout.lines().filter(line => line.contains(" is held ")).map(line => Text(line))
      == held_lines(offer, target, then.edition, then.lineup) + warnings
    @last_id += 1
    @entries.push(Entry { id: @last_id, offer, target, timing, made: @hour })
  }
}

fn Model.cancel(edit self, id: Int) {
  exists = @entries.any(entry => entry.id == id and not entry.is_over(@hour))
    or @planned.any((_, menu) => menu.id == id)
  expect run_command("cancel {id} --by ann").exit_code == if exists { 0 } else { 1 }
  @entries.retain(entry => entry.id != id)
  @planned.retain((_, menu) => menu.id != id)
}

fn Model.pass(edit self, hours: Int) {
  self = @as_of(@hour + hours)
  move_clock(1h * hours)
  wait(6s)
}

fn Model.check(self) {
  expect registers_show() == @menu_at(@hour)
  if @lineup.dishes().has(:soup) {
    expect explained("soup") == @explanation(:soup, @hour)
  } else {
    branch.expect_refusal("explain soup", "the menu has no item named soup")
  }

  // The second of these reaches the weekend.
  for later in [@hour + 2, @hour + 2 + 5 * 24] {
    at = "--at {@place.time_text(later)}"
    then = @as_of(later)
    going_by = @planned_for(@hour, later).last_items(1).map(menu => "going by #{menu.id}")
    expect previewed(at) == then.menu_at(later)
    expect explained(at).map(without_menu_wording)
      == going_by + then.lineup.dishes().flat_map(dish => then.explanation(dish, later))
  }
}

type Step =
  | add(Offer, Target, Timing)
  | cancel(Few)
  | publish(Edition, Lineup)
  | schedule(Edition, Lineup, Few)
  | withdraw(Dish)
  | pass(Few)
  | next_day
  | restart
  | outage

type Steps = List<Step> where it.size <= 14

fn compare_with_model(place: Place, steps: [Step]) {
  on_machine(place.zone, () => {
    var process = start_daemon(), model = Model { place }
    model.publish(:usual, :usual)
    for step in steps {
      match step {
        :add(offer, target, timing) => model.add(offer, target, timing)
        :cancel(index) => model.cancel(index + 1)
        :publish(edition, lineup) => model.publish(edition, lineup)
        :schedule(edition, lineup, delay) => model.publish(edition, lineup, delay + 1)
        :withdraw(dish) => model.withdraw(dish)
        :pass(hours) => model.pass(hours + 1)
        :next_day => model.pass(24)
        :restart => {
          process.signal(:kill)
          model.pass(2)
          process = start_daemon()
        }
        :outage => {
          Tills.set_trouble(:fails_late)
          model.pass(2)
          model.pass(2)
          Tills.set_trouble(none)
          wait(1m)
        }
      }

      wait(1s)
      model.check()
    }
  })
}

test "the registers, previews and explanations agree with a plain model" (steps: Steps) {
  compare_with_model(each(Place.all), steps)
}

test "a change is named as overridden even if it will be over before the new one begins" {
  compare_with_model(:utc, [
    :add(:a_dollar_off, :everything, :once(0, 0)),
    :add(:a_dollar_off, :everything, :once(1, 0)),
  ])
}

// Generated steps seldom have this many changes in force while head office rearranges the menu.
test "a busy day agrees with the model, in each place and with each lineup" {
  compare_with_model(each(Place.all), [
    :add(:a_third_off, :lunch, :lunches),
    :add(:six_dollars, :soup, :once(2, 3)),
    :add(:a_dollar_off, :everything, :once(1, 3)),
    :add(:sold_out, :lunch, :nights),
    :add(:available, :lunch, :once(3, 3)),
    :pass(1),
    :publish(:cheap, each(Lineup.all)),
    :pass(1),
    :pass(0),
    :pass(0),
    :outage,
    :restart,
    :publish(:dear, :usual),
    :pass(0),
  ])
}

// Nor do they often add changes while several menus are waiting.
test "a day of scheduled menus agrees with the model, in each place and with each lineup" {
  compare_with_model(each(Place.all), [
    :publish(:usual, :no_lunch),
    :pass(1),
    :schedule(:dear, :pie_added, 3),
    :schedule(:usual, each(Lineup.all), 0),
    :schedule(:cheap, :soup_and_tea_swapped, 2),
    :schedule(:dear, :soup_dropped, 1),
    :schedule(:usual, :usual, 1),
    :add(:a_third_off, :lunch, :nights),
    :add(:six_dollars, :lunch, :once(0, 3)),
    :add(:a_dollar_off, :soup, :once(2, 2)),
    :pass(0),
    :cancel(1),
    :cancel(3),
    :publish(:cheap, :usual),
    :restart,
    :schedule(:usual, :usual, 1),
    :outage,
  ])
}

test "a day of withdrawals agrees with the model, for each dish and with each lineup" {
  dish = each(Dish.all)
  compare_with_model(:utc, [
    :add(:a_third_off, :lunch, :lunches),
    :schedule(:dear, each(Lineup.all), 0),
    :schedule(:usual, :pie_added, 2),
    :withdraw(dish),
    :add(:available, :everything, :once(0, 3)),
    :schedule(:cheap, :pie_added, 1),
    :pass(0),
    :pass(0),
    :withdraw(:pie),
    :restart,
    :publish(:usual, :usual),
    :withdraw(dish),
    :outage,
  ])
}

// Steps of every kind seldom follow a recall to its end, so these are just head office's.
type SoupRow = offered | refused | left_out

type RecallStep =
  | withdraw
  | publish(SoupRow)
  | schedule(SoupRow, Few)
  | cancel(Few)
  | pass
  | restart

type RecallSteps = List<RecallStep> where it.size <= 12

fn SoupRow.edition(self) -> Edition {
  if self is :refused { :cheap } else { :usual }
}

fn SoupRow.lineup(self) -> Lineup {
  if self is :left_out { :soup_dropped } else { :usual }
}

fn RecallStep.step(self) -> Step {
  match self {
    :withdraw => :withdraw(:soup)
    :publish(row) => :publish(row.edition(), row.lineup())
    :schedule(row, delay) => :schedule(row.edition(), row.lineup(), delay)
    :cancel(index) => :cancel(index)
    :pass => :pass(0)
    :restart => :restart
  }
}

test "whatever follows a recall, it lasts just as long as the model's" (steps: RecallSteps) {
  opening: List<Step> = [:schedule(:dear, :usual, 3), :withdraw(:soup)]
  compare_with_model(:utc, opening + steps.map(step => step.step()))
}
