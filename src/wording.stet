// Puts changes and times into words.
import zone { Zone }
import ./changes { Change, Effect, Scope }
import ./hours { Hours, MinuteOfDay, Weekly }
import ./menu { Menu, ScheduledMenu }

pub fn moment_text(moment: Moment, local: Zone) -> Text {
  seconds = if local.to_local(moment).time.second == 0 { "" } else { ":%S" }
  local.format("%a %Y-%m-%d %H:%M{seconds} %Z", moment)
}

pub fn change_text(change: Change, local: Zone) -> Text {
  what = effect_text(change.effect, scope_text(change.scope))
  "#{change.id} {what}, {hours_text(change.hours, local)}, by {change.author}"
}

pub fn menu_text(menu: Menu) -> Text { "menu of {menu.size.with_noun("item", "items")}" }

pub fn scheduled_text(entry: ScheduledMenu, local: Zone) -> Text {
  from = moment_text(entry.starts, local)
  "#{entry.id} {menu_text(entry.menu)}, from {from}, by {entry.author}"
}

fn scope_text(scope: Scope) -> Text {
  match scope {
    :all => "everything"
    :category(name) => "category {name}"
    :item(name) => name
  }
}

fn effect_text(effect: Effect, scope: Str) -> Text {
  match effect {
    :price(price) => "{scope} at {price}"
    :percent_off(percent) => "{percent.text().without_trailing_zeros()}% off {scope}"
    :amount_off(amount) => "{amount} off {scope}"
    :sold_out => "{scope} sold out"
    :available => "{scope} available"
  }
}

fn hours_text(hours: Hours, local: Zone) -> Text {
  var parts = List<Text>()
  if hours.weekly is some(weekly) { parts.push(weekly_text(weekly)) }
  if hours.starts is some(start) { parts.push("from {moment_text(start, local)}") }
  if hours.ends is some(end) { parts.push("until {moment_text(end, local)}") }
  parts.join(" ")
}

fn weekly_text(weekly: Weekly) -> Text {
  days = if weekly.days.size == 7 { "daily" } else { weekly.days.map(day => day.name).join(",") }
  closes = if weekly.closes == 0 { "24:00" } else { minute_text(weekly.closes) }
  "{days} {minute_text(weekly.opens)}-{closes}"
}

fn minute_text(minute: MinuteOfDay) -> Text {
  "{(minute / 60).zero_pad(2)}:{(minute % 60).zero_pad(2)}"
}
