// Puts a plan and an explanation into words.

pub module

import unicode
import ./explanation { Choice, Explanation, cents_gained }
import ./fair_rent { Money, Plan }

// The report for the whole group. It doesn't say who set a limit, or whose limit wasn't met.
pub fn report(plan: Plan) -> Text {
  var rows: List<List<Text>> = [["Room", "Member", "Rent"]]
  for share in plan.shares { rows.push([share.room, share.member, amount(share.rent)]) }
  rows.push(["Total", "", amount(plan.shares.sum(share => share.rent))])

  var text = unicode.format_table(rows, [:left, :left, :right])
  text += "\nBy their own figures, nobody prefers another room at its rent by more than a cent.\n"
  if plan.are_limits_met {
    text += "Nobody's rent is above their spending limit.\n"
  } else {
    text += "The spending limits can't all be met without envy. These rents come as close as they can.\n"
  }

  if plan.shares.any(share => share.rent < 0) {
    text += "A negative rent means that the others pay that member to take the room.\n"
  }

  text
}

// The letter for one member. It shows their values and their limit, so it's for them alone.
pub fn letter(explanation: Explanation) -> Text {
  // The member's room is compared with the best of the others, if there are any.
  claim explanation.others.is_empty() or comparison called
  claim before comparison(room, rival) {
    room == explanation.own
      and explanation.others.has(rival)
      and every other in explanation.others { cents_gained(other) <= cents_gained(rival) }
  }

  own = explanation.own
  var rows: List<List<Text>> = [
    ["Room", "Worth to you", "Rent", "Your gain"],
    row("{own.room} (yours)", own),
  ]
  for other in explanation.others { rows.push(row(other.room, other)) }

  terms = if own.rent < 0 { "and are paid {amount(-own.rent)}" } else { "for {amount(own.rent)}" }
  var text = "{explanation.member}, you have {own.room} {terms} a month.\n\n"
  text += unicode.format_table(rows, [:left, :right, :right, :right])
  text += "\nYour gain is what a room is worth to you, less its rent.\n"
  if explanation.others.first() is some(runner_up) { text += "{comparison(own, runner_up)}\n" }
  if own.gain() < 0 {
    text += "Your rent is {amount(-own.gain())} more than your room is worth to you.\n"
  }

  if explanation.limit is some(limit) { text += "{limit_verdict(own.rent, limit)}\n" }
  text
}

fn row(label: Str, choice: Choice) -> List<Text> {
  [label, amount(choice.worth), amount(choice.rent), amount(choice.gain())]
}

fn comparison(own: Choice, runner_up: Choice) -> Text {
  lead = own.gain() - runner_up.gain()
  if lead > 0 {
    "Your room is your best deal, by {amount(lead)} over {runner_up.room}."
  } else if lead == 0 {
    "No room is a better deal for you, and {runner_up.room} is just as good."
  } else {
    "{runner_up.room} is {amount(-lead)} better for you, only because rents are rounded to the cent."
  }
}

fn limit_verdict(rent: Money, limit: Money) -> Text {
  if rent <= limit { return "Your rent is within your limit of {amount(limit)}." }
  "Your rent is {amount(rent - limit)} over your limit of {amount(limit)}, as no envy-free rents meet every limit."
}

fn amount(money: Money) -> Text { money.text().with_commas() }
