// Puts the library's answers into words and tables.
import time { Date }
import unicode
import ./chain { Level }
import ./evidence { Tally }
import ./history { Standing }
import ./levels { Career }
import ./month_rows { Month }
import ./prices { Quote }
import ./returns { Outcome }
import ./reviews { ReviewResult }

pub fn all_stylists(standings: [Standing], on: Date) -> Text {
  "Levels on {on}\n{level_table(standings)}{old_price_section(standings)}"
}

// Each of these stylists has an open review.
pub fn open_reviews(standings: [Standing], on: Date) -> Text {
  if standings.is_empty() { return "No open reviews on {on}\n" }

  headings: List<Text> = ["Stylist", "Branch", "Opened", "Last day", "Returned", "Status"]
  "Reviews on {on}\n{table_of(headings, standings.map(standing => review_row(standing)), [])}"
}

pub fn one_stylist(standing: Standing, months: [Month], on: Date) -> Text {
  all_stylists([standing], on)
    + promotion_section(standing.career)
    + review_section(standing.career)
    + decision_section(standing.career)
    + month_section(months, standing.career)
    + client_section(months)
}

pub fn price(quote: Quote) -> Text {
  match quote {
    :regular(amount) => "{amount}\n"
    :protected(amount, until) => "{amount} (old price, last day: {last_day(until)})\n"
  }
}

fn level_table(standings: [Standing]) -> Text {
  rows = standings.map(standing => level_row(standing))
  table_of(["Stylist", "Branch", "Level", "Price", "Since", "Returned", "Status"], rows, [
    :left,
    :left,
    :left,
    :right,
  ])
}

fn level_row(standing: Standing) -> List<Text> {
  career = standing.career
  [
    name_of(standing),
    standing.branch,
    career.level.name,
    "{career.level.price}",
    "{career.since}",
    return_rate(career.evidence.tally),
    status(career),
  ]
}

fn review_row(standing: Standing) -> List<Text> {
  career = standing.career
  review = career.open_review() else panic("only stylists with an open review are listed")
  [
    name_of(standing),
    standing.branch,
    "{review.opened}",
    last_day(review.last_day),
    return_rate(career.evidence.tally),
    status(career),
  ]
}

fn name_of(standing: Standing) -> Text {
  if standing.is_on_leave { "{standing.name} (on leave)" } else { standing.name }
}

fn status(career: Career) -> Text {
  match career.status {
    :review_due => "on course for review next month"
    :under_review => "REVIEW: {rate_needed(career.level)}"
    :decision_due => "DECISION DUE: {rate_needed(career.level)}"
    :promotion_due => "on course for promotion next month"
    :clearing_due => "on course to clear review"
    :needs_clients(next) => "{next.name} takes {next.min_clients.with_noun("client", "clients")}"
    :needs_returns(next) => rate_needed(next)
    :top_level => "top level"
    :left(date) => "left {date}"
  }
}

fn rate_needed(level: Level) -> Text { "{level.name} takes {level.min_return_percent}%" }

// Rounds down, so that a rate never seems to meet a requirement that it misses.
fn return_rate(tally: Tally) -> Text {
  judged = tally.judged()
  if judged == 0 {
    "-"
  } else {
    "{tally.returns()} of {judged} ({tally.returns() * 100 / judged}%)"
  }
}

fn old_price_section(standings: [Standing]) -> Text {
  var rows = List<List<Text>>()
  for standing in standings {
    for entry in standing.old_prices {
      rows.push([standing.name, entry.client, "{entry.price}", last_day(entry.until)])
    }
  }

  section("Old prices", ["Stylist", "Client", "Price", "Last day"], rows, [:left, :left, :right])
}

fn promotion_section(career: Career) -> Text {
  var rows = List<List<Text>>()
  for promotion in career.promotions {
    months = promotion.evidence.months.map(month => "{month}").join(", ")
    rows.push([
      "{promotion.date}",
      promotion.to.name,
      return_rate(promotion.evidence.tally),
      months,
    ])
  }

  section("Promotions", ["Date", "To", "Returned", "Months"], rows)
}

fn review_section(career: Career) -> Text {
  var rows = List<List<Text>>()
  for review in career.reviews {
    rows.push([
      "{review.opened}",
      review.level.name,
      return_rate(review.evidence.tally),
      last_day(review.last_day),
      review_result(review.result),
    ])
  }

  section("Reviews", ["Opened", "Level", "Returned", "Last day", "Result"], rows)
}

fn review_result(outcome: ReviewResult) -> Text {
  match outcome {
    :open => "open"
    :cleared(date) => "cleared {date}"
    :decided(date) => "decided {date}"
    :left(date) => "left {date}"
  }
}

fn decision_section(career: Career) -> Text {
  var rows = List<List<Text>>()
  for decision in career.decisions {
    rows.push(["{decision.date}", decision.from.name, decision.to.name])
  }

  section("Decisions", ["Date", "From", "To"], rows)
}

fn month_section(months: [Month], career: Career) -> Text {
  var rows = List<List<Text>>()
  for month in months {
    tally = month.tally
    counts = [tally.kept, tally.won, tally.lost, tally.excused, tally.waiting].map(n => "{n}")
    state = if career.evidence.months.has(month.month) {
      "evidence"
    } else if month.is_closed {
      "closed"
    } else {
      "open"
    }

    rows.push(["{month.month}", Text(state)] + counts)
  }

  section(
    "New clients by month",
    ["Month", "State", "Kept", "Won", "Lost", "Excused", "Waiting"],
    rows,
    [:left, :left, :right, :right, :right, :right, :right],
  )
}

fn client_section(months: [Month]) -> Text {
  var rows = List<List<Text>>()
  for month in months {
    for client in month.clients {
      rows.push([
        client.name,
        "{client.first_visit}",
        last_day(client.window_ends),
        in_words(client.outcome),
      ])
    }
  }

  section("New clients", ["Client", "First visit", "Window ends", "Outcome"], rows)
}

table in_words(outcome: Outcome) -> Str {
  :waiting             => "waiting"
  :kept                => "kept"
  :won                 => "won by request"
  :won_by_handover     => "won by handover"
  :excused_by_leave    => "excused by leave"
  :excused_by_transfer => "excused by transfer"
  :lost                => "lost"
}

fn last_day(date: Date?) -> Text {
  if date is some(day) { "{day}" } else { "no end" }
}

// A section with no rows is left out.
fn section(
  title: Str,
  headings: [Text],
  rows: [List<Text>],
  alignments: [unicode.Align] = [],
) -> Text {
  if rows.is_empty() { "" } else { "\n{title}\n{table_of(headings, rows, alignments)}" }
}

fn table_of(headings: [Text], rows: [List<Text>], alignments: [unicode.Align]) -> Text {
  unicode.format_table([headings.list()] + rows, alignments)
}
