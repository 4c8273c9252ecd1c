// Sample values that the tests share.
import time { Date }
import ./chain { Chain, Decision, Leave, Level, OldPriceRule, Stylist, Visit }
import ./returns { NewClient }

pub fn date(text: Str) -> Date { Date.parse(text) else panic("a test's date is valid") }

pub fn leave(from: Str, to: Str) -> Leave { Leave { from: date(from), to: date(to) } }

// Each character that Unicode calls white space. The last of them is U+3000.
pub fn every_space() -> List<Text> {
  var spaces = List<Text>()
  for code in 0..=0x3000 {
    if Char.of(u32(code)) is some(char) and char.is_space() { spaces.push("{char}") }
  }

  spaces
}

pub fn junior(name: Str) -> Stylist {
  Stylist { name, branch: "North", level: "Junior", since: date("2026-01-01") }
}

// Gives the stylist a decision for each date and level.
pub fn with_decisions(stylist: Stylist, decisions: [(Str, Str)]) -> Stylist {
  Stylist {
    ..stylist,
    decisions: decisions.map(((day, level)) => Decision { date: date(day), level }),
  }
}

pub fn leaving_on(last_day: Str, stylist: Stylist) -> Stylist {
  Stylist { ..stylist, left: date(last_day) }
}

pub fn chain_of(stylists: [Stylist]) -> Chain {
  Chain {
    branches: ["North", "South"],
    return_windows: Map.of_pairs([("cut", 30), ("color", 60)]),
    evidence_months: 2,
    levels: [
      Level { name: "Junior", price: 30, min_clients: 2, min_return_percent: 0 },
      Level { name: "Senior", price: 40, min_clients: 2, min_return_percent: 50 },
      Level { name: "Master", price: 55, min_clients: 3, min_return_percent: 75 },
    ],
    old_price: OldPriceRule { min_visits: 2, min_days: 60, keep_days: 100 },
    stylists: stylists.list(),
  }
}

pub fn visit(day: Str, client: Str, stylist: Str) -> Visit {
  Visit { date: date(day), client, stylist, branch: "North", service: "cut" }
}

pub fn asking_for(name: Str, take visit: Visit) -> Visit { Visit { ..visit, requested: name } }

// Ann's new clients on `day`, with 30 days to return. Of them, `kept` come back the next day, and
// `lost` never do.
pub fn anns(day: Str, kept: Size, lost: Size) -> List<Frozen<NewClient>> {
  List.filled_by(kept + lost, number => {
    var visits: List<Visit> = [visit(day, "{day}/{number}", "Ann")]
    next_day = date(day).plus_days(1) else panic("a test's date isn't the last")
    if number < kept { visits.push(Visit { ..visits[0], date: next_day }) }
    Frozen.of(NewClient.new(visits, Frozen.of(junior("Ann")), 30))
  })
}
