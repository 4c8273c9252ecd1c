// Reads a History's answers for a drawn world, for the tests in model.tests and rules.tests.
import time { Date, YearMonth }
import ./evidence { Tally }
import ./history { History, Standing }
import ./worlds { World, names }

// Every stylist's standing, in the chain's order, whether or not they have left.
pub fn everyone(history: History, on: Date) -> List<Standing> {
  names.map(name => history.standing(name, on) else panic("known"))
}

// One client, as a stylist is shown them.
pub data Row { client: Text, stylist: Text, outcome: Text, first: Date, month: YearMonth }

pub fn in_order(rows: [Row]) -> List<Row> {
  rows.sorted_by(row => (row.client[..], row.stylist[..]))
}

// Lists every outcome that any stylist is shown.
pub fn outcomes(history: History, on: Date) -> List<Row> {
  var all = List<Row>()
  for name in names {
    for month in history.months(name, on) else panic("known") {
      for client in month.clients {
        all.push(Row {
          client: client.name,
          stylist: name,
          outcome: client.outcome.name,
          first: client.first_visit,
          month: month.month,
        })
      }
    }
  }

  in_order(all)
}

pub fn score_of(tally: Tally) -> (Int, Int) {
  (tally.kept + tally.won, tally.kept + tally.won + tally.lost)
}

// A quote has to agree with the list of old prices, which is compared with the model's.
pub fn compare_quotes(world: World, history: History, on: Date) {
  clients = Set.of(world.visits.map(visit => Text(visit.client)) + ["stranger"])
  for standing in everyone(history, on) {
    for client in clients {
      quote = history.quote(standing.name, client, on)
      if standing.old_prices.first_where(entry => entry.client == client) is some(entry) {
        expect quote == :protected(entry.price, entry.until)
      } else {
        expect quote == :regular(standing.career.level.price)
      }
    }
  }
}
