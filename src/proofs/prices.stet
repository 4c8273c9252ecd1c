// Lemmas for the claims in prices.stet.
part of prices

spec fn with_visit(days: [Date], visit: Visit, stylist: Str, client: Str) -> [Date] {
  is_new = visit.stylist == stylist and visit.client == client and days.last() != visit.date
  if is_new { days + [visit.date] } else { days }
}

proof fn one_more_visit(visits: [Visit], at: Int) {
  require 0 <= at < visits.size
  claim every stylist: Text {
    every client: Text {
      days_seen(visits[..at + 1], stylist, client)
        == with_visit(days_seen(visits[..at], stylist, client), visits[at], stylist, client)
    }
  }
}

proof fn sorted_days_dedup(dates: [Date]) {
  require dates.sorted((one, other) => one.day_number() < other.day_number())
  claim dates.deduped().strictly_sorted((one, other) => one.day_number() < other.day_number())
  claim every day in dates.deduped() { dates.has(day) }

  if dates.size > 0 { sorted_days_dedup(dates[..dates.size - 1]) }
}

spec fn is_among(name: Str, some_clients: [Frozen<NewClient>]) -> Bool {
  any client in some_clients { client.first_visit.client == name }
}

proof fn one_more_client(all_clients: [Frozen<NewClient>], visits: [Visit], at: Int) {
  require clients.share_out(all_clients, visits) and 0 <= at < all_clients.size
  claim not is_among(all_clients[at].first_visit.client, all_clients[..at])
  claim every visit in all_clients[at].visits { visit.client == all_clients[at].first_visit.client }
  claim every stylist: Text {
    days_seen(all_clients[at].visits, stylist, all_clients[at].first_visit.client)
      == days_seen(visits, stylist, all_clients[at].first_visit.client)
  }

  name = all_clients[at].first_visit.client
  prove every stylist: Text {
    days_seen(clients.visits_of(visits, name), stylist, name) == days_seen(visits, stylist, name)
  } by {
    only_own_visits_matter(visits, stylist, name)
  }
}

proof fn only_own_visits_matter(visits: [Visit], stylist: Str, client: Str) {
  claim identical(
    clients.visits_of(visits, client)
      .filter(visit => visit.stylist == stylist and visit.client == client),
    visits.filter(visit => visit.stylist == stylist and visit.client == client),
  )
}

proof fn requests_change_no_day(visits: [Visit], stylists: [Stylist], stylist: Str, client: Str) {
  claim clients.without_late_requests(visits, stylists)
      .filter(visit => visit.stylist == stylist and visit.client == client)
      .map(visit => visit.date)
    == visits
      .filter(visit => visit.stylist == stylist and visit.client == client)
      .map(visit => visit.date)

  if visits.size > 0 {
    requests_change_no_day(visits[..visits.size - 1], stylists, stylist, client)
  }
}
