// Lemmas for the claims in prices.stet.
part of prices

spec fn with_visit(days: [Date], visit: Visit, stylist: Str, client: Str) -> [Date] {
  is_new = visit.stylist == stylist and visit.client == client and days.last() != visit.date
  if is_new { days + [visit.date] } else { days }
}

proof fn one_more_visit(visits: [Visit], at: Int) {
  require 0 <= at < visits.size
  claim every stylist: Text {
    every client: Text {
      days_seen(visits[..at + 1], stylist, client)
        == with_visit(days_seen(visits[..at], stylist, client), visits[at], stylist, client)
    }
  }
}

proof fn sorted_days_dedup(dates: [Date]) {
  require dates.sorted((one, other) => one.day_number() < other.day_number())
  claim dates.deduped().strictly_sorted((one, other) => one.day_number() < other.day_number())
  claim every day in dates.deduped() { dates.has(day) }

  if dates.size > 0 { sorted_days_dedup(dates[..dates.size - 1]) }
}

spec fn is_among(name: Str, some_clients: [Frozen<NewClient>]) -> Bool {
  any client in some_clients { client.first_visit.client == name }
}

proof fn one_more_client(all_clients: [Frozen<NewClient>], visits: [Visit], at: Int) {
  require have_the_days_of(all_clients, visits) and 0 <= at < all_clients.size
  claim not is_among(all_clients[at].first_visit.client, all_clients[..at])
  claim has_the_days_of(all_clients[at].value, visits)
}

// The clients are made without the late requests, but who was asked for doesn't change who was
// seen, or when.
pub proof fn clients_keep_their_days(
  all_clients: [Frozen<NewClient>],
  rules: Chain,
  visits: [Visit],
) {
  spec without = clients.without_late_requests(visits, rules.stylists)

  require clients.are_the_clients(all_clients, rules, without)

  claim have_the_days_of(all_clients, visits)

  clients.no_visit_is_lost_or_shared(all_clients, rules, without)

  prove every client in all_clients { has_the_days_of(client.value, visits) } by {
    name = client.first_visit.client
    prove every stylist: Text {
      days_seen(client.visits, stylist, name) == days_seen(visits, stylist, name)
    } by {
      only_own_visits_matter(without, stylist, name)
      requests_change_no_day(visits, rules.stylists, stylist, name)
    }
  }
}

proof fn only_own_visits_matter(visits: [Visit], stylist: Str, client: Str) {
  claim identical(
    clients.visits_of(visits, client)
      .filter(visit => visit.stylist == stylist and visit.client == client),
    visits.filter(visit => visit.stylist == stylist and visit.client == client),
  )
}

proof fn requests_change_no_day(visits: [Visit], stylists: [Stylist], stylist: Str, client: Str) {
  claim clients.without_late_requests(visits, stylists)
      .filter(visit => visit.stylist == stylist and visit.client == client)
      .map(visit => visit.date)
    == visits
      .filter(visit => visit.stylist == stylist and visit.client == client)
      .map(visit => visit.date)

  if visits.size > 0 {
    requests_change_no_day(visits[..visits.size - 1], stylists, stylist, client)
  }
}
