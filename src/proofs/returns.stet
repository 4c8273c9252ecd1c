// Lemmas for the claims in returns.stet.
part of returns

pub proof fn nothing_changes_after_last_event(
  client: NewClient,
  name: Str,
  day: Date,
  later: Date,
  on: Date,
) {
  require client.last_event(on) < day.day_number() <= later.day_number() <= on.day_number()
  claim client.outcome_by_rule(name, day) == client.outcome_by_rule(name, later)
}

proof fn first_of_two_filters(visits: [Visit], one: fn(Visit) -> Bool, other: fn(Visit) -> Bool) {
  claim visits.filter(one).filter(other).first()
    == visits.first_where(visit => one(visit) and other(visit))
}

proof fn neighbors_put_all_in_order(visits: [Visit]) {
  require every at in 1..visits.size { visits[at - 1].date <= visits[at].date }
  claim is_in_order(visits)

  if visits.size > 1 { neighbors_put_all_in_order(visits[..visits.size - 1]) }
}

proof fn first_request_is_earliest(client: NewClient) {
  claim every visit in client.requests() { client.requests()[0].date <= visit.date }

  prove is_in_order(client.returns())
  prove is_in_order(client.requests())
}

pub proof fn credit_has_a_return(client: NewClient, name: Str, on: Date) {
  spec outcome = client.outcome_by_rule(name, on)

  claim outcome is not some(:kept | :won | :won_by_handover) or any visit in client.visits {
    client.first_visit.date < visit.date
      and (visit.stylist == name and outcome != :won or visit.requested == name)
  }
}
