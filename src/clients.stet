// Sorts the chain's visits to their clients.
import time { Date }
import ./chain { Chain, Days, Stylist, Visit }
import ./returns { NewClient, is_in_order }
import ./window

part proofs/clients

// A request for a stylist after their last day counts as no request. It's dropped before any rule
// can see it.
pub fn drop_late_requests(edit visits: List<Visit>, stylists: [Stylist]) {
  proved require stylists.all_distinct(stylist => stylist.name)
  claim identical(visits, without_late_requests(old visits, stylists))

  if stylists.all(stylist => stylist.left is none) { return }

  last_days = Map.of(stylists, stylist => (Text(stylist.name), stylist.left))
  for edit visit in visits {
    if visit.requested is some(name)
        and last_days.get(name) is some(some(last_day))
        and last_day < visit.date {
      visit.requested = none
    }
  }
}

// Of the visits on one day, the first listed stays first.
pub fn sort_by_date(edit visits: List<Visit>) {
  claim identical(visits, by_date(old visits))
  claim is_in_order(visits) and is_permutation(visits, old visits)

  spec listed = visits
  visits.sort_by_int(visit => visit.date.day_number())
  proof by_date_is_the_stable_sort(listed, visits)
}

// Returns every client once, in order of their first visit. The visits have to be in order of date,
// and have to have been checked.
pub fn from_visits(rules: Chain, take visits: List<Visit>) -> List<Frozen<NewClient>> {
  claim are_the_clients(result, rules, old visits)

  spec all_visits = visits
  spec firsts = first_visits(visits)
  stylists = Map.of(rules.stylists, stylist => (Text(stylist.name), Frozen.of(stylist)))
  var clients = List<Frozen<NewClient>>()
  for at, client_visits in take group_by_client(visits) {
    invariant clients.size == at
    invariant every done, client in clients {
      client.first_visit == firsts[done] and is_a_client(client.value, rules, all_visits)
    }

    first = client_visits[0]
    days = longest_window(rules, client_visits)
    clients.push(Frozen.of(NewClient.new(client_visits, stylists[first.stylist], days)))
  }

  clients
}

// `visits` are one client's, earliest first.
fn longest_window(rules: Chain, visits: [Visit]) -> Days {
  claim is_longest_window(result, rules, visits, visits[0].date)

  first = visits[0]
  var longest = rules.return_windows[first.service]
  for visit in visits[1..] {
    if visit.date == first.date { longest = max(longest, rules.return_windows[visit.service]) }
  }

  longest
}

// Lists, for each stylist, the clients who started with them or whose return they earned.
pub fn by_stylist(clients: [Frozen<NewClient>]) -> Map<Text, List<Frozen<NewClient>>> {
  claim every name: Text {
    identical(listed_for(result, name), concerning(clients, name))
  }

  var lists = Map<Text, List<Frozen<NewClient>>>()
  for at, client in clients {
    invariant every name: Text {
      identical(listed_for(lists, name), concerning(clients[..at], name))
    }

    lists.get_or_insert(client.stylist.name, []).push(client)
    if client.earner() is some(earner) and earner != client.stylist.name {
      lists.get_or_insert(earner, []).push(client)
    }
  }

  lists
}

fn group_by_client(take visits: List<Visit>) -> List<List<Visit>> {
  claim result.size == first_visits(old visits).size
  claim every at, first in first_visits(old visits) {
    identical(result[at], visits_of(old visits, first.client))
  }

  spec all_visits = visits
  var positions = Map<Text, Size>(), groups = List<List<Visit>>()
  for at, visit in take visits {
    invariant groups.size == first_visits(all_visits[..at]).size
    invariant every place, first in first_visits(all_visits[..at]) {
      positions.get(first.client) == place
        and identical(groups[place], visits_of(all_visits[..at], first.client))
    }

    invariant every client, place in positions {
      place < groups.size and first_visits(all_visits[..at])[place].client == client
    }

    proof one_more_visit(all_visits, at)
    position = positions.get_or_insert(visit.client, groups.size)
    if position == groups.size { groups.push([]) }
    groups[position].push(visit)
  }

  groups
}

// Whether there's just one of these for each client in `visits`.
pub spec fn are_the_clients(clients: [Frozen<NewClient>], rules: Chain, visits: [Visit]) -> Bool {
  opaque

  identical(clients.map(client => client.first_visit), first_visits(visits))
    and every client in clients { is_a_client(client.value, rules, visits) }
}

// Whether each visit belongs to exactly one of these clients, the one that it names.
pub spec fn share_out(clients: [Frozen<NewClient>], visits: [Visit]) -> Bool {
  clients.all_distinct(client => client.first_visit.client)
    and (every client in clients {
      identical(client.visits, visits_of(visits, client.first_visit.client))
    })
    and every visit in visits {
      any client in clients { client.first_visit.client == visit.client }
    }
}

pub proof fn no_visit_is_lost_or_shared(
  clients: [Frozen<NewClient>],
  rules: Chain,
  visits: [Visit],
) {
  require are_the_clients(clients, rules, visits)
  claim share_out(clients, visits)
}

// Whether this client has all of their own visits and nobody else's, the stylist of the first, and
// the longest window of that day's services, paused by that stylist's leave.
pub spec fn is_a_client(client: NewClient, rules: Chain, visits: [Visit]) -> Bool {
  first = client.first_visit
  identical(client.visits, visits_of(visits, first.client))
    and client.stylist.name == first.stylist
    and (any stylist in rules.stylists { identical(stylist, client.stylist.value) })
    and any days: Days {
      is_longest_window(days, rules, client.visits, first.date)
        and client.window.lasts(days, first.date, client.stylist.leave)
    }
}

// Whether one of the services on `day` has a window of `days`, and none has a longer one.
pub spec fn is_longest_window(days: Int, rules: Chain, visits: [Visit], day: Date) -> Bool {
  (any visit in visits {
    visit.date == day and rules.return_windows.get(visit.service) is some(its) and its == days
  })
    and every visit in visits {
      visit.date != day or rules.return_windows.get(visit.service) is some(its) and its <= days
    }
}

pub spec fn concerning(clients: [Frozen<NewClient>], name: Str) -> [Frozen<NewClient>] {
  clients.filter(client => client.stylist.name == name or client.earner_by_rule() == name)
}

pub spec fn listed_for(
  lists: Map<Text, List<Frozen<NewClient>>>,
  name: Str,
) -> [Frozen<NewClient>] {
  lists.get(name) else []
}

pub spec fn visits_of(visits: [Visit], client: Str) -> [Visit] {
  visits.filter(visit => visit.client == client)
}

pub spec fn first_visits(visits: [Visit]) -> [Visit] {
  // Nobody is new twice, and nobody is left out.
  claim result.all_distinct(first => first.client)
  claim every visit in visits {
    any first in result { first.client == visit.client }
  }

  claim every first in result { visits_of(visits, first.client).first() == first }

  last = visits.last() else return []
  before = visits[..visits.size - 1]
  first_visits(before) + if visits_of(before, last.client).size == 0 { [last] } else { [] }
}

// Whether two chains, with their visits, tell the same story through `day`.
pub spec fn share_a_past(
  rules: Chain,
  visits: [Visit],
  other: Chain,
  other_visits: [Visit],
  day: Date,
) -> Bool {
  identical(up_to(visits, day.day_number()), up_to(other_visits, day.day_number()))
    and rules.return_windows == other.return_windows
    and every stylist in rules.stylists {
      every same in other.stylists {
        stylist.name != same.name or stylist.has_the_past_of(same, day)
      }
    }
}

pub spec fn requests_are_known(visits: [Visit], stylists: [Stylist]) -> Bool {
  opaque

  every visit in visits { asks_for_one_of(visit, stylists) }
}

spec fn asks_for_one_of(visit: Visit, stylists: [Stylist]) -> Bool {
  visit.requested is none or any stylist in stylists { visit.requested == stylist.name }
}

pub spec fn without_late_requests(visits: [Visit], stylists: [Stylist]) -> [Visit] {
  visits.map(visit => without_late_request(visit, stylists))
}

pub spec fn without_late_request(visit: Visit, stylists: [Stylist]) -> Visit {
  opaque

  claim result == Visit { ..visit, requested: result.requested }

  is_late = any stylist in stylists {
    visit.requested == stylist.name and stylist.left_before(visit.date) is not none
  }

  if is_late { Visit { ..visit, requested: none } } else { visit }
}

// Puts each visit after those that are on the same day or earlier, and were listed before it.
pub spec fn by_date(visits: [Visit]) -> [Visit] {
  last = visits.last() else return []
  before = by_date(visits[..visits.size - 1])
  up_to(before, last.date.day_number()) + [last] + beyond(before, last.date.day_number())
}

pub spec fn up_to(visits: [Visit], day: Int) -> [Visit] {
  visits.filter(visit => visit.date.day_number() <= day)
}

spec fn beyond(visits: [Visit], day: Int) -> [Visit] {
  visits.filter(visit => visit.date.day_number() > day)
}
