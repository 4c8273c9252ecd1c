// Decides what became of one new client, and who earned their return.
import time { Date }
import ./chain { Days, Stylist, Visit }
import ./window { Window }

part proofs/returns

// What a new client means for one stylist.
pub type Outcome =
  | waiting              // Their window is open.
  | kept                 // They came back for the stylist of their first visit.
  | won                  // They started with someone else, and came back asking for this stylist.
  | won_by_handover      // Their stylist left, and this one was the first to see them again.
  | excused_by_leave     // They saw someone else during the stylist's leave.
  | excused_by_transfer  // They came back to a branch that the stylist had left.
  | lost

pub type NewClient {
  pub readonly first_visit: Visit,
  pub readonly stylist: Frozen<Stylist>,  // Who they saw then.
  pub readonly window: Window,
  pub readonly visits: List<Visit>,
}
  claim @visits.size > 0 and @first_visit == @visits[0] and is_in_order(@visits)
  claim @first_visit.date.day_number() < @window.last_day

// `visits` are all of one client's, in order of date and with only the requests that count.
// `stylist` gave the first.
pub fn NewClient.new(
  take visits: List<Visit>,
  take stylist: Frozen<Stylist>,
  days: Days,
) -> NewClient {
  require not visits.is_empty()
  require every at in 1..visits.size { visits[at - 1].date <= visits[at].date }
  claim result.visits == old visits and result.first_visit == (old visits)[0]
  claim result.stylist.value == (old stylist).value
  claim result.window.last_day >= result.first_visit.date.day_number() + days
  claim result.window == Window.new(result.first_visit.date, days, result.stylist.leave)
  claim result.window.lasts(days, result.first_visit.date, result.stylist.leave)

  proof neighbors_put_all_in_order(visits)
  first_visit = visits[0]
  window = Window.new(first_visit.date, days, stylist.leave)
  NewClient { first_visit, stylist, window, visits }
}

// Returns none if this client is nothing to the stylist called `name`.
pub fn NewClient.outcome_for(self, name: Str, on: Date) -> Outcome? {
  claim result == @outcome_by_rule(name, on)

  // Nothing is decided while the window is open, and everything is afterward.
  claim if on.day_number() <= @window.last_day { result is none or result == :waiting }
  claim if on.day_number() > @window.last_day { result != :waiting }
  claim if name == @stylist.name {
    result is not none
  } else {
    result is none or result is some(:won | :won_by_handover)
  }

  // Seeing someone else during the stylist's leave never counts against them.
  claim if @saw_someone_else_during_leave(on) { result != :lost }

  // A client who came back for their stylist is kept, and one who never came back is no credit.
  claim if name == @stylist.name and on.day_number() > @window.last_day {
    (result == :kept) == any visit in @visits {
      @first_visit.date < visit.date
        and visit.date.day_number() <= @window.last_day
        and (visit.requested is some(asked) and asked == name
          or visit.requested is none and visit.stylist == name)
    }
  }

  claim if result == :won {
    any visit in @visits {
      @is_return(visit) and visit.requested is some(asked) and asked == name
    }
  }

  // Only a colleague who served them in the window, after their stylist had left, takes them over.
  claim if result == :won_by_handover {
    name != @stylist.name and @stylist.left is some(last_day) and any visit in @visits {
      @is_return(visit) and visit.stylist == name and last_day < visit.date
    }
  }

  // Once a client has asked for someone before their stylist left, no handover takes them away.
  claim if result == :won_by_handover {
    every visit in @requests() { @stylist.left_before(visit.date) is not none }
  }

  // Nobody is let off for leave or a transfer that they never had.
  claim if @stylist.leave.is_empty() { result != :excused_by_leave }
  claim if @stylist.transfers.is_empty() { result != :excused_by_transfer }

  proof first_request_is_earliest(self)
  is_own = name == @stylist.name
  if @window.is_open(on) {
    return if is_own { :waiting } else { none }
  }

  if @earner() is some(earner) and earner == name {
    if is_own { return :kept }
    return if @first_request()?.requested == name { :won } else { :won_by_handover }
  }

  if not is_own { return none }

  // This looks past the end of the window, since such a client must never count against them.
  if @visits.any(visit => visit.date <= on and @is_cover_for_leave(visit)) {
    return :excused_by_leave
  }

  if @visits.any(visit => @is_return(visit) and @is_left_behind(visit)) {
    return :excused_by_transfer
  }

  :lost
}

// Who gets the credit once the window has closed: the client's own stylist if any return was for
// them, or else the colleague who took them over, or else the first that the client asked for.
pub fn NewClient.earner(self) -> Text? {
  claim result == @earner_by_rule()

  if @visits.any(visit => @is_return(visit) and came_for(visit) == @stylist.name) {
    return @stylist.name
  }

  if @handover() is some(visit) { visit.stylist } else { @first_request()?.requested }
}

// For the client's own stylist, or the one who earned them. A client from before their `since` only
// counts if they have been handed over since.
pub fn NewClient.counts_for(self, stylist: Stylist) -> Bool {
  claim result == @counts_by_rule(stylist)

  stylist.since <= @first_visit.date
    or @handover() is some(visit) and visit.stylist == stylist.name and stylist.since <= visit.date
}

// The client's first return to a colleague after their stylist had left. If they had asked for
// someone by the last day, it's only a handover if it was to the first that they asked for.
fn NewClient.handover(self) -> read Visit? {
  claim result == @handover_by_rule()

  proof first_of_two_filters(
    @visits,
    visit => @first_visit.date < visit.date and visit.date.day_number() <= @window.last_day,
    visit => visit.stylist != @stylist.name and @stylist.left_before(visit.date) is not none,
  )
  if @stylist.left is none { return none }
  seen = try @visits.first_where(visit => @is_return(visit) and @is_cover_for_leaver(visit))
  asked = @first_request() else return seen
  is_too_late = @stylist.left_before(asked.date) is not none
  if is_too_late or asked.requested == seen.stylist { seen } else { none }
}

fn NewClient.first_request(self) -> read Visit? {
  claim result == @requests().first()

  proof first_of_two_filters(
    @visits,
    visit => @first_visit.date < visit.date and visit.date.day_number() <= @window.last_day,
    visit => visit.requested is not none,
  )
  @visits.first_where(visit => @is_return(visit) and visit.requested is not none)
}

// A day number after which this client's outcome stays the same, at least until `on`.
pub fn NewClient.last_event(self, on: Date) -> Int {
  claim every visit in @visits { visit.date.day_number() <= result }
  claim @window.last_day <= result or on.day_number() <= @window.last_day

  last_visit = (@visits.last() else panic("a client has a first visit")).date.day_number()
  if @window.is_open(on) { last_visit } else { max(last_visit, @window.last_day) }
}

fn came_for(visit: Visit) -> Str { visit.requested else visit.stylist }

// A second service on the first day isn't a return.
fn NewClient.is_return(self, visit: Visit) -> Bool {
  @first_visit.date < visit.date and @window.is_open(visit.date)
}

fn NewClient.is_cover_for_leave(self, visit: Visit) -> Bool {
  visit.stylist != @stylist.name and @stylist.is_on_leave(visit.date)
}

fn NewClient.is_cover_for_leaver(self, visit: Visit) -> Bool {
  visit.stylist != @stylist.name and @stylist.left_before(visit.date) is not none
}

fn NewClient.is_left_behind(self, visit: Visit) -> Bool {
  visit.branch == @stylist.branch_on(@first_visit.date)
    and visit.branch != @stylist.branch_on(visit.date)
}

pub spec fn is_in_order(visits: [Visit]) -> Bool {
  visits.sorted((one, other) => one.date.day_number() < other.date.day_number())
}

// The rules as README.md gives them. They share only `branch_on` and `left_before` with the code
// that they check, and those have claims of their own.
pub spec fn NewClient.outcome_by_rule(self, name: Str, on: Date) -> Outcome? {
  opaque

  is_open = on.day_number() <= @window.last_day
  if name != @stylist.name {
    if is_open or @earner_by_rule() != name { return none }
    return if @requests().first()?.requested == name { :won } else { :won_by_handover }
  }

  if is_open { return :waiting }
  if @earner_by_rule() == name { return :kept }
  if @saw_someone_else_during_leave(on) { return :excused_by_leave }
  if @came_back_to_old_branch() { :excused_by_transfer } else { :lost }
}

// The visits from the day after the first through the last day of the window.
pub spec fn NewClient.returns(self) -> [Visit] {
  @visits.filter(
    visit => @first_visit.date < visit.date and visit.date.day_number() <= @window.last_day
  )
}

pub spec fn NewClient.earner_by_rule(self) -> Text? {
  came_back = any visit in @returns() {
    visit.requested == @stylist.name or visit.requested is none and visit.stylist == @stylist.name
  }

  if came_back { return @stylist.name }
  if @handover_by_rule() is some(visit) { return visit.stylist }
  @requests().first()?.requested
}

pub spec fn NewClient.handover_by_rule(self) -> Visit? {
  visit = try @returns_to_colleagues().first()
  is_spoken_for = @requests().first() is some(request)
    and @stylist.left_before(request.date) is none
    and request.requested != visit.stylist
  if is_spoken_for { none } else { visit }
}

pub spec fn NewClient.counts_by_rule(self, stylist: Stylist) -> Bool {
  if @first_visit.date >= stylist.since { return true }
  visit = @handover_by_rule() else return false
  visit.stylist == stylist.name and visit.date >= stylist.since
}

pub spec fn NewClient.requests(self) -> [Visit] {
  @returns().filter(visit => visit.requested is not none)
}

// The returns to a colleague after the stylist's last day.
pub spec fn NewClient.returns_to_colleagues(self) -> [Visit] {
  @returns().filter(
    visit => visit.stylist != @stylist.name and @stylist.left_before(visit.date) is not none
  )
}

pub spec fn NewClient.saw_someone_else_during_leave(self, on: Date) -> Bool {
  any visit in @visits {
    visit.date <= on and visit.stylist != @stylist.name and @stylist.is_away(visit.date)
  }
}

pub spec fn NewClient.came_back_to_old_branch(self) -> Bool {
  any visit in @returns() {
    visit.branch == @stylist.branch_on(@first_visit.date)
      and visit.branch != @stylist.branch_on(visit.date)
  }
}
