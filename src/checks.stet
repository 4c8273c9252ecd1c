// Refuses a chain and visits whose names or dates don't agree. A misspelled name would otherwise
// cost a stylist a return, with nothing to show for it.
import time { Date }
import ./chain { Chain, Level, Stylist, Visit }

pub type Problem =
  | repeated_level(Text)
  | two_changes(level: Text, date: Date)
  | repeated_stylist(Text)
  | unknown_level(stylist: Text, level: Text)
  | unknown_branch(stylist: Text, branch: Text)
  | two_transfers(stylist: Text, date: Date)
  | unknown_decision_level(stylist: Text, date: Date, level: Text)
  | two_decisions(stylist: Text, date: Date)
  | early_decision(stylist: Text, date: Date)
  | since_after_leaving(stylist: Text, left: Date)
  | transfer_after_leaving(stylist: Text, left: Date)
  | decision_after_leaving(stylist: Text, left: Date)
  | leave_after_leaving(stylist: Text, left: Date)
  | unknown_stylist(visit: Visit, name: Text)
  | unknown_visit_branch(Visit)
  | unknown_service(Visit)

Problem is Shown {
  fn text(self) -> Text {
    match self {
      :repeated_level(name) => "two levels are called \"{name}\""
      :two_changes(level, date) => "the level \"{level}\" has two changes on {date}"
      :repeated_stylist(name) => "two stylists are called \"{name}\""
      :unknown_level(stylist, level) => "{stylist}'s level \"{level}\" isn't one of the levels"
      :unknown_branch(stylist, branch) =>
        "{stylist}'s branch \"{branch}\" isn't one of the branches"
      :two_transfers(stylist, date) => "{stylist} has two transfers on {date}"
      :unknown_decision_level(stylist, date, level) =>
        "{stylist}'s decision on {date}: \"{level}\" isn't one of the levels"
      :two_decisions(stylist, date) => "{stylist} has two decisions on {date}"
      :early_decision(stylist, date) => "{stylist}'s decision on {date} isn't after their \"since\""
      :since_after_leaving(stylist, left) => "{stylist} left on {left}, before their \"since\""
      :transfer_after_leaving(stylist, left) => "{stylist} left on {left}, but has a later transfer"
      :decision_after_leaving(stylist, left) => "{stylist} left on {left}, but has a later decision"
      :leave_after_leaving(stylist, left) =>
        "{stylist} left on {left}, but has leave that doesn't end by then"
      :unknown_stylist(visit, name) => "{describe(visit)}: \"{name}\" isn't one of the stylists"
      :unknown_visit_branch(visit) =>
        "{describe(visit)}: \"{visit.branch}\" isn't one of the branches"
      :unknown_service(visit) => "{describe(visit)}: \"{visit.service}\" has no return window"
    }
  }
}

fn describe(visit: Visit) -> Text { "{visit.client}'s visit on {visit.date}" }

pub fn check_records(rules: Chain, visits: [Visit]) {
  claim succeeds == records_agree(rules, visits)

  var levels = Set<Text>(), stylists = Set<Text>(), branches = Set<Text>()
  for at, branch in rules.branches {
    invariant every name: Text {
      branches.has(name) == any done in rules.branches[..at] { done == name }
    }

    branches.add(branch)
  }

  for at, level in rules.levels {
    invariant every name: Text {
      levels.has(name) == any done in rules.levels[..at] { done.name == name }
    }

    invariant rules.levels[..at].all_distinct(done => done.name)
    invariant every done in rules.levels[..at] { done.changes.all_distinct(change => change.from) }

    if not levels.add(level.name) { fail Problem.repeated_level(level.name) }
    check_changes(level)
  }

  for at, stylist in rules.stylists {
    invariant every name: Text {
      stylists.has(name) == any done in rules.stylists[..at] { done.name == name }
    }

    invariant rules.stylists[..at].all_distinct(done => done.name)
    invariant every done in rules.stylists[..at] { stylist_agrees(rules, done) }

    if not stylists.add(stylist.name) { fail Problem.repeated_stylist(stylist.name) }
    if not levels.has(stylist.level) { fail Problem.unknown_level(stylist.name, stylist.level) }
    check_branches(stylist, branches)
    check_decisions(stylist, levels)
    check_last_day(stylist)
  }

  for at, visit in visits {
    invariant every done in visits[..at] { visit_agrees(rules, done) }

    if not stylists.has(visit.stylist) { fail Problem.unknown_stylist(visit, visit.stylist) }
    if visit.requested is some(name) and not stylists.has(name) {
      fail Problem.unknown_stylist(visit, name)
    }

    if not branches.has(visit.branch) { fail Problem.unknown_visit_branch(visit) }
    if not rules.return_windows.has(visit.service) { fail Problem.unknown_service(visit) }
  }
}

fn check_changes(level: Level) {
  claim succeeds == level.changes.all_distinct(change => change.from)

  var dates = Set<Date>()
  for at, change in level.changes {
    invariant every date: Date {
      dates.has(date) == any done in level.changes[..at] { done.from == date }
    }

    if not dates.add(change.from) { fail Problem.two_changes(level.name, change.from) }
  }
}

fn check_branches(stylist: Stylist, branches: Set<Text>) {
  claim succeeds
    == (branches.has(stylist.branch)
      and (every transfer in stylist.transfers { branches.has(transfer.branch) })
      and stylist.transfers.all_distinct(transfer => transfer.date))

  if not branches.has(stylist.branch) { fail Problem.unknown_branch(stylist.name, stylist.branch) }

  var dates = Set<Date>()
  for at, transfer in stylist.transfers {
    invariant every date: Date {
      dates.has(date) == any done in stylist.transfers[..at] { done.date == date }
    }

    if not branches.has(transfer.branch) {
      fail Problem.unknown_branch(stylist.name, transfer.branch)
    }

    if not dates.add(transfer.date) { fail Problem.two_transfers(stylist.name, transfer.date) }
  }
}

fn check_decisions(stylist: Stylist, levels: Set<Text>) {
  claim succeeds
    == ((every decision in stylist.decisions { levels.has(decision.level) })
      and stylist.has_sound_decisions())

  var dates = Set<Date>()
  for at, decision in stylist.decisions {
    invariant every date: Date {
      dates.has(date) == any done in stylist.decisions[..at] { done.date == date }
    }

    if not levels.has(decision.level) {
      fail Problem.unknown_decision_level(stylist.name, decision.date, decision.level)
    }

    if decision.date <= stylist.since { fail Problem.early_decision(stylist.name, decision.date) }
    if not dates.add(decision.date) { fail Problem.two_decisions(stylist.name, decision.date) }
  }
}

fn check_last_day(stylist: Stylist) {
  claim succeeds == stylist.ends_by_last_day()

  left = stylist.left else return
  if left < stylist.since { fail Problem.since_after_leaving(stylist.name, left) }
  if stylist.transfers.any(transfer => left < transfer.date) {
    fail Problem.transfer_after_leaving(stylist.name, left)
  }

  if stylist.decisions.any(decision => left < decision.date) {
    fail Problem.decision_after_leaving(stylist.name, left)
  }

  if stylist.leave.any(leave => leave.to is none or leave.to is some(end) and left < end) {
    fail Problem.leave_after_leaving(stylist.name, left)
  }
}

pub spec fn records_agree(rules: Chain, visits: [Visit]) -> Bool {
  rules.levels.all_distinct(level => level.name)
    and (every level in rules.levels { level.changes.all_distinct(change => change.from) })
    and rules.stylists.all_distinct(stylist => stylist.name)
    and (every stylist in rules.stylists { stylist_agrees(rules, stylist) })
    and every visit in visits { visit_agrees(rules, visit) }
}

spec fn stylist_agrees(rules: Chain, stylist: Stylist) -> Bool {
  (any level in rules.levels { level.name == stylist.level })
    and rules.branches.has(stylist.branch)
    and (every transfer in stylist.transfers { rules.branches.has(transfer.branch) })
    and stylist.transfers.all_distinct(transfer => transfer.date)
    and (every decision in stylist.decisions {
      any level in rules.levels { level.name == decision.level }
    })
    and stylist.has_sound_decisions()
    and stylist.ends_by_last_day()
}

spec fn visit_agrees(rules: Chain, visit: Visit) -> Bool {
  (any stylist in rules.stylists { stylist.name == visit.stylist })
    and (visit.requested is none
      or any stylist in rules.stylists { visit.requested == stylist.name })
    and rules.branches.has(visit.branch)
    and rules.return_windows.has(visit.service)
}
