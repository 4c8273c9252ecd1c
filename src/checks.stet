// Refuses a chain and visits that don't agree. A misspelled name would otherwise cost a stylist a
// return, with nothing to show for it.
import time { Date }
import ./chain { Chain, Stylist, Visit }

pub type Problem =
  | repeated_level(Text)
  | repeated_stylist(Text)
  | unknown_level(stylist: Text, level: Text)
  | unknown_branch(stylist: Text, branch: Text)
  | two_transfers(stylist: Text, date: Date)
  | unknown_stylist(visit: Visit, name: Text)
  | unknown_visit_branch(Visit)
  | unknown_service(Visit)

Problem is Shown {
  fn text(self) -> Text {
    match self {
      :repeated_level(name) => "two levels are called \"{name}\""
      :repeated_stylist(name) => "two stylists are called \"{name}\""
      :unknown_level(stylist, level) => "{stylist}'s level \"{level}\" isn't one of the levels"
      :unknown_branch(stylist, branch) =>
        "{stylist}'s branch \"{branch}\" isn't one of the branches"
      :two_transfers(stylist, date) => "{stylist} has two transfers on {date}"
      :unknown_stylist(visit, name) => "{describe(visit)}: \"{name}\" isn't one of the stylists"
      :unknown_visit_branch(visit) =>
        "{describe(visit)}: \"{visit.branch}\" isn't one of the branches"
      :unknown_service(visit) => "{describe(visit)}: \"{visit.service}\" has no return window"
    }
  }
}

fn describe(visit: Visit) -> Text { "{visit.client}'s visit on {visit.date}" }

pub fn check_names(rules: Chain, visits: [Visit]) {
  var levels = Set<Text>(), stylists = Set<Text>(), branches = Set<Text>()
  for branch in rules.branches { branches.add(branch) }
  for level in rules.levels {
    if not levels.add(level.name) { fail Problem.repeated_level(level.name) }
  }

  for stylist in rules.stylists {
    if not stylists.add(stylist.name) { fail Problem.repeated_stylist(stylist.name) }
    if not levels.has(stylist.level) { fail Problem.unknown_level(stylist.name, stylist.level) }
    check_branches(stylist, branches)
  }

  for visit in visits {
    if not stylists.has(visit.stylist) { fail Problem.unknown_stylist(visit, visit.stylist) }
    if visit.requested is some(name) and not stylists.has(name) {
      fail Problem.unknown_stylist(visit, name)
    }

    if not branches.has(visit.branch) { fail Problem.unknown_visit_branch(visit) }
    if not rules.return_windows.has(visit.service) { fail Problem.unknown_service(visit) }
  }
}

fn check_branches(stylist: Stylist, branches: Set<Text>) {
  if not branches.has(stylist.branch) { fail Problem.unknown_branch(stylist.name, stylist.branch) }

  var dates = Set<Date>()
  for transfer in stylist.transfers {
    if not branches.has(transfer.branch) {
      fail Problem.unknown_branch(stylist.name, transfer.branch)
    }

    if not dates.add(transfer.date) { fail Problem.two_transfers(stylist.name, transfer.date) }
  }
}
