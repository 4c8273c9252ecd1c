// Lemmas for the claims in chain.stet.
part of chain

internal proof fn Stylist.keeps_the_past(
  self,
  kind: RecordKind,
  other: Stylist,
  from: Date,
  day: Date,
) {
  require @differs_by(kind, other, from) and kind.comes_after(from, day)
  claim @has_the_past_of(other, day) and @has_the_levels_of(other, day)

  prove every date: Date {
    if date < day { @branch_on(date) == other.branch_on(date) }
  } by {
    earlier_transfers(@transfers, date, from)
    earlier_transfers(other.transfers, date, from)
  }
}

proof fn earlier_transfers(transfers: [Transfer], date: Date, day: Date) {
  require date < day
  claim identical(
    transfers.filter(transfer => transfer.date <= date),
    transfers.filter(transfer => transfer.date < day).filter(transfer => transfer.date <= date),
  )
}

pub proof fn Level.stays_until_changed(self, day: Date, later: Date) {
  require day <= later and every change in @changes { change.from <= day or later < change.from }
  claim @on(day) == @on(later)

  filter_same(@changes, change => change.from <= day, change => change.from <= later)
}

internal proof fn Level.keeps_the_past(
  self,
  kind: RecordKind,
  other: Level,
  from: Date,
  day: Date,
) {
  require @differs_by(kind, other, from) and kind.comes_after(from, day)
  claim @has_the_past_of(other, day)

  if kind is :change {
    prove every date: Date {
      if date <= day { @on(date) == other.on(date) }
    } by {
      earlier_changes(@changes, date, from)
      earlier_changes(other.changes, date, from)
    }
  }
}

proof fn earlier_changes(changes: [LevelChange], date: Date, day: Date) {
  require date < day
  claim identical(
    changes.filter(change => change.from <= date),
    changes.filter(change => change.from < day).filter(change => change.from <= date),
  )
}
