// Lemmas for the claims in month_rows.stet.
part of month_rows

proof fn known_clients_have_a_cohort(cohorts: Cohorts, on: Date) {
  spec name = cohorts.stylist.name

  claim every client in known_to(cohorts.clients, name, on) {
    any cohort in cohorts.months {
      month_number(cohort.month) == month_joined(client.value, cohorts.stylist)
        and known_to(cohort.clients, name, on).size > 0
    }
  }

  cohorts.has_every_client()
}
