// The rows that come after the tiers in a table. No tier may have the name of one.

pub table SummaryRow | label: Str {
  any_prize          | "Any prize"
  any_cash_prize     | "Any cash prize"
  no_prize           | "No prize"
  all_draws          | "All draws"
  total              | "Total"
}
