import ./design { Entry }
import ./model

// A plan's weights are at most 9, so a draft can hold them times any of these.
type Factor = Int where 1 <= it <= 111_111_111

// Whether a design is accepted depends on its tables' denominators and on what's left of the
// budget. If neither changes for a small design, neither does for one that's at the limit.
test "multiplying a table's weights changes neither the odds nor what they cost" (
  plan: model.Plan,
  factors: [Factor; 4],
) {
  design = plan.design(Moment.epoch())
  var scaled = copy design.tables
  for at, name in design.tables.keys() {
    scaled[name] = scaled[name].map(entry => Entry { ..entry, weight: entry.weight * factors[at] })
  }

  var plain_budget = Budget(), scaled_budget = Budget()
  plain = Edition([], design.tables, design.treasures, edit plain_budget)
  edition = Edition([], scaled, design.treasures, edit scaled_budget)
  expect edition.odds == plain.odds and edition.treasures == plain.treasures
  expect edition.tables.all((name, entries) => entries == scaled[name])
  expect scaled_budget == plain_budget
  expect denominators(scaled, design.treasures) == denominators(design.tables, design.treasures)
}

fn denominators(tables: Tables, treasures: Treasures) -> List<Text> {
  var budget = Budget()
  resolve(tables, treasures, edit budget).odds.map((_, odds) => odds.total.decimal())
}
