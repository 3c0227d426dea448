import big { Nat }
import json
import ./figures { exact_text }
import ./fraction { Fraction, nat }

fn resolve(tables_json: Str, name: Name) -> Resolved {
  var resolved = Resolved(), budget = Budget()
  written = json.decode<design.Design>("\{\"tables\":{tables_json},\"treasures\":\{}}")
  resolved.include(written.tables, name, edit budget)
  resolved
}

fn calls(name: Str) -> Text {
  `{"weight":1,"gives":{"table":"NAME"}}`.replace("NAME", name)
}

const gold = `{"weight":1,"gives":{"reward":"gold"}}`

test "only the tables that a draw can reach are kept" {
  tables = "\{\"a\":[{calls("b")},{calls("b")}],\"b\":[{gold}],\"unused\":[{calls("missing")}]}"
  expect resolve(tables, "a").tables.keys() == ["b", "a"]
}

test "a missing table is named" {
  expect resolve("\{\"a\":[{gold},{calls("b")}]}", "a") fails Flaw {
    code: :unknown_table,
    message: "there's no table named b",
    during: [],
  }
}

test "a table that leads back to itself is refused" {
  tables = "\{\"a\":[{calls("b")}],\"b\":[{gold},{calls("c")}],\"c\":[{calls("b")}]}"
  expect resolve(tables, "a") fails Flaw {
    code: :endless_draw,
    message: "a table leads back to itself: b -> c -> b",
    during: [],
  }
}

type Slot = Int where 0 <= it <= 3
data Row { owner: Slot, weight: design.Weight, target: Slot, is_call: Bool }
type Rows = List<Row> where it.size <= 12

// The model multiplies along every path, and adds the paths up. It returns a numerator and a
// denominator.
fn chance_by_paths(tables: Tables, name: Name, reward: Name) -> (Nat, Nat) {
  var top = nat(0), bottom = nat(1), weights = nat(0)
  for entry in tables[name] {
    (path_top, path_bottom) = match entry.gives {
      :reward(given) => (nat(if given == reward { 1 } else { 0 }), nat(1))
      :table(inner) => chance_by_paths(tables, inner, reward)
    }

    top = top.mul(path_bottom).add(path_top.mul(nat(entry.weight)).mul(bottom))
    bottom = bottom.mul(path_bottom)
    weights = weights.add(nat(entry.weight))
  }

  (top, bottom.mul(weights))
}

// The denominator that earlier builds used, which took the weights as they're written.
fn written_total(tables: Tables, name: Name) -> Nat {
  var unit = nat(1)
  for entry in tables[name] {
    :table(inner) = entry.gives else continue
    total = written_total(tables, inner)
    unit = unit.mul(fraction.divide_exactly(total, total.gcd(unit)))
  }

  unit.mul(nat(tables[name].sum(entry => entry.weight)))
}

test "the odds agree with following every path" (rows: Rows) {
  var written = Map<Name, Entries>()
  for slot in 0..4 {
    var entries: List<Entry> = [Entry { weight: 1, gives: :reward("r{slot}") }]
    for row in rows.filter(row => row.owner == slot) {
      is_call = row.is_call and row.target > slot
      gives: design.Target = if is_call {
        :table("t{row.target}")
      } else {
        :reward("r{row.target}")
      }

      entries.push(Entry { weight: row.weight, gives })
    }

    written["t{slot}"] = entries
  }

  var resolved = Resolved(), budget = Budget()
  resolved.include(written, "t0", edit budget)
  for slot in 0..4 {
    (top, bottom) = chance_by_paths(written, "t0", "r{slot}")
    expected = if top.is_zero() { none } else { some(exact_text(Fraction(top, bottom))) }
    expect resolved.odds["t0"].chance("r{slot}").map(chance => exact_text(chance)) == expected
  }

  // No denominator is longer than it was, so a design that those builds accepted still fits.
  for name, found in resolved.odds {
    expect written_total(written, name).div_rem(found.total)?.remainder == nat(0)
  }
}
