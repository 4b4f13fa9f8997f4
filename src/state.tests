// These tests break each rule on purpose. The mutations never do, so nothing else would notice if a
// rule were weakened or removed.
import ../share/report { report_of }

fn case_of(customer_id: Str) -> Case {
  Case { customer_id, report: report_of(8, :left, "8 1 7v 2v"), opened_at: Moment.epoch() }
}

// Returns whether the rules let someone make this edit, where Ann has reported case 1.
fn is_allowed(user_id: Str, role: Role, make_edit: fn(edit State)) -> Bool {
  var before = State {}
  before.cases.insert(1, case_of("ann"))
  var after = copy before, tx = saved_state.fake_tx(user_id, Moment.epoch(), role.rank())
  make_edit(edit after)
  saved_state.run_rules(before, after, edit tx)
  tx.broken_rule is none
}

test "only an admin can set someone else's name" {
  expect is_allowed("ann", :customer, db => db.names.put("ann", "Ann"))
  expect not is_allowed("bo", each(Role.customer, Role.agent), db => db.names.put("ann", "Ann"))
  expect is_allowed("bo", :admin, db => db.names.put("ann", "Ann"))
}

test "a case belongs for good to whoever reported it" {
  expect is_allowed("bo", :customer, db => db.cases.put(2, case_of("bo")))
  expect not is_allowed("bo", :agent, db => db.cases.put(2, case_of("ann")))
  expect not is_allowed("bo", :agent, db => db.cases.put(1, case_of("bo")))
  expect not is_allowed("ann", :customer, db => db.cases.remove(1))
}
