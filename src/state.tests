// These tests break each rule in `State.rules` on purpose. The mutations never do, so nothing else
// would notice if a rule were weakened or removed.

table Actor | role: Role {
  fay       | :lead
  ana       | :analyst
  meg       | :manager
}

fn sample_state() -> State {
  var db = State {}
  db.departments.insert(1, Department { id: 1, name: "Finance", share: 1 })
  db
}

// Returns everyone whom the rules would let make this edit to the sample.
fn who_may(make_edit: fn(edit State)) -> List<Actor> {
  Actor.all.filter(actor => {
    before = sample_state()
    var after = copy before, tx = saved_state.fake_tx(actor.name, Moment.epoch(), actor.role.rank())
    make_edit(edit after)
    saved_state.run_rules(before, after, edit tx)
    tx.broken_rule is none
  })
}

test "only a manager sets up the desk" {
  expect who_may(db => db.leads.put("fay", 2)) == [:meg]
  expect who_may(db => db.names.put("fay", "Fay")) == [:fay, :meg]
  expect who_may(db => {
    _ = db.departments.update(1, it => { it.share = 9 })
  }) == [:meg]
}
