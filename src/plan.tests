fn crew_of_three() -> Plan {
  var plan = Plan.new(4)
  for worker, name in ["Ada", "Bo", "Cy"] {
    plan.add_worker(name)
    plan.paint([worker], worker)
  }

  plan
}

test "painting takes a building from whoever had it" {
  var plan = crew_of_three()
  plan.paint([1, 3], 0)
  plan.paint([0], none)
  expect plan.area(0) == [1, 3] and plan.area(1) == [] and plan.area(none) == [0]
}

test "a worker who leaves hands nothing to the next in line" {
  var plan = crew_of_three()
  plan.remove_worker(1)
  expect plan.workers == ["Ada", "Cy"] and plan.owners == [0, none, 1, none]
}

test "a name can't be blank or another worker's" {
  var plan = crew_of_three()
  expect plan.add_worker(each("", " \u{a0}")) fails :blank
  expect plan.add_worker(" ada") fails :taken
  expect plan.rename_worker(1, "Cy") fails :taken
  plan.rename_worker(1, " BO ")
  expect plan.workers == ["Ada", "BO", "Cy"]
}
