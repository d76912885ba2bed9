import ./samples { small_site, small_site_with }

// The machines are EX1, its trucks T1 and T2, and a pump that needn't run.
fn small_mine() -> Site { site.read(small_site_with(`"must_run": true,`, "")) }

fn names_left(down: [Text]) -> List<Text> {
  what_is_left(small_mine(), down).machine_names().map(name => Text(name))
}

test "with nothing down, the site is as it was" {
  expect what_is_left(small_mine(), []) == small_mine()
}

test "a truck that's down is cut from its group, and nothing else changes" {
  expect what_is_left(site.read(small_site), ["T1"]) == site.read(small_site_with(`"T1", `, ""))
}

test "any kind of machine can be down, and a digger takes its trucks with it" {
  expect names_left(["Pump"]) == ["EX1", "T1", "T2"]
  expect names_left(["T2", "T1"]) == ["Pump", "EX1"]
  expect names_left(["EX1"]) == ["Pump"]
  expect names_left(["T1", "EX1", "Pump"]) == []
}

test "case, spaces at either end and repeats don't matter" {
  expect names_left(look_up(small_mine(), [" t2\t", "T2", "pUMP"])) == ["EX1", "T1"]

  mine = site.read(small_site_with(`"T1"`, `" Émeu "`))
  expect what_is_left(mine, look_up(mine, ["éMEU"])).machine_names() == ["Pump", "EX1", "T2"]
}

test "a name that belongs to no machine is refused, and is given as it was written" {
  name = each(" t7 ", "T", "T 1", "T1, T2", "", "Farm", "top", "fast")
  expect look_up(small_mine(), ["T1", name]) fails Mistake {
    message: "no machine is named \"{name}\"",
  }
}

test "a machine that must run can't be down" {
  expect what_is_left(site.read(small_site), ["T1", "Pump"]) fails Mistake {
    message: "Pump has must_run, so no shift can be planned with it down",
  }
}

test "the roll has every machine, and tells a truck that's idle from one that's down" {
  expect roll_of(small_mine(), ["T2", "EX1"]) == [
    Listed { name: "EX1", is_truck: false, status: :down },
    Listed { name: "T1", is_truck: true, status: :idle },
    Listed { name: "T2", is_truck: true, status: :down },
    Listed { name: "Pump", is_truck: false, status: :left },
  ]
}
