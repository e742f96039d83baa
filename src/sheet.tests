import ./samples { factory }

test "nobody spends time at a new station yet" {
  var grid = factory()
  grid.add_station("Lathe", none)
  expect grid.jobs[0].minutes == [90, 120, 270, 0, 0] and grid.jobs[0].minutes_left() == 0
}

test "a new job has its whole shift left" {
  var grid = factory()
  grid.add_job("Driver", 600)
  expect grid.jobs[3].minutes_left() == 600
  grid.set_minutes(3, 1, 601)
  expect grid.jobs[3].minutes_left() == -1
}

test "removing a station leaves the other minutes under their own stations" {
  var grid = factory()
  grid.remove_station(1)
  expect grid.stations.map(station => station.name) == ["Press", "Packing", "Boiler"]
  expect grid.jobs[0].minutes == [90, 270, 0] and grid.jobs[0].minutes_left() == 120
}

test "a name can't be used twice, even in another case" {
  var grid = factory()
  expect grid.add_station("PRESS", 80) fails NameTaken { name: "PRESS" }
  expect grid.add_job("packer", 480) fails NameTaken { .. }
  expect grid.rename_station(0, "saw") fails NameTaken { .. }
  expect grid.rename_job(2, "Packer") fails NameTaken { .. }
  expect grid == factory()

  grid.rename_station(0, "PRESS")
  grid.rename_job(1, "Packing")
  expect grid.stations[0].name == "PRESS" and grid.jobs[1].name == "Packing"
}

expect ["", " ", "\u{a0}", "a\nb", "\x1b[2J"].all(text => Name.of(text) is none)
