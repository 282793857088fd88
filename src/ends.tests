import ./samples { faults_in, hairpin }

expect faults_in(1, 2, hairpin, find_faults).is_empty()

test "a tube with no connections is forgotten, unless it's listed as unused" {
  expect faults_in(1, 3, hairpin, find_faults)
    == ["forgotten tube: A3 has no connections, and isn't listed as unused"]
  expect faults_in(1, 3, "{hairpin}; unused A3", find_faults).is_empty()
}

test "a connection on the wrong face leaves one end open and crowds the other" {
  expect faults_in(1, 2, "front inlet A1; back bend A1 A2; back outlet A2", find_faults) == [
    "open end: front A2 has no connection",
    "crowded end: back A2 has 2 connections (lines 2, 3)",
  ]
}

test "an unused tube can't be connected" {
  expect faults_in(1, 1, "unused A1; back inlet A1", find_faults)
    == ["unused tube in use: back A1 is connected (line 2), but its tube is listed as unused"]
}
