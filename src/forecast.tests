import ./depot { hour, run }

// A trailer with a job for each of these distances left.
fn trailer(id: Str, kms_left: [Int]) -> Candidate {
  jobs = kms_left.map(left => JobWear {
    id: "{left}",
    title: "Job",
    wear: Wear { every_km: 10_000, run_km: 10_000 - left },
    is_claimed: false,
  })

  Candidate { trailer: TrailerTag { id, number: id }, kind: :tanker, is_retired: false, jobs }
}

fn trip_with(trailer_ids: List<Text>) -> Proposal {
  Proposal { km: 1_000, departure: hour(50), arrival: hour(70), trailer_ids }
}

fn ids(outlooks: [Outlook]) -> List<Text> { outlooks.map(it => it.trailer.id) }

test "a job falls due on the road up to the very last kilometre" {
  found = forecast([trailer("a", [-5, 0, 400, 1_000, 1_001])], [], trip_with(["a"]))
  expect found.train[0].falling_due.map(due => due.after_km) == [0, 0, 400, 1_000]
}

test "a job that's overdue when the trip leaves is that much more overdue on arrival" {
  found = forecast([trailer("a", [400, -5])], [], trip_with(["a"]))
  expect found.train[0].km_left_on_arrival == -1_005
}

test "a spare has to make the whole journey" {
  fleet = [
    trailer("a", [9_000]),
    trailer("b", [9_000, 1_000]),
    trailer("c", [9_000, 1_001]),
    trailer("d", []),
  ]
  found = forecast(fleet, [], trip_with(["a"]))
  expect ids(found.spares) == ["c", "d"] and ids(found.ruled_out) == ["b"]
  expect found.spares.map(it => it.km_left_on_arrival) == [some(1), none]
}

test "a forecast counts the trailer's earlier plans, even one that's past its time" {
  plans = [
    run("dee", 5_000, 70, 90, ["a"]),
    run("dee", 600, 30, 50, ["a"]),
    run("dee", 5_000, 10, 20, ["b"]),
    run("dee", 3_000, -20, -10, ["a"]),
  ]
  found = forecast([trailer("a", [4_500])], plans, trip_with(["a"]))
  expect found.train[0].falling_due.map(due => due.after_km) == [900]
    and found.train[0].obstacle is none
}

test "a trailer that's booked, in the workshop or retired isn't a spare" {
  var in_bay = trailer("b", [9_000])
  in_bay.jobs[0].is_claimed = true
  fleet = [trailer("a", [9_000]), in_bay, Candidate { ..trailer("c", []), is_retired: true }]
  found = forecast(fleet, [run("dee", 10, 69, 80, ["a"])], trip_with([]))
  expect found.spares.is_empty()
  expect found.ruled_out.filter_map(it => it.obstacle)
    == [:booked("Alice Springs to Darwin"), :in_workshop]
}
