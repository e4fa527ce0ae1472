import test_tabs { css }
import server/scenarios
import ./account { signed_in }
import ./main { play }

with scenarios

test "a trailer is listed, and its number can't be used twice" with test_tabs {
  play(() => {
    manager = signed_in("manager")
    _ = manager.send(Server.trailers.add(TrailerDetails { number: "T1", starting_km: 1_200 }))
    expect manager.send(Server.trailers.add(TrailerDetails { number: " t1" })) fails e
      and e.message == "There's already a trailer T1."
    expect manager.open_tab("/").texts(css("tbody td")) == ["T1", "Flat top", "1,200 km"]
  })
}
