import server/scenarios
import /src/scenes {
  Term, ask_to_close, ask_to_sell, close, is_refused, ridge, sell, sign_up, with_camp,
}

with scenarios

test "bookings reach 365 days ahead, and sales and closures 11,000" {
  with_camp([ridge], staff => {
    buyer = sign_up("ann")
    expect is_refused(ask_to_sell(staff, buyer, "north", 40_000, 0, 11_001), 400, "too_far_ahead")
    ann = sell(staff, buyer, "north", 40_000, 0, 11_000)

    expect is_refused(ann.cut(365, 366), 400, "too_far_ahead")
    expect ann.days().is_empty()
    expect ann.cut(365, 365).status() == 201

    too_long = ask_to_close(staff.forester, :road("ridge"), 11_000, 11_001)
    expect is_refused(too_long, 400, "too_far_ahead")
    _ = close(staff.forester, :road("ridge"), 11_000, 11_000)
    expect ann.term() == Term { lost: [11_000], deadline: 11_001 }
  })
}
