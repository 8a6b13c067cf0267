import ../realm/kingdom { Kingdom }
import ../realm/roads { Road }

test "a cut-off cart's line is on the roads that it drives, and not on those from the Hoard" {
  var realm = Kingdom.opening(1)
  expect realm.toggle_stop(:crimson, :applegarth) and realm.toggle_stop(:crimson, :silkmere)
  _ = realm.step(0.1)
  realm.remove_road(:hoard, :highcrown)
  realm.build_road(Road(:hoard, :silkmere))

  shown = round_dots(realm.carts()[0], realm.roads)
  expect shown.any(dot => dot.at == Road(:highcrown, :applegarth).points[12])
  expect not shown.any(dot => dot.at == Road(:hoard, :silkmere).points[12])
}
