test "the sites are on land and well apart, and have different names" (seed: u16) {
  set_time_limit(2m)
  terrain = Terrain(seed)
  sites = settle(terrain, Int(seed))
  expect Set.of(sites.map(site => copy site.name)).size == 1 + village_count
  for truck in 0..8 {
    expect not terrain.is_lake(sites[depot].at + parking_spot(truck))
  }

  for k, site in sites {
    expect not terrain.is_lake(site.at)
      and distance_to_nearest(sites[..k].map(other => other.at), site.at) > 100
  }
}

test "the wettest countries still have room for their villages" {
  seed = each(9822, 15_828, 56_505)
  sites = settle(Terrain(u16(seed)), seed)
  for k, site in sites {
    expect distance_to_nearest(sites[..k].map(other => other.at), site.at) > 100
  }
}
