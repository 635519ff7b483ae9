// The claims trust `is_inside`, so this finds the rim another way.
test "the rim is just the sites that lack one of their six neighbors" {
  places = Set.of(List.filled_by(site_count, site => (column(site), row(site))))
  for site in 0..site_count {
    is_surrounded = [(2, 0), (-2, 0), (1, 1), (-1, 1), (1, -1), (-1, -1)].all(
      ((across, down)) => places.has((column(site) + across, row(site) + down))
    )
    expect is_inside(site) == is_surrounded
  }
}
