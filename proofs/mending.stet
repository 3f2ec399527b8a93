part of lineage

proof fn one_more_try(hierarchy: Hierarchy, changes: Edit, tried: Edit, retry: Edit) {
  require hierarchy.is_retry(changes, tried), is_longer(tried, retry)
  require retry.swaps.size == tried.swaps.size + 1,
    hierarchy.suggests(tried, retry.swaps[tried.swaps.size])
  claim hierarchy.is_retry(changes, retry)

  prove up_to(retry, tried.swaps.size) == tried
  prove every at in 0..tried.swaps.size { up_to(retry, at) == up_to(tried, at) }
}
