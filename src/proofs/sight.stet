// Why the guide's parts are the keys that cross it, with the player and the fog in the right
// places.
part of sight

// The requirements are what `groups_between` says of the guide's parts, and of those hopped so far.
proof fn guide_lines_up(run: Run, parts: [path.Group], hopped: Int) {
  spec scale = run.scale
  spec height = sight_at(scale).guide_height
  spec guide = path.place_of(scale + height, run.position)
  spec end = guide.start + path.size_of(guide.tile, scale + height)
  spec keys = path.grown(guide.tile, height)
  spec shown = hopped + tiles_in_view(run)

  require guide.start <= run.position < end, end <= after_hops(scale, guide.start, parts.size)
  require every index, part in parts {
    path.is_hop(part, scale, guide.start, index) and after_hops(scale, guide.start, index) < end
  }

  require hopped >= 0, run.position <= after_hops(scale, guide.start, hopped)
  require hopped == 0 or after_hops(scale, guide.start, hopped - 1) < run.position

  claim after_hops(scale, guide.start, hopped) == run.position
  claim hopped < keys.size and parts.size == keys.size
  claim every index, part in parts {
    part.tile == keys[index]
      and (part.start < after_hops(scale, run.position, tiles_in_view(run))) == (index < shown)
  }

  path.group_starts_on_boundary(scale + height, run.position)
  path.group_spells_its_keys(scale, height, guide.start)
  path.no_boundary_is_skipped(scale, guide.start, hopped, run.position)
  path.hops_add_up(scale, guide.start, hopped, shown)
  path.hops_go_forward(scale, guide.start, min(hopped, keys.size), hopped)
  path.hops_go_forward(scale, guide.start, min(parts.size, keys.size), max(parts.size, keys.size))
  prove every index, part in parts {
    (part.start < after_hops(scale, guide.start, shown)) == (index < shown)
  } by {
    path.hops_go_forward(scale, guide.start, 0, index)
    path.hops_go_forward(scale, guide.start, min(index, shown), max(index, shown))
  }
}
