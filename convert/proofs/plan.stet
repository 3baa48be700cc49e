// What a plan's tables hold, and when each of its methods can be used.

part of plan

spec fn are_routes(routes: [Size?], source: Layout, target: Layout) -> Bool {
  routes.size == target.speakers.size
    and every channel, route in routes { route == source.channel_of(target.speakers[channel]) }
}

spec fn are_destinations(destinations: [u32], source: Layout, target: Layout) -> Bool {
  destinations.size == source.speakers.size and every channel, destination in destinations {
    destination == (target.channel_of(source.speakers[channel]) else target.speakers.size)
  }
}

spec fn are_silent_channels(channels: [Size], routes: [Size?]) -> Bool {
  (every channel in channels { channel < routes.size and routes[channel] is none })
    and every channel, route in routes { route is not none or channels.has(channel) }
}

spec fn is_working_format(working: Format, from: Format, to: Format) -> Bool {
  (working.size == 2 or working.size == 4)
    and (working == from
      or working == to
      or (from is :uint8 | :int24
        and to is :uint8 | :int24
        and working.holds(from)
        and working is :int16 | :int32))
}

spec fn suits(method: Method, source: Layout, target: Layout) -> Bool {
  match method {
    :by_channel => is_separate(source) and is_separate(target)
    :in_order =>
      not is_separate(source) and not is_separate(target) and source.speakers == target.speakers
    :shuffled(tables) => tables.suits(source, target)
    :from_two_floats(left, right) => is_separate(source)
      and source.format == :float32
      and not is_separate(target)
      and target.speakers.size == 2
      and source.channel_of(target.speakers[0]) == left
      and source.channel_of(target.speakers[1]) == right
    :from_floats => suits_groups(source, target) and not is_separate(target)
    :to_floats => suits_groups(target, source) and not is_separate(source)
    :through_rows => true
  }
}
