// The lemmas behind the claims of `group`.
part of grouping

// Each outage uses up a device that's no use to any other.
proof fn each_needs_a_device(outages: [Outage], devices: [Route], working: [WorkingReport]) {
  require every later in 0..outages.size {
    every earlier in 0..later {
      are_apart(outages[earlier].oldest, outages[later].oldest, working)
    }
  }

  require every outage in outages {
    outage.device is none or any device in devices { explains(device, outage.oldest, working) }
  }

  claim outages.count(outage => outage.device is not none) <= devices.size

  last = outages.last() else return
  rest = outages[..outages.size - 1]
  if last.device is none {
    each_needs_a_device(rest, devices, working)
  } else {
    others = devices.filter(device => not explains(device, last.oldest, working))
    each_needs_a_device(rest, others, working)
  }
}

// If the earlier outage were no lower, it would have taken the later one's first complaint.
proof fn earlier_is_nearer(
  earlier: Outage,
  later: Outage,
  complaints: [Complaint],
  working: [WorkingReport],
) {
  require is_well_blamed(earlier, working) and is_well_blamed(later, working)
  require has_whole_rooms(earlier, complaints) and complaints.has(later.oldest)
  require not is_under(later.oldest, earlier)
  claim is_nearer(earlier, later)
}
