// Why a log keeps the split of the lists, even if its later calls follow a later edition.

part of split

pub proof fn split_is_kept(
  log: [Event],
  drawn_under: Edition,
  event: Event,
  checked_under: Edition,
) {
  require keeps_split(log, drawn_under)
    and (checked_under == latest or checked_under == drawn_under)
  require if event.action == :took_filling_list {
    may_take(log, checked_under, event.stamp.by, other: :took_labeling_list)
  }

  require if event.action == :took_labeling_list {
    may_take(log, checked_under, event.stamp.by, other: :took_filling_list)
  }

  claim keeps_split(log + [event], drawn_under)

  // An override stays on record.
  prove every earlier in log {
    if overrode_split(log, latest.person_key(earlier.stamp.by)) {
      overrode_split(log + [event], latest.person_key(earlier.stamp.by))
    }
  }

  // Whoever already has the other list has an override, under any of their names.
  prove every at, earlier in log {
    if are_both_lists(earlier, event, drawn_under) or are_both_lists(event, earlier, drawn_under) {
      overrode_split(log + [event], latest.person_key(event.stamp.by))
        and overrode_split(log + [event], latest.person_key(earlier.stamp.by))
    }
  } by {
    if are_both_lists(earlier, event, drawn_under) or are_both_lists(event, earlier, drawn_under) {
      holder_is_excused(log, at, drawn_under, event, checked_under)
    }
  }
}

// Names that are one person's in any edition are so in the latest.
proof fn holder_is_excused(
  log: [Event],
  at: Size,
  drawn_under: Edition,
  event: Event,
  checked_under: Edition,
) {
  require at < log.size and (checked_under == latest or checked_under == drawn_under)
  require drawn_under.person_key(log[at].stamp.by) == drawn_under.person_key(event.stamp.by)
  require may_take(log, checked_under, event.stamp.by, other: log[at].action)
  claim overrode_split(log + [event], latest.person_key(event.stamp.by))
  claim latest.person_key(log[at].stamp.by) == latest.person_key(event.stamp.by)
}
