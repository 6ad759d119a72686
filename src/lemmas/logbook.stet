// Why a log keeps the split of the lists, even if its later calls follow a later edition.

part of logbook

spec fn may_take(log: [Event], rules: Edition, name: Str, other: Action) -> Bool {
  not did(log, rules, rules.person_key(name), other) or overrode_split(log, latest.person_key(name))
}

proof fn split_is_kept(log: [Event], edition: Edition, event: Event, rules: Edition) {
  require keeps_split(log, edition) and (rules == latest or rules == edition)
  require if event.action == :took_filling_list {
    may_take(log, rules, event.stamp.by, other: :took_labeling_list)
  }

  require if event.action == :took_labeling_list {
    may_take(log, rules, event.stamp.by, other: :took_filling_list)
  }

  claim keeps_split(log + [event], edition)

  // An override stays on record.
  prove every earlier in log {
    if overrode_split(log, latest.person_key(earlier.stamp.by)) {
      overrode_split(log + [event], latest.person_key(earlier.stamp.by))
    }
  }

  // Whoever already has the other list has an override, under any of their names.
  prove every at, earlier in log {
    if are_both_lists(earlier, event, edition) or are_both_lists(event, earlier, edition) {
      overrode_split(log + [event], latest.person_key(event.stamp.by))
        and overrode_split(log + [event], latest.person_key(earlier.stamp.by))
    }
  } by {
    if are_both_lists(earlier, event, edition) or are_both_lists(event, earlier, edition) {
      holder_is_excused(log, at, edition, event, rules)
    }
  }
}

// Names that are one person's in any edition are so in the latest.
proof fn holder_is_excused(log: [Event], at: Size, edition: Edition, event: Event, rules: Edition) {
  require at < log.size and (rules == latest or rules == edition)
  require edition.person_key(log[at].stamp.by) == edition.person_key(event.stamp.by)
  require may_take(log, rules, event.stamp.by, other: log[at].action)
  claim overrode_split(log + [event], latest.person_key(event.stamp.by))
  claim latest.person_key(log[at].stamp.by) == latest.person_key(event.stamp.by)
}
