// Why a log keeps the split of the lists, even if its later calls follow a later edition.

part of split

pub proof fn split_is_kept(
  log: [Event],
  drawn_under: Edition,
  event: Event,
  checked_under: Edition,
) {
  require keeps_split(log, drawn_under)
    and (checked_under == latest or checked_under == drawn_under)
  require if event.action == :took_filling_list {
    may_take(log, checked_under, event.stamp.by, other: :took_labeling_list)
  }

  require if event.action == :took_labeling_list {
    may_take(log, checked_under, event.stamp.by, other: :took_filling_list)
  }

  claim keeps_split(log + [event], drawn_under)

  // An override stays on record.
  prove every earlier in log {
    if overrode_split(log, latest.person_key(earlier.stamp.by)) {
      overrode_split(log + [event], latest.person_key(earlier.stamp.by))
    }
  }

  // Whoever already has the other list has an override, under any of their names.
  prove every at, earlier in log {
    if are_both_lists(earlier, event, drawn_under) or are_both_lists(event, earlier, drawn_under) {
      overrode_split(log + [event], latest.person_key(event.stamp.by))
        and overrode_split(log + [event], latest.person_key(earlier.stamp.by))
    }
  } by {
    if are_both_lists(earlier, event, drawn_under) or are_both_lists(event, earlier, drawn_under) {
      holder_is_excused(log, at, drawn_under, event, checked_under)
    }
  }
}

// Names that are one person's in any edition are so in the latest.
proof fn holder_is_excused(
  log: [Event],
  at: Size,
  drawn_under: Edition,
  event: Event,
  checked_under: Edition,
) {
  require at < log.size and (checked_under == latest or checked_under == drawn_under)
  require drawn_under.person_key(log[at].stamp.by) == drawn_under.person_key(event.stamp.by)
  require may_take(log, checked_under, event.stamp.by, other: log[at].action)
  claim overrode_split(log + [event], latest.person_key(event.stamp.by))
  claim latest.person_key(log[at].stamp.by) == latest.person_key(event.stamp.by)
}

// The split has changed by just what this event does.
spec fn Split.follows(self, earlier: Split, event: Event) -> Bool {
  signer = event.stamp.by
  has_added(@fillers, earlier.fillers, signer, event.action == :took_filling_list)
    and has_added(@labelers, earlier.labelers, signer, event.action == :took_labeling_list)
    and every person: Text {
      @excused.has(person)
        == (earlier.excused.has(person)
          or (event.action is :overrode_split(_) and latest.person_key(signer) == person))
    }
}

spec fn has_added(holders: Holders, earlier: Holders, signer: Str, is_added: Bool) -> Bool {
  every person: Text {
    every edition: Edition {
      holders.has((edition, person))
        == (earlier.has((edition, person)) or (is_added and edition.person_key(signer) == person))
    }
  }
}

pub proof fn split_keeps_up(earlier: Split, split: Split, log: [Event], event: Event) {
  require earlier.agrees_with(log) and split.follows(earlier, event)
  claim split.agrees_with(log + [event])
}

pub proof fn bars_follow_the_log(split: Split, log: [Event], signer: Str, edition: Edition) {
  require split.agrees_with(log)
  claim split.is_barred(signer, split.labelers, edition)
    != may_take(log, edition, signer, other: :took_labeling_list)
  claim split.is_barred(signer, split.fillers, edition)
    != may_take(log, edition, signer, other: :took_filling_list)

  person = edition.person_key(signer)
  latest_person = latest.person_key(signer)
  prove split.excused.has(latest_person) == overrode_split(log, latest_person)
  prove split.fillers.has((edition, person)) == did(log, edition, person, :took_filling_list)
  prove split.labelers.has((edition, person)) == did(log, edition, person, :took_labeling_list)
}
