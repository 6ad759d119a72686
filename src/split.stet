// Who holds which of the two lists for preparing the cups. Together the lists are the whole key, so
// one person gets both only after overriding that split.

part lemmas/split

import ./edition { Edition, latest }
import ./event { Action, Event }
import ./refusal { Refusal }

// Each holder is here under every edition's key for them, since a replayed call is checked under
// its study's edition, and a new call under the latest.
type Holders = Set<(Edition, Text)>

pub type Split {
  fillers: Holders = Set(),
  labelers: Holders = Set(),

  // Who may have both, by the latest key alone. A new call may rely on an override that was signed
  // in another spelling, and a replay has to accept that call too, whatever the study's edition.
  excused: Set<Text> = Set(),
}

pub fn Split.new() -> Split { Split {} }

pub fn Split.give_filling_list(edit self, signer: Str, checked_under: Edition) fails Refusal {
  if @is_barred(signer, @labelers, checked_under) { fail :has_other_list(signer) }
  @fillers.extend(keys_of(signer))
}

pub fn Split.give_labeling_list(edit self, signer: Str, checked_under: Edition) fails Refusal {
  if @is_barred(signer, @fillers, checked_under) { fail :has_other_list(signer) }
  @labelers.extend(keys_of(signer))
}

pub fn Split.excuse(edit self, signer: Str) { @excused.add(latest.person_key(signer)) }

fn Split.is_barred(self, signer: Str, other_holders: Holders, checked_under: Edition) -> Bool {
  has_other_list = other_holders.has((checked_under, checked_under.person_key(signer)))
  has_other_list and not @is_excused(signer)
}

fn Split.is_excused(self, signer: Str) -> Bool { @excused.has(latest.person_key(signer)) }

fn keys_of(signer: Str) -> List<(Edition, Text)> {
  claim every edition: Edition {
    every person: Text {
      result.has((edition, person)) == (edition.person_key(signer) == person)
    }
  }

  Edition.all.map(edition => (edition, edition.person_key(signer)))
}

// The fields only repeat what the log says.
pub spec fn Split.agrees_with(self, log: [Event]) -> Bool {
  are_holders(@fillers, log, :took_filling_list)
    and are_holders(@labelers, log, :took_labeling_list)
    and every person: Text { @excused.has(person) == overrode_split(log, person) }
}

spec fn are_holders(holders: Holders, log: [Event], took_list: Action) -> Bool {
  every person: Text {
    every edition: Edition {
      holders.has((edition, person)) == did(log, edition, person, took_list)
    }
  }
}

// The signer hasn't taken the other list, or else has overridden the split.
pub spec fn may_take(log: [Event], edition: Edition, signer: Str, other: Action) -> Bool {
  not did(log, edition, edition.person_key(signer), other)
    or overrode_split(log, latest.person_key(signer))
}

// Whoever took both lists, by this edition's rule on names, has an override of their own on record.
pub spec fn keeps_split(log: [Event], edition: Edition) -> Bool {
  opaque
  every filled in log {
    every labeled in log {
      if are_both_lists(filled, labeled, edition) {
        overrode_split(log, latest.person_key(filled.stamp.by))
      }
    }
  }
}

spec fn are_both_lists(filled: Event, labeled: Event, edition: Edition) -> Bool {
  filled.action == :took_filling_list
    and labeled.action == :took_labeling_list
    and edition.person_key(filled.stamp.by) == edition.person_key(labeled.stamp.by)
}

// Someone whose key in this edition is `person` signed for the action.
spec fn did(log: [Event], edition: Edition, person: Str, action: Action) -> Bool {
  any event in log {
    event.action == action and edition.person_key(event.stamp.by) == person
  }
}

// Someone whose key in the latest edition is `person` overrode the split.
spec fn overrode_split(log: [Event], person: Str) -> Bool {
  any event in log {
    event.action is :overrode_split(_) and latest.person_key(event.stamp.by) == person
  }
}
