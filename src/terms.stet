// The terms that a study's claims are written in. None of this runs.

part of study

spec fn is_signed(stamp: Stamp) -> Bool { not unicode.name_key(stamp.by).is_empty() }

spec fn is_given(reason: Str) -> Bool { not unicode.trim(reason).is_empty() }

// This is one of the judges, and they've got just this far.
spec fn Study.is_at(self, judge: Str, stage: Stage) -> Bool {
  @plan.judges.has(judge) and @logbook.stage(judge) == stage
}

// The stamp is signed, and not by a judge.
spec fn Study.is_helper(self, stamp: Stamp) -> Bool {
  is_signed(stamp) and not is_among(stamp.by, @plan.judges)
}

// A helper signs, who hasn't taken the other list or else has overridden the split.
spec fn Study.may_take_list(self, stamp: Stamp, other: Action) -> Bool {
  person = unicode.name_key(stamp.by)
  @is_helper(stamp) and (not did(@log(), person, other) or overrode_split(@log(), person))
}

// The log is the earlier one, and then this event.
spec fn Study.logged(self, earlier: Study, stamp: Stamp, action: Action) -> Bool {
  @log() == earlier.log() + [Event { stamp, action }]
}

// One of the names is this one, but for its case, its outer spaces or how an accent was typed.
spec fn is_among(name: Str, names: [Text]) -> Bool {
  any other in names { unicode.name_key(other) == unicode.name_key(name) }
}

// The log has the judge's lock or override, and an opening for all that the row shows.
spec fn is_cleared(row: KeyRow, log: [Event]) -> Bool {
  log.any(event => closes(event.action, row.judge))
    and log.any(event => event.action == :opened_groups(row.judge))
    and (row.sample is none or log.any(event => event.action == :opened_identities(row.judge)))
}
