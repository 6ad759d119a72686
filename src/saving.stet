// Saves a study, and loads it by drawing it again and replaying its log.

part of study

// Returns the whole study as JSON. The key can be worked out from it, so keep it as secret.
pub fn Study.save(self) -> Text {
  archive = Archive {
    edition: @edition,
    samples: @plan.samples,
    judges: @plan.judges,
    repeats: @plan.repeats,
    alphabet: Text.from_chars(@plan.alphabet.chars),
    code_length: @plan.code_length,
    balanced: @plan.balanced,
    random: @random,
    passed_over: @group_names.passed_over,
    layout_digest: @draw_digest(),
    log: @logbook.events,
  }

  archive.encode()
}

pub fn Study.load(saved: [u8]) -> Study fails LoadError {
  // No event is skipped, and the draw is the one that was saved.
  claim if succeeds and Archive.decode(saved) returns stored {
    result.log() == stored.log
      and result.edition == stored.edition
      and result.plan.samples == stored.samples
      and result.plan.judges == stored.judges
      and result.plan.balanced == stored.balanced
      and result.draw_digest() == stored.layout_digest
  }

  archive = Archive.decode(saved)
  var study = draw_again(archive) catch e { fail :impossible("{e}") }

  // If a later release drew another way, its key would be wrong about the cups that were served.
  if study.draw_digest() != archive.layout_digest { fail :drawn_differently }
  for event in archive.log {
    study.apply(event, checked_under: study.edition) catch e { fail :impossible("{e}") }
  }

  study
}

fn draw_again(archive: Archive) -> Study {
  plan = Plan {
    samples: archive.samples,
    judges: archive.judges,
    repeats: archive.repeats,
    alphabet: restore_alphabet(archive.alphabet),
    code_length: archive.code_length,
    balanced: archive.balanced,
  }

  // Someone may have worked from the groups' names, so they stay whatever a new study's would be.
  var study = draw(plan, archive.random, archive.edition)
  study.group_names = GroupNames(archive.samples.size, archive.passed_over)
  study
}

// This covers the names that were passed over and the balance, so a release that doesn't read those
// refuses the study, and doesn't rename its groups or open them early. With neither, it's the
// digest that such a release saves.
fn Study.draw_digest(self) -> Text {
  balance = if @plan.balanced { "balanced" } else { "" }
  digest(concat([@layout.bytes(), @group_names.passed_over.join(","), balance]))
}
