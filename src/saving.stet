// Saves a study, and loads it by drawing it again and replaying its log.

part of study

// Returns the whole study as JSON. The key can be worked out from it, so keep it as secret.
pub fn Study.save(self) -> Text {
  archive = Archive {
    samples: @plan.samples,
    judges: @plan.judges,
    repeats: @plan.repeats,
    alphabet: Text.from_chars(@plan.alphabet.chars),
    code_length: @plan.code_length,
    random: @random,
    layout_digest: digest(@layout.bytes()),
    log: @logbook.events,
  }

  archive.encode()
}

pub fn Study.load(saved: [u8]) -> Study fails LoadError {
  // No event is skipped, and the draw is the one that was saved.
  claim if succeeds and Archive.decode(saved) returns stored {
    result.log() == stored.log
      and result.plan.samples == stored.samples
      and result.plan.judges == stored.judges
      and digest(result.layout.bytes()) == stored.layout_digest
  }

  archive = Archive.decode(saved)
  var study = draw_again(archive) catch e { fail :impossible("{e}") }

  // If a later release drew another way, its key would be wrong about the cups that were served.
  if digest(study.layout.bytes()) != archive.layout_digest { fail :drawn_differently }
  for event in archive.log {
    study.apply(event) catch e { fail :impossible("{e}") }
  }

  study
}

fn draw_again(archive: Archive) -> Study {
  plan = Plan {
    samples: archive.samples,
    judges: archive.judges,
    repeats: archive.repeats,
    alphabet: restore_alphabet(archive.alphabet),
    code_length: archive.code_length,
  }

  Study(plan, archive.random)
}
