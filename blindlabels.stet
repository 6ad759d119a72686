// Hides what each sample is behind random, hard-to-confuse codes, slips in secret repeats, and
// reveals identities in recorded stages.

pub module

import ./src/alphabet
import ./src/archive
import ./src/consistency
import ./src/cups
import ./src/event
import ./src/key
import ./src/plan
import ./src/positions
import ./src/progress
import ./src/refusal
import ./src/sheet
import ./src/study

pub type Alphabet = alphabet.Alphabet
pub type AlphabetError = alphabet.AlphabetError
pub type Plan = plan.Plan
pub type PlanError = plan.PlanError
pub type Study = study.Study
pub type Refusal = refusal.Refusal
pub type LoadError = archive.LoadError
pub type Sheet = sheet.Sheet
pub type FillingList = cups.FillingList
pub type FillingRow = cups.FillingRow
pub type LabelingList = cups.LabelingList
pub type LabelingRow = cups.LabelingRow
pub type Score = event.Score
pub type Stamp = event.Stamp
pub type Event = event.Event
pub type Action = event.Action
pub type Stage = progress.Stage
pub type Key = key.Key
pub type KeyRow = key.KeyRow
pub type Consistency = consistency.Consistency
pub type Gap = consistency.Gap
pub type PositionTable = positions.PositionTable
pub type PositionRow = positions.PositionRow
