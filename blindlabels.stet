// Hides what each sample is behind random, hard-to-confuse codes, slips in secret repeats, and
// reveals identities in recorded stages.

pub module

import ./src/alphabet

pub type Alphabet = alphabet.Alphabet
pub type AlphabetError = alphabet.AlphabetError
