// Writes one grammar in several notations, inventing helper rules for what a notation lacks.

pub module

import ./core/char_sets

pub type CharSet = char_sets.CharSet
pub type CharRange = char_sets.CharRange
