// Stores loose facts, such as "the key opens the door", that fit no fixed record.

pub module

import ./triples

pub type Fact<S, R, O> = triples.Fact<S, R, O>
pub type Triples<S, R, O> = triples.Triples<S, R, O>
