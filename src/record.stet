// What each entry in a bridge's record is marked with.
import json { Json }

// The order in which a bridge's criteria and sheets were saved, counting from 1. Unlike the clock,
// it never ties or goes back.
pub type Stamp = Int

pub data Signature is Json { name: Text, at: Moment }
