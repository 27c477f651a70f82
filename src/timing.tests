// What a clock with a doubt of 5us says, for the tests of a node's parts.
pub fn around(time: Micros) -> Reading { Reading { earliest: time - 5, latest: time + 5 } }
