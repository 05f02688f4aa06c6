// Helpers that the tests of several modules share.
import ./facts { Fact }

pub fn fact(text: Str) -> Fact { facts.parse(text) else panic("the test names a valid fact") }
