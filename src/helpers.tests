// Helpers that the tests of several modules share.
import ./facts { Fact }

pub fn fact(text: Str) -> Fact { facts.parse(text) else panic("the test names a valid fact") }

// Reads facts with spaces between them, such as "7x8 3+4".
pub fn facts_of(text: Str) -> List<Fact> { text.words().map(word => fact(word)) }
