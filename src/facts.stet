// Arithmetic facts, and the families that they come in.
import unicode

// The product of two numbers of nine digits still fits in an Int.
pub type Operand = Int where 0 <= it <= 999_999_999

pub table Operation | sign: Str {
  plus              | "+"
  times             | "×"
}

pub data Fact { left: Operand, operation: Operation, right: Operand }

pub Fact is Shown {
  fn text(self) -> Text { "{@left} {@operation.sign} {@right}" }
}

// A fact is saved as it's shown, so a parent can read the file of progress.
pub Fact is FromText {
  misfit = "must be a fact such as 7 × 8"
  fn read(text: Str) -> Fact? { parse(text) }
}

pub fn Fact.answer(self) -> Int {
  claim if @operation is :plus { result == @left + @right }
  claim if @operation is :times { result == @left * @right }

  match @operation {
    :plus => @left + @right
    :times => @left * @right
  }
}

// A family is the same two numbers and the same sign, so a fact is related to itself too.
pub fn Fact.is_related(self, other: Fact) -> Bool {
  claim result
    == (other == self or other == Fact { left: @right, operation: @operation, right: @left })

  @operation == other.operation
    and min(@left, @right) == min(other.left, other.right)
    and max(@left, @right) == max(other.left, other.right)
}

// The other fact of its family. A double such as 6 × 6 has none.
pub fn Fact.turnaround(self) -> Fact? {
  claim every other: Fact { (result == other) == (other != self and @is_related(other)) }

  if @left == @right { none } else { Fact { left: @right, operation: @operation, right: @left } }
}

// Few keyboards have a key for ×.
const spellings: List<(Text, Operation)> = [
  ("+", :plus),
  ("×", :times),
  ("x", :times),
  ("X", :times),
  ("*", :times),
]

// Returns the operation, and the text on each side of its sign. It's inline because it runs for
// every entry of the list and every saved card.
inline fn split_at_sign(text: Str) -> (Str, Operation, Str)? {
  for (sign, operation) in spellings {
    (left, some(right)) = text.cut_text(sign) else continue
    return (left, operation, right)
  }

  none
}

// Reads a fact such as "7 x 8" or "3+4".
pub fn parse(text: Str) -> Fact? {
  (left, operation, right) = try split_at_sign(text)
  Fact { left: try parse_operand(left), operation, right: try parse_operand(right) }
}

fn parse_operand(text: Str) -> Operand? { Operand.of(try unicode.trim(text).parse_digits(10)) }

// The numbers from `first` to `last`, as they were typed, so `last` may be the lower.
pub data Range { first: Operand, last: Operand }

// An entry in the parent's list. A single fact is a table whose ranges have one number each.
pub data Table { left: Range, operation: Operation, right: Range }

// Reads an entry such as "2..3 x 5..6", "7 x 1..10" or "3+4".
pub fn parse_table(text: Str) -> Table? {
  (left, operation, right) = try split_at_sign(text)
  Table { left: try parse_range(left), operation, right: try parse_range(right) }
}

fn parse_range(text: Str) -> Range? {
  if parse_operand(text) is some(only) { return Range { first: only, last: only } }
  (first, last) = text.cut_text("..")
  Range { first: try parse_operand(first), last: try parse_operand(try last) }
}

fn Range.size(self) -> Int { @last - @first + 1 }

pub fn Table.runs_downward(self) -> Bool { @left.first > @left.last or @right.first > @right.last }

// How many facts it gives, if it doesn't run downward.
pub fn Table.size(self) -> Int { @left.size() * @right.size() }

pub fn Table.add_to(self, edit listed: Set<Fact>) {
  for left in @left.first..=@left.last {
    for right in @right.first..=@right.last {
      listed.add(Fact { left, operation: @operation, right })
    }
  }
}
