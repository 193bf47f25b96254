// Few rules are different, so each is stored once and the instructions have their numbers.
import ./machine { CodeSize, Position }
import ./rule { Rule }

pub type Numbering {
  pub readonly numbers: Map<Rule, u32>,
  pub readonly by_instruction: List<u32>,

  // Neighbors often have the same rule, and remembering the last one saves looking it up.
  last_rule: Rule,
  last_number: u32,
}
  claim @last_number < @numbers.size, every _, number in @numbers { number < @numbers.size }
  claim every number in @by_instruction { number < @numbers.size }

// Each instruction is unreached until it's given a rule.
pub fn Numbering.new(code_size: CodeSize) -> Numbering {
  unreached = Rule.unknown(:unreached)
  Numbering {
    numbers: Map.of_pairs([(unreached, 0)]),
    by_instruction: List.filled(code_size, 0),
    last_rule: unreached,
    last_number: 0,
  }
}

pub fn Numbering.set(edit self, at: Position, rule: Rule) {
  proved require at < @by_instruction.size and @numbers.size <= at + 1
  claim @by_instruction.size == old @by_instruction.size and @numbers.size <= at + 2

  if rule != @last_rule {
    @last_number = @numbers.get_or_insert(rule, u32(@numbers.size))
    @last_rule = rule
  }

  @by_instruction[at] = @last_number
}

// The rules in the order of their numbers, and each instruction's number.
pub fn Numbering.into_lists(take self) -> (List<Rule>, List<u32>) {
  (@numbers.keys(), take @by_instruction)
}
