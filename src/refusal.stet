// Why a line of input can't be used, in words for the operator.
pub data Refusal { reason: Text }

pub fn because(reason: Str) -> Refusal { Refusal { reason } }
