// Why an entry or a change was turned down, as a sentence for the engineer.
pub data Refusal { reason: Text }
