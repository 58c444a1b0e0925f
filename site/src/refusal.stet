// Why an entry or a change can't be taken, as a sentence for the person who made it.
pub data Refusal { reason: Text }
