// Why a pasted line can't be taken, as a sentence with no final stop. paste.stet adds the line's
// number.
pub data Refusal { problem: Text }
